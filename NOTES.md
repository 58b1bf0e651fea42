# Notes

## Open questions about the spec
- **Is a setting "negated" when the `no` line is in an enclosing section?** We call it `inherited`
  and `off`, so that a setting is always in exactly one of the four states.
- **May one default override a `no` line in the defaults file itself?** We say yes, if its heading
  is more specific. A `no` line in a device's configuration is never overridden by a default.
- **Where does a setting's name end, and its value begin?** The text doesn't say: `duplex full` has
  a value, and `ip routing` doesn't. So the rule says, by what it puts in brackets. Where that
  leaves two readings, the check fails and shows both lines.
- **May a rule allow a wildcard to match nothing?** We say yes, if it says `optional`. The report
  then has a note, so it's still not silent.

## Rules that must always hold
1. A default never turns on something that my configuration turned off.
2. A setting is exactly one of written, negated, inherited and missing, and the nearest section
   that mentions it decides which.
3. A wildcard that matches nothing never passes silently.
4. A check that can't be answered, such as one on a missing value or a port that doesn't exist,
   fails. Putting `not` in front of it doesn't make it pass.
5. Every failure shows me the line of the rule, the line in each configuration involved, and the
   line that any inherited value came from.
6. The exit code is 0 only if no rule failed.

## Other rules that a user would notice
- Matching is by exact words and case. Abbreviations such as `int Eth1` and ranges of interfaces
  aren't expanded, and the text of a multi-line banner is read as ordinary lines.
- `mtu 1500` followed by `mtu 9000` in one section is two lines with no single value, since it looks
  just like two NTP servers. Comparing `[mtu]` then fails, and cites both.
- Lists aren't merged across sections. If a device has any `ntp server` line, even a `no` line, then
  `[ntp server *]` selects none from the defaults. `[ntp server 192.0.2.1]` can still inherit one.
- If `[duplex half]` is inherited, and a nearer line differs only in its last word, the check fails.
  Write `[duplex] == "half"` if that word is a value, or `[ip routing $]` if it's part of the name.
- A line with others nested under it is never inherited, and a heading in the defaults never creates
  a section. Nothing can be looked up inside an inherited setting.
- A wildcard selects each name once, so `[neighbor *]` gives one member for all of a neighbor's lines.
- `any` and `all` have no answer if any one member has none.
- If a `let` has no answer, the rest of its block is skipped. Other failures don't stop a rule.
- These are refused, with exit code 2: a file that isn't UTF-8; indentation that mixes tabs and
  spaces inconsistently; a bare `no`, or lines nested under a `no`; a `*` in the defaults outside a
  heading; two files with the same device name; a rules file with no rules; and blocks or conditions
  nested more than 200 deep.
