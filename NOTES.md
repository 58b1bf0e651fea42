# Notes

## Open questions about the spec
- **Which message wins if a check has two reasons for having no answer?** Checks that had no answer
  were to keep their messages, and they do where both reasons are about the same brackets, set or
  comparison. But a check stops at its first part with no answer. So beside
  `no neighbor 192.0.2.1 bfd`, `n[bfd] == 1` now fails at `[bfd]` and shows that line, as rule 5
  asks, where it used to say that the value is missing. So does `for x in n[bfd *]`, which used to
  match nothing.

## Rules that must always hold
1. A default never turns on something that my configuration turned off.
2. A setting is exactly one of written, negated, inherited and missing, and the nearest section
   that mentions it decides which.
3. A wildcard that matches nothing never passes silently.
4. A check that can't be answered, such as one on a missing value or a port that doesn't exist,
   fails. Putting `not` in front of it doesn't make it pass.
5. Every failure shows me the line of the rule, the line in each configuration involved, and the
   line that any inherited value came from.
6. The exit code is 0 only if no rule failed.
7. A setting whose `no` line is in an enclosing section is `inherited` and `off`, and not `negated`.
8. A default may override a `no` line in the defaults file itself, if its heading is more specific.
9. My brackets say where a setting's name ends and its value begins, since the text doesn't:
   `duplex full` has a value, and `ip routing` doesn't. Where that leaves two readings, the check
   fails and shows both lines.
10. A wildcard may match nothing only if my rule says `optional`, and the report then has a note.
11. If a nearer setting puts other words in place of an inherited line's last word, that line never
    passes as on, unless my brackets end in `$` or leave that word out. Such a failure shows me both
    lines. README.md gives the exact rule, and its limit.
12. Brackets without a wildcard never pass as off if my `no` lines cover only a part of what they
    name, and an inherited part is still on.
13. Where two lines leave a check with no answer, the failure shows me both.
14. If a default is on when I spell out its name, a wildcard that matches that name selects it or
    fails. It never selects as on what I turned off.
15. A set has exactly the VLANs that its lines leave, however they're spelled. Giving `vlans()` the
    text that the report shows for a set gives that same set.
16. No inherited list brings back a VLAN that I removed, or reaches past my `no` line.
17. A failure on a set shows me every line that built it.
18. A wildcard's set is the same however I split my VLANs among lines: `vlan 10-11` gives what
    `vlan 10` and `vlan 11` give. But rule 3 comes first, and an enclosing section's lists aren't
    merged, as the list below says.
19. Nothing inherited passes as on against a `no` line beside the line that I look into. README.md
    gives the exact rule, and its limit.
20. No comparison passes by ignoring what's in a section that I named in full.
21. A failure on a set shows the `no` line that removed each VLAN.

## Other rules that a user would notice
- Matching is by exact words and case.
- `switchport` after `no switchport` doesn't bring back the defaults that begin with that word, so
  `[switchport mode]` stays negated.
- A byte-order mark at the start of any line is ignored, so files can be joined with `cat`.
- Spaces between a line's words count as one, so no setting equals quoted text with two in a row.
- A `no` line in the defaults gives a wildcard a name to try, as any other default does. A `$` in
  the wildcard's brackets stays when a name is tried.
- A failure doesn't cite the defaults that a wildcard tried and didn't add. If another line decides
  a default's name, it cites that line, as it would for the name spelled out.
- A `no` in the middle of a line counts when I look inside that line: on
  `neighbor 192.0.2.1 no shutdown`, a member of `[neighbor *]` has no answer for `[shutdown]`.
- A line with others nested under it is never inherited, and a heading in the defaults never creates
  a section. Nothing can be looked up inside an inherited setting.
- A wildcard selects each name once, so `[neighbor *]` gives one member for all of a neighbor's lines.
- `any` and `all` have no answer if any one member has none, and `in` has none if any one item is
  missing or on several lines, even if another item is equal.
- A failure cites the names that it used, and the `for` and `if` lines' settings that led to it. An
  `any` that's true, or an `all` that's false, cites just the members that made it so. Otherwise
  they cite every member, what a `where` left out, and each place where an `optional` wildcard
  matched nothing, as a `count` always does.
- Brackets have no answer if braces or a `\` make `no` their first word, as in `[{"no lldp run"}]`.
- Text that isn't a number is unequal to every number, so `mtu 1500 bytes` passes `!= 1500`.
- If a `let` has no answer, the rest of its block is skipped. Other failures don't stop a rule.
- A VLAN's number may have leading zeros, but no sign. Quoted text has no space but the one after
  `except`.
- A sum is of numbers until it meets a set, so `1 + 2 + vlans(10)` is `3,10`.
- A side that's only read as if inside `vlans()` has its lines cited, but its set isn't shown. If it
  has no answer, the failure points to the whole comparison or sum.
- A false `==` of sets shows both sides, even if one has `none`. An `in` with several items shows
  neither.
- If a setting was read for a set, a failure cites those lines wherever it shows that setting. Of
  several `no` lines that cover it, the last ends the reading. A line that a longer `no` line
  removed isn't read or cited, though that `no` line is.
- Parentheses after a selection's `in` are always a list, so `for x in (vlans("1-3"))` has one
  member, which is a set. If a list mixes sets with other items, selecting from one of the others
  has no answer.
- On a port with `vlan` lines of its own, `vlans(port[vlan * $])` leaves out an enclosing section's
  lists, as `for` does, unless a default has the very same name. So over a default `no vlan 1`, it
  takes in a top-level `vlan 1`, but not `vlan 1-2`.
- After `no vlan 10` and `no vlan 11`, `vlan 10-11` is still a member and the set is `none`. But
  `vlan 10` and `vlan 11` are gone, so with no default the wildcard matches nothing.
- `optional` is refused inside `vlans()`, so a wildcard there that matches nothing always fails, and
  its message doesn't advise that word.
- If the wildcard in a `vlans()` fails in any place, each such place is reported, and no member is
  read as a list. Of several places with a mistyped `no` line, only the first is reported.
- A `no` line takes nothing out of a wildcard's set if it has more words than the brackets. One with
  fewer words takes its list out, but is ignored if that's mistyped. In
  `vlans(switch[no vlan * $])`, it's a later or nearer line that's on that takes VLANs out.
- Where VLANs were taken out of a wildcard's set, a failure cites the members, and then each other
  line that had the last word on one of that place's VLANs, in the order that they take effect.
  A longer `no` line is cited if a VLAN went with a line that it covers, as 10 does in `[vlan *]`
  after `vlan 10 name users` and `no vlan 10 name`. In `vlans(switch[no vlan * $])`, a `vlan 11`
  that undoes all of `no vlan 11` isn't cited.
- These are refused, with exit code 2: a file that isn't UTF-8, has a NUL or ends a line with CR
  alone; indentation that mixes tabs and spaces inconsistently; a bare `no`, or lines nested under a
  `no`; a `*` in the defaults outside a heading; a second defaults file; two files with the same
  device name; a rules file with no rules; and blocks or conditions nested more than 200 deep.
