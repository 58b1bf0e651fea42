# Notes

## Open questions about the spec
- **Is a setting "negated" when the `no` line is in an enclosing section?** We call it `inherited`
  and `off`, so that a setting is always in exactly one of the four states.
- **May one default override a `no` line in the defaults file itself?** We say yes, if its heading
  is more specific. A `no` line in a device's configuration is never overridden by a default.
- **Where does a setting's name end, and its value begin?** The text doesn't say: `duplex full` has
  a value, and `ip routing` doesn't. So the rule says, by what it puts in brackets. Where that
  leaves two readings, the check fails and shows both lines.
- **May a rule allow a wildcard to match nothing?** We say yes, if it says `optional`. The report
  then has a note, so it's still not silent.

## Rules that must always hold
1. A default never turns on something that my configuration turned off.
2. A setting is exactly one of written, negated, inherited and missing, and the nearest section
   that mentions it decides which.
3. A wildcard that matches nothing never passes silently.
4. A check that can't be answered, such as one on a missing value or a port that doesn't exist,
   fails. Putting `not` in front of it doesn't make it pass.
5. Every failure shows me the line of the rule, the line in each configuration involved, and the
   line that any inherited value came from.
6. The exit code is 0 only if no rule failed.
