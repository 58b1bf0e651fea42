# Notes

## Rules that must always hold
1. A default never turns on something that my configuration turned off. No wildcard selects it as
   on. No inherited list brings back a VLAN that I removed, or reaches past my `no` line. Nothing
   inherited passes as on against a `no` line beside the line that I look into, within the limit
   that README.md gives. A default may only override a `no` line in the defaults file itself, by
   having a more specific heading.
2. A setting is exactly one of written, negated, inherited and missing, and the nearest section that
   mentions it decides which. If its `no` line is in an enclosing section, it's `inherited` and
   `off`, and not `negated`.
3. A wildcard that matches nothing never passes silently. It may match nothing only if my rule says
   `optional`, and the report then has a note.
4. A check that can't be answered, such as one on a missing value or a port that doesn't exist,
   fails. Putting `not` in front of it doesn't make it pass.
5. Every failure shows me the line of the rule, the line in each configuration involved, and the
   line that any inherited value came from. Where two lines leave a check with no answer, it shows
   both. For a set, it shows every line that built it, and the `no` line that removed each VLAN.
6. The exit code is 0 only if no rule failed.
7. My brackets say where a setting's name ends and its value begins, since the text doesn't:
   `duplex full` has a value, and `ip routing` doesn't. Where that leaves two readings, the check
   fails:
   - If a nearer setting puts other words in place of an inherited line's last word, that line never
     passes as on, unless my brackets end in `$` or leave that word out. README.md gives the exact
     rule, and its limit.
   - Brackets without a wildcard never pass as off if my `no` lines cover only a part of what they
     name, and an inherited part is still on.
8. If a default is on when I spell out its name, a wildcard that matches that name selects it or
   fails.
9. A set has exactly the VLANs that its lines leave, however I spell them or split them among lines:
   for a wildcard, `vlan 10-11` gives what `vlan 10` and `vlan 11` give. But rule 3 comes first, and
   an enclosing section's lists aren't merged. Giving `vlans()` the text that the report shows for a
   set gives that same set.
10. No comparison passes by ignoring what's in a section that I named in full.

## Other rules that a user would notice
These are the ones that neither SPEC.md nor README.md gives.

### Files
- Matching is by exact words and case. Spaces between a line's words count as one, so no setting
  equals quoted text with two in a row.
- A byte-order mark at the start of any line is ignored, so files can be joined with `cat`.
- These are refused, with exit code 2: a file that isn't UTF-8, has a NUL or ends a line with CR
  alone; indentation that mixes tabs and spaces inconsistently; a bare `no`, or lines nested under a
  `no`; a `*` in the defaults outside a heading; a second defaults file; two files with the same
  device name; a rules file with no rules; and blocks or conditions nested more than 200 deep.

### Paths and wildcards
- `switchport` after `no switchport` doesn't bring back the defaults that begin with that word, so
  `[switchport mode]` stays negated.
- A heading in the defaults never creates a section, and nothing can be looked up inside an
  inherited setting.
- A `no` in the middle of a line counts when I look inside that line: on
  `neighbor 192.0.2.1 no shutdown`, a member of `[neighbor *]` has no answer for `[shutdown]`.
- Brackets have no answer if braces or a `\` make `no` their first word, as in `[{"no lldp run"}]`.
- A wildcard selects each name once, so `[neighbor *]` gives one member for all of a neighbor's lines.
- A `no` line in the defaults gives a wildcard a name to try, as any other default does. A `$` in
  the wildcard's brackets stays when a name is tried.

### Checks
- Text that isn't a number is unequal to every number, so `mtu 1500 bytes` passes `!= 1500`.
- `any` and `all` have no answer if any one member has none, and `in` has none if any one item is
  missing or on several lines, even if another item is equal.
- If a `let` has no answer, the rest of its block is skipped. Other failures don't stop a rule.
- A check stops at its first part with no answer, and gives that part's message. So beside
  `no neighbor 192.0.2.1 bfd`, both `n[bfd] == 1` and `for x in n[bfd *]` fail at those brackets and
  show that line. If the same brackets, set or comparison has another reason too, that one is given
  in place of a `no` line beside, a mistyped `no` line or a section that's named in full.
- A failure cites the names that it used, and the `for` and `if` lines' settings that led to it. An
  `any` that's true, or an `all` that's false, cites just the members that made it so. Otherwise
  they cite every member, what a `where` left out, and each place where an `optional` wildcard
  matched nothing, as a `count` always does.
- A failure doesn't cite the defaults that a wildcard tried and didn't add. If another line decides
  a default's name, it cites that line, as it would for the name spelled out.

### Sets of VLANs
- A VLAN's number may have leading zeros, but no sign. Quoted text has no space but the one after
  `except`.
- A sum is of numbers until it meets a set, so `1 + 2 + vlans(10)` is `3,10`.
- Parentheses after a selection's `in` are always a list, so `for x in (vlans("1-3"))` has one
  member, which is a set. If a list mixes sets with other items, selecting from one of the others
  has no answer.
- A side that's only read as if inside `vlans()` has its lines cited, but its set isn't shown. If it
  has no answer, the failure points to the whole comparison or sum.
- A false `==` of sets shows both sides, even if one has `none`. An `in` with several items shows
  neither.
- If a setting was read for a set, a failure cites those lines wherever it shows that setting. Of
  several `no` lines that cover it, the last ends the reading. A line that a longer `no` line
  removed isn't read or cited, though that `no` line is.

### A wildcard's set
- On a port with `vlan` lines of its own, `vlans(port[vlan * $])` takes in an enclosing section's
  list only if a default has the very same name. So over a default `no vlan 1`, it takes in a
  top-level `vlan 1`, but not `vlan 1-2`.
- After `no vlan 10` and `no vlan 11`, `vlan 10-11` is still a member and the set is `none`. But
  `vlan 10` and `vlan 11` are gone, so with no default the wildcard matches nothing.
- If the wildcard fails in any place, each such place is reported, and no member is read as a list.
  The message doesn't advise `optional`, which is refused inside `vlans()`. Of several places with a
  mistyped `no` line, only the first is reported.
- A `no` line takes nothing out if it has more words than the brackets. One with fewer words takes
  its list out, but is ignored if that's mistyped. In `vlans(switch[no vlan * $])`, it's a later or
  nearer line that's on that takes VLANs out.
- Where VLANs were taken out, a failure cites the members, and then each other line that had the
  last word on one of that place's VLANs, in the order that they take effect. A longer `no` line is
  cited if a VLAN went with a line that it covers, as 10 does in `[vlan *]` after
  `vlan 10 name users` and `no vlan 10 name`. In `vlans(switch[no vlan * $])`, a `vlan 11` that
  undoes all of `no vlan 11` isn't cited.
