# netassert

netassert is a command that checks network switch configurations before a change goes out. You write
rules in a small language, such as "both ends of a cable agree on packet size", and it checks them
within one device or across many. Each failure shows the line of the rule and the configuration
lines behind it, including where an inherited value came from.

## Running it

Build it, and then give it a file of rules, a configuration file for each device, and optionally a
file of the defaults that apply where a configuration says nothing. These commands check the example
in this folder, which has three switches and two mistakes.

    stet build -o netassert
    ./netassert example/network.rules example/configs/*.cfg --defaults example/defaults.cfg

The example's first rule takes each Ethernet port of each leaf switch, reads the far end of its
cable from its description, and compares the two packet sizes.

    rule "Both ends of a cable agree on packet size"
      for near in device[leaf*][interface Ethernet*]
        for link in optional near[description to <peer>:<port>]
          let far = device[{peer}][interface {port}]
          assert near[mtu] == far[mtu], "the two ends differ"

The report has a verdict for each rule. Here the first fails because leaf2's port takes 1500 from
the defaults, while spine1's takes 9000 from the top of its file.

    FAIL  Both ends of a cable agree on packet size (2 checks, 1 failure)
      example/network.rules:5:30: note: this wildcard matches nothing in leaf1 > interface Ethernet2

      example/network.rules:7:14: the two ends differ
        | assert near[mtu] == far[mtu], "the two ends differ"
        |        ^^^^^^^^^^^^^^^^^^^^^
        near: leaf2 > interface Ethernet1 is written
          example/configs/leaf2.cfg:6:1: interface Ethernet1
        link: leaf2 > interface Ethernet1 > description to spine1:Ethernet2 is written
          example/configs/leaf2.cfg:7:3: description to spine1:Ethernet2
        near[mtu]: leaf2 > interface Ethernet1 > mtu is inherited from the defaults
          example/configs/leaf2.cfg:6:1: interface Ethernet1  (not set here)
          example/defaults.cfg:4:3: mtu 1500  (inherited from here)
        device[{peer}][interface {port}]: spine1 > interface Ethernet2 is written
          example/configs/spine1.cfg:10:1: interface Ethernet2
        far[mtu]: spine1 > interface Ethernet2 > mtu is inherited from an enclosing section
          example/configs/spine1.cfg:10:1: interface Ethernet2  (not set here)
          example/configs/spine1.cfg:2:1: mtu 9000  (inherited from here)

    FAIL  LLDP is running (3 checks, 1 failure)

      example/network.rules:11:12: this is false
        | assert switch[lldp run $] is on
        |        ^^^^^^^^^^^^^^^^^^^^^^^^
        switch: leaf2, in example/configs/leaf2.cfg
        switch[lldp run $]: leaf2 > lldp run is negated
          example/configs/leaf2.cfg:2:1: no lldp run

    PASS  Each switch has its own name and two time servers (6 checks)
    PASS  Trunks carry the management VLAN, and say where they go (8 checks)
    PASS  Both ends of a trunk carry the same VLANs (2 checks)
    PASS  Each VLAN on a trunk is defined on its switch (4 checks)
    SKIP  No SNMP community has a well-known name (0 checks)
      example/network.rules:36:38: note: this wildcard matches nothing in leaf1, and in 2 other places
    7 rules on 3 devices: 4 passed, 1 skipped, 2 failed

The command exits with 0 if no rule fails, with 1 if one does, with 2 if a file can't be read or has
a mistake, and with 3 if the report couldn't be written.

## What's proved, and what's only tested

The compiler proves these for every input, once the files have been read into sections and rules:

- The nearest section that mentions a setting decides its state, so a default never overrides a `no`
  line that covers the setting, in its section or in one around it.
- A wildcard that matches nothing fails the rule, or leaves a note in the report.
- Comparing a missing value, or looking inside a device or a section that isn't there, fails the
  rule, even under `not`.
- Given what each line that was read says, a setting's set of VLANs has just those that the lines
  leave.
- Every failure is in the report. If that can be written, the exit code is 0 just when no rule has a
  failure.

Much else is only tested, in large part against plain models on generated files. That includes how
files and rules are read, what a wildcard selects, whether a condition gets the right answer, and
which lines a failure cites. [The last section](#the-proofs-and-tests-in-detail) draws the line
exactly. Before you rely on a rule, also read
[what can give a false pass](#what-can-give-a-false-pass).

The sections that follow give the rules of the configurations and of the language.

## Configurations

Each file is a device, named after the file: `configs/leaf1.cfg` is `leaf1`. A line nests under the
nearest line above it with less indentation, and one that begins with `!` or `#` is a comment.
Lines take effect in order. A repeated heading reopens its section, and `no ntp` turns off `ntp`,
along with all that begins with that word, until a later line turns it on again.

A setting is looked for in its own section, then in each enclosing one, and last in the defaults.
The first of those that mentions it decides, so a default never overrides a `no`. A line with others
nested under it is a *heading*, and is never inherited.

| Test | Means |
|-|-|
| `is written` | Its own section sets it. |
| `is negated` | Its own section turns it off with `no`. |
| `is inherited` | An enclosing section or the defaults set it or turn it off. |
| `is missing` | Nothing mentions it. |
| `is on`, `is off` | It's set, or turned off, wherever that was done. A missing setting is neither. |

**The defaults file** is written like a configuration, but its headings may have `*`, and only say
where the lines under them apply, so a `no` line doesn't remove one. A deeper heading wins, then one
that spells out more characters, then one with fewer `*`s, and then a later one. Characters and `*`s
are counted in the enclosing headings too. A repeated heading counts where it first appears.

    lldp run
    interface Ethernet*
      mtu 1500
      no shutdown

## Rules

**Paths** have a pair of brackets for each level: `device[leaf1][interface Ethernet1][mtu]`. The
words in brackets are a setting's *name*, and match any line that begins with them. The rest of the
line is its *value*.

| In brackets | Means |
|-|-|
| `*` | A wildcard: any part of one word, as in `[interface Ethernet*]`, or of a device's name. |
| `<peer>` | A wildcard that also names what it matched. |
| `{peer}` | A value, put in literally, as in `[interface Vlan{id}]`. |
| `$` at the end | The line has no more words: `[ip routing $]` ignores `ip routing vrf red`. |
| `no` at the start | With a wildcard, selects what's turned off. Otherwise wildcards select what's on. |
| `\` | Makes the next character literal. It's needed before any of `[ ] < > { } * $ ? " \`. |

**Selections** give a name to each thing that a wildcard matches, each item of a list, or each VLAN
in a set. As a value, a wildcard's member stands for the words that its last brackets' wildcards
matched, such as `Ethernet1`.

    rule "Selections"
      for switch in device[*]
        assert count(server in switch[ntp server *]) >= 2
        assert any(port in switch[interface *]: port[switchport mode] == "trunk")
        for port in switch[interface *] where port[switchport mode] == "trunk"
          for vlan in (10, 20)
            assert vlans(port[switchport trunk allowed vlan]) contains vlan

A wildcard selects from the nearest section that mentions it, so lists from enclosing sections
aren't merged. Then it tries each name that it matches among the default settings that apply, in
that file's order, as if you'd spelled it out. Each that's on, or off for `[no ...]`, is added
unless it's already selected. If one has no answer, the wildcard has none in that place, even with
`optional`, and the failure cites the first such name. So `[speed *]` fails on `speed 1000` over a
default `speed auto`: compare `[speed]`.

A wildcard fails the rule in each place where it matches nothing, and so does a `where` that leaves
nothing, except in a `count`. With `in optional`, the report has a note instead. A rule that reaches
no assertion fails too, or shows as SKIP if it has such a note.

**Comparisons.** `==` and `!=` compare text, or numbers if either side is a number. `<`, `<=`, `>`,
`>=`, `+` and `-` need whole numbers. `x in (1500, 9000)` tries each item, `x matches "to *"` has
wildcards that can span words, and `x contains 25` looks in a list such as `10,20-29`. A setting
that's off equals only another that's off. For VLANs, use [a set](#sets-of-vlans).

**A check with no answer fails,** even under `not` or in a `where`. That's so for a value that's
missing or on several lines, and for a path through a device or a section that isn't there. `and`
and `or` stop as soon as they know, so guard with `port[speed] is on and port[speed] == 1000`.

**A section has no value to compare.** If brackets name all the words of a line that has lines under
it, as `[ip access-list X]` may, it has no answer in `==`, `!=`, `in`, `matches` or `contains`.
`[router bgp] == 65000` has an answer, and so does a wildcard's member, but those compare only the
heading's words. Compare the lines under it instead:

    rule "Both switches have the same access list"
      let mine = device[leaf1][ip access-list X]
      let theirs = device[leaf2][ip access-list X]
      for line in mine[*] where line is written
        assert theirs[{line}] is written and mine[{line}] == theirs[{line}]
      for line in theirs[*] where line is written
        assert mine[{line}] is written

A lone `[*]` also selects the top-level defaults, so it needs `where line is written`. Each `line`
stands for a line's first word, such as the `10` of `10 permit tcp any any`, so the check has no
answer if two lines begin alike. It doesn't compare the lines' order, `no` lines or deeper levels.

**A nearer line may replace an inherited one,** and the text can't tell a value from a name. Suppose
that the brackets have two or more words and no `$`, and match the whole of an inherited line that's
on. The check has no answer if a nearer section has a line that begins with all of that line's words
but the last, and goes on with one or more words. A `no` line or a heading doesn't count. So an
inherited `[speed auto]` has no answer on a port with `speed 1000` or `speed forced 100gfull`, and
the report shows both lines. Of several such lines, it cites one from the nearest section. If the
last word is part of the name, end the brackets with `$`: beside `lldp timer 30`, write
`[lldp run $]`.

This misses a replacement that differs earlier: an inherited `[switchport mode dynamic auto]` is
still on for a port with `switchport mode access`. So put a value outside the brackets, as in
`[switchport mode] == "dynamic auto"`.

**A longer `no` line turns off only a part.** Suppose that the brackets have no wildcard, and the
deciding section mentions them only by `no` lines with more words than they have. The check has no
answer if a farther section, or the defaults, has a matching line that's on, isn't a heading, and
isn't covered by a nearer `no` line. So over a default `ip routing`, `no ip routing vrf MGMT` leaves
`[ip routing]` with no answer. The report shows the `no` lines, and then the first such line of the
nearest section that has one. Write `[ip routing $]` or `[ip routing vrf MGMT]`.

**A line with nothing nested under it** is an empty section. But looking inside it has no answer if
the inner brackets match the words after its name, as they'd match a line. On
`snmp-server community s3cret rw`, a member of `[snmp-server community *]` has no answer for `[rw]`,
so write `[snmp-server community * rw]`. This misses words that come later in the line: on
`snmp-server community s3cret view all rw`, `[rw]` is still missing.

**A `no` line beside a line or a heading may turn off what's inside it.** Looking inside has no
answer if a `no` line in the same section begins with the line's name, or with all its words, and
goes on with words that the inner brackets match, or that cover them. That's so wherever the `no`
line stands, and whatever is nested under the heading. So beside
`no neighbor 192.0.2.1 send-community`, that member of `[neighbor *]` has no answer for
`[send-community]`. The report shows the setting, and then the first such `no` line. Join the two
pairs of brackets, as in `[neighbor {n} send-community]`.

This misses a `no` line that's in another section or in the defaults, or that has other words before
the setting's. Beside `no neighbor 192.0.2.1 default send-community`, a default `send-community` is
still on. It also misses one that reaches two levels down, if the brackets between end with `$`.

**The grammar.** `#` starts a comment, and a line goes on while a parenthesis is open.

    rule       = "rule" TEXT block
    block      = statements, indented, one on each line
    statement  = "assert" condition ["," TEXT]
               | "let" NAME "=" expression
               | "if" condition block ["else" block]
               | "for" selection block
    selection  = NAME "in" ["optional"] (path | list | expression) ["where" condition]
    condition  = condition "or" condition | condition "and" condition | "not" condition
               | "(" condition ")"
               | ("any" | "all") "(" selection ":" condition ")"
               | path "is" ["not"] ("written" | "negated" | "inherited" | "missing" | "on" | "off")
               | expression ("==" | "!=" | "<" | "<=" | ">" | ">=" | "contains") expression
               | expression "matches" TEXT | expression "in" list
    expression = operand {("+" | "-") operand}
    operand    = TEXT | NUMBER | NAME | path | "count" "(" selection ")"
               | "vlans" "(" (path | expression) ")"
    path       = ("device" BRACKETS | NAME) {BRACKETS}
    list       = "(" expression {"," expression} ")"

`not` binds more tightly than `and`, and `and` more tightly than `or`. A path can only have
wildcards in a selection, or alone inside `vlans()`, and then its last brackets must have one. A
selection's expression has to be a set.

## Sets of VLANs

`vlans(x)` gives a set of VLANs, so `30,31,32` equals `30-32`, and `all` contains 666. `vlans` can
still be a name.

    rule "Trunks"
      for port in device[leaf1][interface *] where port[switchport mode] == "trunk"
        let allowed = vlans(port[switchport trunk allowed vlan])
        assert allowed contains "10,20" and not allowed contains 666
        for id in allowed - 1
          assert device[leaf1][interface Vlan{id}] is written

**Lists.** A LIST is numbers from 1 to 4094 and ranges that don't descend, joined by commas without
spaces. They may overlap, and come in any order. A *whole list* is a LIST, `all`, `none` or
`except LIST`, and a *change* is `add LIST` or `remove LIST`. Text, a number or a wildcard's member
has no answer unless it's a whole list.

**A setting** is looked up as usual, and has no answer if it's missing or off. The deciding
section's lines for it are read, repeats included. If they're all changes, so are those of the
section that it would otherwise inherit from, and so on outward and through the defaults. A `no`
line that covers the whole setting ends the reading: neither earlier lines nor farther sections
count. The lines take effect from the farthest section inward, and in file order within each. A
whole list replaces the set. There's no answer, for the first of these reasons that applies, if:

1. a line that's read is a longer `no` line, or is neither a whole list nor a change;
2. two whole lists that are read have different VLANs, since `add` may be missing;
3. no whole list is reached.

**A wildcard gathers many lines into one set,** such as a switch's `vlan 10` and `vlan 20,30-32`,
and a default `vlan 1`. The `$` keeps out lines such as `vlan internal order ascending`.

    rule "Each VLAN on a trunk is defined on its switch"
      for switch in device[*]
        let defined = vlans(switch[vlan * $])
        for port in switch[interface *] where port[switchport mode] == "trunk"
          assert defined contains port[switchport trunk allowed vlan]

The path has to be all that's inside the parentheses, with a `*` in its last brackets and no
`<name>`. Earlier brackets may have a `*` too, so `vlans(device[*][vlan * $])` is the whole network's
VLANs. The set is the union of the members that `for` would select, written or inherited. It has no
answer if a member isn't a whole list, or if the wildcard matches nothing in any one place.

A `no` line takes its VLANs out of an earlier or a farther list on its own switch. So `vlan 10-12`
and then `no vlan 11` give `10,12`, though `for` selects `vlan 10-12` whole.

A mistyped `no` line, such as `no vlan 100-4095` or `no vlan 50, 51`, leaves the set with no answer.
That's so if the brackets, `$` aside, match a `no` line, and what their wildcard matches there
begins with a digit and isn't a whole list. It may stand anywhere in the section, an enclosing one
or the defaults that apply. `no vlan dot1q tag native` and `no vlan 10 name` do no harm. This misses
a space after a whole list, so `no vlan 50 51` and `no vlan 50 - 52` are ignored.

**Using sets.** If either side of `==`, `!=`, `contains`, `+` or `-` is a set, the other is read as
if inside `vlans()`. `in` tries `==` on each item, and `contains` means "has all of". `+` is union
and `-` is difference, from left to right. `for`, `any`, `all` and `count` get a set's numbers in
ascending order, and an empty set there is like a wildcard that matches nothing. A set has no answer
in `<`, `<=`, `>`, `>=`, `matches` or braces.

**A failure** cites every line that was read, in the order that they take effect, after any `no`
line that ended the reading. For a wildcard, it cites each member, and each `no` line that has the
last word on a VLAN that an earlier or a farther line had. If there's no set, it cites just the
first member that isn't a list, or else the first mistyped `no` line to take effect. It shows the
set of each `vlans()` and each sum. A false `==` also shows what's only on each side, and a false
`contains` what's only on the right.

## What can give a false pass

- **A later line doesn't replace an earlier one in the same section,** since they look just like two
  NTP servers. After `switchport mode access` and then `switchport mode trunk`, both are on. Compare
  the value of `[switchport mode]`, which then fails and shows both.
- **A banner's text is read as ordinary lines,** so one that begins with `no` can turn real settings
  off.
- **Ranges of interfaces and abbreviations are ordinary words.** A `shutdown` under
  `interface range Ethernet1-4` or `int Eth1` isn't seen on Ethernet1.
- **So are `all` and `except`, without `vlans()`.** As text, `except 10` contains 10, and
  `all` doesn't.
- **A `$` keeps every longer line out of a wildcard's set,** even `vlan 10 name users`, or a trunk's
  `add` and `remove` lines. Read a trunk's VLANs without a wildcard.
- **A heading in the defaults that applies nowhere gets no note,** so the lines under a misspelled
  `interface Ethernt*` are ignored in silence.
- **A range without quotes is a subtraction,** so `not x contains 100-200` looks for -100, and
  passes on `100-200`. Write `"100-200"`.
- **Without `vlans()`, `contains` is false on a setting that's off,** so
  `not port[switchport trunk allowed vlan] contains 666` passes on
  `no switchport trunk allowed vlan`.
- **An empty file is a device that inherits every default,** so a failed backup can pass.
- **A `no` line can be hidden** by an invisible character, by a stray space of indent that nests it
  under the line above, or by a trailing `! comment`, which counts as more words.
- **A top-level section with nothing under it is a plain setting,** so ports inherit it. Beside an
  empty `vrf instance MGMT`, `port[vrf] is on` passes for a port in no VRF.
- **The rest of a heading's own line isn't seen from inside it.** If there are lines under
  `neighbor 192.0.2.1 remote-as 2`, `[remote-as]` is missing for that member of `[neighbor *]`.
- **A wildcard with `$` lets in a default that the port replaced.** Over a default
  `switchport access vlan 1`, `[switchport access vlan * $]` selects both 1 and 10 on a port that's
  in VLAN 10.

## What can be slow

- **A network-wide set is gathered again on each turn of a loop,** so put
  `vlans(device[*][vlan * $])` in a `let` above the loop.
- **A loop under a network-wide `if` is slow until the rule reaches its first assertion.** An
  assertion above the loop avoids that.
- **Each failure repeats all of a set's members,** so a rule that fails for every VLAN of a large
  set can print a gigabyte.

## The proofs and tests in detail

The proofs hold for every input, in runs that don't crash. They begin once the files have been read
into sections and rules. A `no` line *covers* a setting whose name begins with its words, so
`no ntp` covers `ntp server`, but `no vlan 1-5` doesn't cover `vlan 1`.

**A setting's state.** A lookup finds every line in a section that's about the setting, including
each shorter `no` line that covers it, though a heading only counts in the setting's own section. It
tries that section, then each enclosing one, and then the defaults that apply, the most specific
first. The first of them with such a line decides which of the four states it has. So the defaults
have no say in a setting that a `no` line covers, in its section or in one around it. Only tested:
how a file's lines nest, which of them a later `no` removes, how the defaults' headings are read and
matched, which section and words a path asks for, how `*` matches a word, and how a wildcard's lines
are split into its members.

**A wildcard that matches nothing,** in any one place, fails the rule or leaves a note. A `for`,
`any` or `all` that has no members, because of its wildcards, an empty set or its `where`, fails the
rule, unless it's `optional` and the rule has a note. So does a `count` of nothing that has no
`where`. That a wildcard misses no device, and selects the right members from a configuration, is
only tested.

**A wildcard and the defaults.** If a wildcard without `no` matches a default setting that applies,
and that name is on when it's spelled out, the wildcard selects it or has no answer. Only tested:
that it never selects as on what was turned off, what `[no ...]` adds, the members' order, and when
it has no answer.

**A name that's partly off.** If brackets without a wildcard are off only by longer `no` lines, and
a setting that they'd inherit isn't covered by a nearer `no` line, they have no answer. Which line
is cited is only tested.

**Sets of VLANs.** Given what each line that was read says, a set has just the VLANs that those
lines leave, or has no answer for the first of the three reasons, which fails the rule. A VLAN
that's removed only comes back by a later line that has it. Sections are read outward until one has
more than changes, and take effect from the farthest in. Nothing is read from before or beyond a
`no` line that covers the setting. The union and the difference of two sets are exact, and so are
`==`, `!=` and `contains` between them. Only tested: how a list's text is read, that a set's text
gives that set back, that each section's lines and repeats are all read in order, which operands are
read as sets and how a sum combines them, what's selected from a set, and what a failure shows.

**A wildcard's set of VLANs.** Just one step is proved: taking out what `no` lines removed. It adds
no VLAN. The nearest section that names a VLAN decides whether it stays, by the last line there to
name it. So in a set of what's on, a default never brings back a VLAN that a nearer `no` line names.
Only tested: which VLANs a line names, that repeated lines count, that `vlans()` joins all the
members and takes that step, that a mistyped `no` line leaves no answer, and what a failure cites.
A `no` line is ignored if the brackets don't match it, so `[vlan 1* $]` doesn't see `no vlan 2`.

That `[vlan * $]` gives the same set however you split VLANs among lines is only tested. Splitting
can still matter if `no` lines remove every VLAN, if the lists are in an enclosing section, or if
the wildcard is narrower, as in `[vlan 1* $]`.

For a name that's partly off, and for both kinds of set, it's only tested that the right sections
are searched, nearest first.

**A check with no answer** fails the rule, whatever it's nested in. That covers reading a value
that's missing or on several lines, a path through a device or a section that isn't there, a name
that's partly off, a line that was found to be replaced, a wildcard that was found to match a
default with no answer, and brackets that were found to match the rest of a plain line, or of a `no`
line beside the one that they look into. Finding those last four is only tested, and so is refusing
to compare a section.

**The report and the exit code.** An assertion that's reached leaves a failure unless its condition
came out true, and no failure or note is ever removed. Each gets a line in the report. A rule passes
just when it has a check and no failure. If the report can be written, the exit code is 0 just when
no rule has a failure. Only tested: that the right statements are reached, that a condition with an
answer gets the right one, and that the report gives the right verdict, position and message.

**The configuration lines that a failure cites** are only tested, in five ways, on generated files:

- Each setting's state and lines, and any line that may replace it, that may turn it off or that its
  `no` lines leave on, match a plain model.
- On generated rules for two devices, each verdict, failure, cited line and note, and the exit code,
  match a model of the language. Those rules nest `let`, `for`, `if`, `where`, `any`, `all`, `count`
  and `{}`. They use `==`, `<`, `in`, `+` and `vlans()`, and settings of one or two words.
- A trunk's set, or why it has none, and its lines in order, match a plain model.
- A set that's gathered from `vlan` and `no vlan` lines matches a plain model, and so do the `no`
  lines that are cited. The lines that are cited are enough to work it out.
- Without a model: if a failure doesn't cite a setting's line, then removing that line, or changing
  its packet size, leaves the failure as it was or causes a new one. A rule that checked nothing may
  instead become a SKIP. In a rule with a wildcard for a setting, this leaves out each of its
  defaults whose name another line also sets or turns off, and that other line (see NOTES.md).

Generated files also test that no encoding or line ending hides a line, that a line that's in a file
is never `missing`, that no name is off while a line that begins with it is on, that a wildcard
agrees with each default's name when it's spelled out, and when a plain line is an empty section.
The parsers' messages, the other comparisons and the report's wording are tested by examples, and
100,000 cables, defaults, trunks and `vlan` lines by scripts.

**Memory** is only tested. An `all`, `any` or `where` that compares each member with every other
keeps one copy of each thing that a failure might cite. It can still grow with the number of pairs
if each pair has something of its own to show, as a false `==` of two sets does, and more slowly if
a `where` keeps scattered members.
