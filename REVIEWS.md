# Reviews

## 2027-01-07, after "A switch's VLANs as one set" (974b2e9)

Two bugs, and neither gives a wrong verdict. Below, `s` is a switch, and ` / ` separates a file's
lines.

**Tried,** on the built tool:
- 10,000 drawn switches with `vlan` and `no vlan` lines and defaults, against a replay of those
  lines. Every set agreed, and only empty ones failed as matching nothing (question 3).
- 9,000 copies of the given cases, most of them damaged. Nothing crashed, and the 4,371 that the
  build before this ticket accepts have the same report and exit code.
- By hand: odd numbers and lists, repeats, `[no vlan *]`, enclosing sections, the forms that have to
  be refused, a piped configuration, and the gaps under the questions below.
- Networks of up to 200 switches, and a switch with all 4,094 VLANs.

### Bugs

**1. The whole network's set takes minutes if it's written inside a loop.** Take 40 switches that
each have `vlan 2` to `vlan 1000`, a line for each with a `name` under it, and 48 trunks that allow
11 VLANs each. The defaults have `vlan 1`.

    rule "r"
      for port in device[*][interface *]
        assert vlans(device[*][vlan * $]) contains port[switchport trunk allowed vlan]

It should pass in about a second: with the same set in a `let` above the loop, it takes 0.2 s. It
took 155 s. README.md offers this set, and doesn't warn of the cost. Likewise, on 200 such switches,
`assert vlans(switch[vlan * $]) == vlans(device[*][vlan * $])` for each switch took 104 s, and 1 s
with a `let`.

**2. A failure leaves out the `no` line that removed the VLAN, if that VLAN had a line to itself.**
Check `assert vlans(s[vlan * $]) contains 11` on `vlan 10 / vlan 11 / no vlan 11`.

It should cite `no vlan 11`, which is why the check fails. README.md says that a failure cites "any
`no` line that took VLANs out", and rule 17 in NOTES.md asks for every line that built the set. It
cited only `vlan 10`, as if 11 had never been mentioned. On `vlan 10-11 / no vlan 11`, it does cite
the `no` line.

So too for `contains 1` on `vlan 10 / no vlan 1`, over a default `vlan 1`: nothing shows why the
default doesn't count. The ticket only asks for the members to be cited, so the owner may prefer to
narrow those two promises.

### For the owner to decide

Each of these was seen. They follow the ticket, README.md or NOTES.md, but could hurt.

1. **Should a default bring back a VLAN whose `no` line isn't understood?** Each of these passes,
   with no note, in spite of rules 1 and 16:
   - `vlans(s[vlan * $]) contains 1` on `vlan 10 / no vlan 1-4095`, over a default `vlan 1`.
     `no vlan 1, 10` is ignored too. Without its `no`, a line with 4095 has no answer.
   - `vlans(s[vlan 1* $]) contains 2` on `no vlan 2`, over a default `vlan 1-5`.
   - `s[vlan 1 $] is on` on `no vlan 1-5`, over a default `vlan 1`. Only `vlans()` reads the range.
2. **Should a set miss a defined VLAN in silence?** `not vlans(s[vlan * $]) contains 666` passes on
   `vlan 10 / vlan 20, 666`, and on `vlan 666 name x` beside another `vlan` line. And a default
   `vlan 1` is left out of the set once `name default` is nested under it, as a switch prints it.
3. **Should splitting ever change a verdict?** The ticket says never, and NOTES.md has two open
   questions on it. `not vlans(s[vlan * $]) contains 666` passes on
   `vlan 10-11 / no vlan 10 / no vlan 11`, and fails if the first line is split in two. The failure
   says to write `optional`, even in `for id in optional vlans(...)`.
4. **Should a range without quotes be refused?** It's read as a subtraction, and README.md doesn't
   warn of that. `not port[switchport trunk allowed vlan] contains 100-200` passes on a port that
   allows `100-200`, since it looks for -100. `vlans(1) + 10-20` is `1,10`.
5. **Should a `$` let in a default that the port replaced?** Over a default
   `switchport access vlan 1`, `vlans(s[interface *][switchport access vlan * $])` is `1,10` though
   the only port is in VLAN 10. Without the `$`, it has no answer. With a default
   `switchport trunk allowed vlan all`, the set of the trunks has every VLAN in the same way.
6. **Should each failure repeat all of a set's members?** The ticket's own rule, that each VLAN has
   an `interface Vlan{id}`, then grows with the square of the `vlan` lines. If it fails for every
   VLAN, one switch with 4,093 such lines gives a 1.3 GB report, in 33 s and 5.8 GB of memory. 50
   switches with 499 each give 1 GB, in 20 s and 4.4 GB.
7. **The false passes that are already named still pass,** and one is new to sets: a banner's line
   `vlan 666` defines that VLAN. The others that were tried are a banner's `no` line, a later
   `switchport mode trunk`, `interface range`, `switchport mode dynamic auto`, `view all rw` and
   `mtu 1500 bytes`.

### A claim that says less than it seems to

By reading: the claim about the harm on `Section.sift` excuses any later line that `named_by` finds
the VLAN in, even one that the brackets don't match. For `[vlan * $]`, a line of one word names every
VLAN, so the claim says nothing about a configuration that ends with `end`. The function's first
claim still gives the rule.

## 2027-01-07, a second look, outside the sets of VLANs (b3923fe)

Three bugs. The first is a false pass, and the others cost memory or time. As above, `s` is a switch,
and ` / ` separates a file's lines. `A > B` means that line B is nested under A.

**Tried,** on the built tool:
- 10,000 drawn networks of two devices and defaults, with six drawn rules each. Nothing crashed, and
  each cited line and each underline's start was at the position given. No verdict changed with
  tabs, CR LF, comments or a byte-order mark in the files, or with rules and devices in reverse order.
- The command line: pipes, links, a folder, a file given twice, odd file names, a report read as a
  configuration, and a full or closed output. Nothing was wrong.
- Rules nested 200 and 201 deep, 100,000 rules, a list of 100,000 items, and a configuration of
  400,000 lines. Each took under 3 s. Networks of up to 500 switches gave bugs 2 and 3.
- By hand: `no` lines beside plain lines and headings, odd numbers and spaces, and the gaps below.

### Bugs

**1. A default overrides a `no` line that's beside the line being looked into.** The configuration is

    router bgp 65000
      neighbor 192.0.2.1 remote-as 65001
      no neighbor 192.0.2.1 send-community

and the defaults are `router bgp * > neighbor * > send-community`.

    rule "r"
      for n in device[s][router bgp][neighbor *]
        assert n[send-community] is on

It should fail and cite the `no` line, whether as off or as having no answer. SPEC.md says that a
default never overrides a negation, as does rule 1 in NOTES.md, and the tool itself finds that
`[neighbor 192.0.2.1 send-community]` is negated. It passed, with no note and exit code 0. Also:
- `n[send-community] is off` fails. It cites the default and the `remote-as` line as "not set here",
  and never the `no` line.
- With no defaults, `n[send-community] is missing` passes.
- `n[bfd] is on` passes in spite of `no neighbor 192.0.2.1 bfd`, if `router bgp` has a line `bfd`.

Written as `neighbor 192.0.2.1 no send-community`, alone, the check rightly has no answer.

**2. A rule that passes takes gigabytes if it's written with `all`.** Take 100 switches, each with 48
ports that have an `ip address` of their own. That's under 300 KB of text.

    rule "No address is used twice"
      assert all(a in device[*][interface *][ip address *]:
        count(b in device[*][interface *][ip address *] where b == a) == 1)

It should need about what the same check needs with `for` in place of `all`, which is 13 MB, since
it prints just two lines. It took 9 GB. 20 switches took 365 MB and 40 took 1.5 GB, so 200 would
need about 36 GB. That wasn't run.

**3. A loop under a network-wide `if` takes minutes until it reaches its first assertion.** Take 500
switches, each with 48 ports that have an `mtu`. Only the last port of the last switch has `shutdown`
and a `description`.

    rule "r"
      if all(p in device[*][interface *]: p[mtu] is on)
        for port in device[*][interface *]
          if port[shutdown] is on
            assert port[description] is written

It should pass in under a second: with `assert 1 == 1` above the `for`, it takes 0.2 s. It took
141 s. On 100 switches with no `shutdown`, it took 4.5 s, against 0.1 s.

### For the owner to decide

Each of these was seen, with exit code 0. An owner could want them, but they could hurt.

1. **Should two sections be equal whatever is in them?** `a[ip access-list X] == b[ip access-list X]`
   compares only the rest of the two headings, which is empty. It passes when one list is
   `permit ip any any` and the other is `deny ip any any`. Engineers are likely to try this.
2. **Should invisible characters be refused?** A no-break space is refused in an indent, but anywhere
   else it's part of a word. With one pasted into the brackets, `s[ip http server] is missing` passes
   on `ip http server`. Over a default `lldp run`, `s[lldp run] is on` passes on `no lldp run` if
   that line has a no-break space in it, a zero-width space before it, or a Ctrl-Z after it.
3. **Should a comment after a setting count as words?** `s[lldp run] is on` passes on
   `lldp run / no lldp run ! policy`.
4. **Should one stray space hide a setting?** On `mtu 9000 > description x`, a port's `[mtu]` is the
   default 1500, since a heading isn't inherited. And a port's `no lldp transmit` that's indented one
   space more than the line above is nested under that line, so a default turns it on.
5. **Should a setting that's off have an answer for `contains`?** Today it's false, so
   `not port[switchport trunk allowed vlan] contains 666` passes on
   `no switchport trunk allowed vlan`, which on many switches allows every VLAN.
6. **Should the rest of a heading's line be seen from inside it?** For a member of `[neighbor *]` on
   `neighbor 192.0.2.1 remote-as 2 > description x`, `[remote-as] is missing` passes. The guard that
   README.md gives is only for a line with nothing under it.
7. **Should an empty file be a device?** A backup that failed and left 0 bytes inherits all the
   defaults, and passes the example's rule that LLDP is running.
8. **Should a port inherit a section that happens to be empty?** With a top-level
   `vrf instance MGMT` that has nothing under it, `port[vrf] is on` passes for a port in no VRF.
9. **Three gaps that are already named still pass.** After `no switchport / switchport`,
   `[switchport mode] != "access"` passes over a default of `access`. A misspelled heading in the
   defaults is ignored. And `no ntp server 1.1.1.1` in a section hides a top-level
   `ntp server 2.2.2.2` from `count(x in optional ...[ntp server *])`, though it's on when spelled out.
