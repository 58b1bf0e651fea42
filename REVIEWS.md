# Reviews

## 2027-01-07, after "A switch's VLANs as one set" (974b2e9)

Two bugs, and neither gives a wrong verdict. Below, `s` is a switch, and ` / ` separates a file's
lines.

**Tried,** on the built tool:
- 10,000 drawn switches with `vlan` and `no vlan` lines and defaults, against a replay of those
  lines. Every set agreed, and only empty ones failed as matching nothing (question 3).
- 9,000 copies of the given cases, most of them damaged. Nothing crashed, and the 4,371 that the
  build before this ticket accepts have the same report and exit code.
- By hand: odd numbers and lists, repeats, `[no vlan *]`, enclosing sections, the forms that have to
  be refused, a piped configuration, and the gaps under the questions below.
- Networks of up to 200 switches, and a switch with all 4,094 VLANs.

### Bugs

**1. The whole network's set takes minutes if it's written inside a loop.** Take 40 switches that
each have `vlan 2` to `vlan 1000`, a line for each with a `name` under it, and 48 trunks that allow
11 VLANs each. The defaults have `vlan 1`.

    rule "r"
      for port in device[*][interface *]
        assert vlans(device[*][vlan * $]) contains port[switchport trunk allowed vlan]

It should pass in about a second: with the same set in a `let` above the loop, it takes 0.2 s. It
took 155 s. README.md offers this set, and doesn't warn of the cost. Likewise, on 200 such switches,
`assert vlans(switch[vlan * $]) == vlans(device[*][vlan * $])` for each switch took 104 s, and 1 s
with a `let`.

**2. A failure leaves out the `no` line that removed the VLAN, if that VLAN had a line to itself.**
Check `assert vlans(s[vlan * $]) contains 11` on `vlan 10 / vlan 11 / no vlan 11`.

It should cite `no vlan 11`, which is why the check fails. README.md says that a failure cites "any
`no` line that took VLANs out", and rule 17 in NOTES.md asks for every line that built the set. It
cited only `vlan 10`, as if 11 had never been mentioned. On `vlan 10-11 / no vlan 11`, it does cite
the `no` line.

So too for `contains 1` on `vlan 10 / no vlan 1`, over a default `vlan 1`: nothing shows why the
default doesn't count. The ticket only asks for the members to be cited, so the owner may prefer to
narrow those two promises.

### For the owner to decide

Each of these was seen. They follow the ticket, README.md or NOTES.md, but could hurt.

1. **Should a default bring back a VLAN whose `no` line isn't understood?** Each of these passes,
   with no note, in spite of rules 1 and 16:
   - `vlans(s[vlan * $]) contains 1` on `vlan 10 / no vlan 1-4095`, over a default `vlan 1`.
     `no vlan 1, 10` is ignored too. Without its `no`, a line with 4095 has no answer.
   - `vlans(s[vlan 1* $]) contains 2` on `no vlan 2`, over a default `vlan 1-5`.
   - `s[vlan 1 $] is on` on `no vlan 1-5`, over a default `vlan 1`. Only `vlans()` reads the range.
2. **Should a set miss a defined VLAN in silence?** `not vlans(s[vlan * $]) contains 666` passes on
   `vlan 10 / vlan 20, 666`, and on `vlan 666 name x` beside another `vlan` line. And a default
   `vlan 1` is left out of the set once `name default` is nested under it, as a switch prints it.
3. **Should splitting ever change a verdict?** The ticket says never, and NOTES.md has two open
   questions on it. `not vlans(s[vlan * $]) contains 666` passes on
   `vlan 10-11 / no vlan 10 / no vlan 11`, and fails if the first line is split in two. The failure
   says to write `optional`, even in `for id in optional vlans(...)`.
4. **Should a range without quotes be refused?** It's read as a subtraction, and README.md doesn't
   warn of that. `not port[switchport trunk allowed vlan] contains 100-200` passes on a port that
   allows `100-200`, since it looks for -100. `vlans(1) + 10-20` is `1,10`.
5. **Should a `$` let in a default that the port replaced?** Over a default
   `switchport access vlan 1`, `vlans(s[interface *][switchport access vlan * $])` is `1,10` though
   the only port is in VLAN 10. Without the `$`, it has no answer. With a default
   `switchport trunk allowed vlan all`, the set of the trunks has every VLAN in the same way.
6. **Should each failure repeat all of a set's members?** The ticket's own rule, that each VLAN has
   an `interface Vlan{id}`, then grows with the square of the `vlan` lines. If it fails for every
   VLAN, one switch with 4,093 such lines gives a 1.3 GB report, in 33 s and 5.8 GB of memory. 50
   switches with 499 each give 1 GB, in 20 s and 4.4 GB.
7. **The false passes that are already named still pass,** and one is new to sets: a banner's line
   `vlan 666` defines that VLAN. The others that were tried are a banner's `no` line, a later
   `switchport mode trunk`, `interface range`, `switchport mode dynamic auto`, `view all rw` and
   `mtu 1500 bytes`.

### A claim that says less than it seems to

By reading: the claim about the harm on `Section.sift` excuses any later line that `named_by` finds
the VLAN in, even one that the brackets don't match. For `[vlan * $]`, a line of one word names every
VLAN, so the claim says nothing about a configuration that ends with `end`. The function's first
claim still gives the rule.
