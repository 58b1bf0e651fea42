#!/bin/sh
# Checks 100,000 trunks that carry all VLANs. On the switch b, each one's list is built on a default.
set -eu

ports() {
  awk -v list="$1" 'BEGIN {
    for (p = 0; p < 100000; p++) print "interface Ethernet" p "\n allowed vlan " list
  }'
}

ports all > a
ports 'add 10' > b
printf 'interface Ethernet7\n allowed vlan remove 666\n' >> b
printf 'interface Ethernet*\n allowed vlan all\n' > defaults
cat > rules <<'END'
rule "ends agree"
  for port in device[a][interface *]
    assert vlans(port[allowed vlan]) == device[b][interface {port}][allowed vlan]
rule "no 666"
  for port in device[b][interface *]
    assert not vlans(port[allowed vlan]) contains 666
END

code=0
timeout 60 "$PROGRAM" rules a b --defaults defaults > out || code=$?
[ "$code" = 1 ]
grep -qxF 'FAIL  ends agree (100,000 checks, 1 failure)' out
grep -qF 'only on the left: 666; only on the right: none' out
grep -qxF 'FAIL  no 666 (100,000 checks, 99,999 failures)' out

# Each failure of either rule shows this set.
[ "$(grep -cxF '    vlans(port[allowed vlan]): 1-4094' out)" = 100000 ]
