#!/bin/sh
# Checks 25 switches that have a line for each VLAN, and 100,000 ports. Only s7 lacks VLAN 666.
set -eu

awk 'BEGIN {
  for (s = 0; s < 25; s++) {
    file = "s" s ".cfg"
    for (v = 2; v <= 4094; v++) print "vlan " v "\n name v" v > file
    for (p = 1; p <= 4000; p++) print "interface Ethernet" p "\n allowed vlan " p > file
    close(file)
  }
}'
printf 'no vlan 666-666\n' >> s7.cfg
printf 'vlan 1\n' > defaults
cat > rules <<'END'
rule "defined"
  for switch in device[*]
    let defined = vlans(switch[vlan * $])
    for port in switch[interface *]
      assert defined contains port[allowed vlan]
rule "ports"
  assert vlans(device[*][interface *][allowed vlan * $]) == "1-4000"
rule "loop"
  for id in vlans(device[*][vlan * $])
    if id > 4000
      assert id < 4095
rule "count"
  assert count(id in vlans(device[*][vlan * $])) < 4094
END

code=0
timeout 60 "$PROGRAM" rules s*.cfg --defaults defaults > out || code=$?
[ "$code" = 1 ]
grep -qxF 'FAIL  defined (100,000 checks, 1 failure)' out
grep -qxF '    vlans(switch[vlan * $]): 1-665,667-4094' out
grep -qxF 'PASS  ports (1 check)' out
grep -qxF 'PASS  loop (94 checks)' out
grep -qxF 'FAIL  count (1 check, 1 failure)' out

# The count cites each switch's 4,094 members once, and the "no" line.
[ "$(grep -cF '    device[*][vlan * $]: ' out)" = 102351 ]

# Every switch then loses all but two of its VLANs, a line at a time, and each "no" line is cited.
awk 'BEGIN { for (v = 3; v <= 4094; v++) print "no vlan " v }' | tee -a s*.cfg > /dev/null
printf 'rule "gone"\n assert vlans(device[*][vlan * $]) contains 3\n' > rules
code=0
timeout 60 "$PROGRAM" rules s*.cfg --defaults defaults > out || code=$?
[ "$code" = 1 ]
grep -qxF '    vlans(device[*][vlan * $]): 1-2' out
[ "$(grep -cF ' is negated' out)" = 102300 ]
