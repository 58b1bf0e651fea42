#!/bin/sh
# Checks every cable of a large fleet, and of two huge switches, and runs the deepest rule allowed.
set -eu

cat > rules <<'END'
rule "cables"
  for near in device[*][interface *]
    for link in near[description to <peer> <port>]
      assert near[mtu] == device[{peer}][interface {port}][mtu]
END
printf 'interface Ethernet*\n  mtu 9000\n' > defaults

# Cables the switches in a ring. Only the first port of the first switch has another size, which
# fails two checks.
check_ring() {
  switches=$1
  ports=$2
  mkdir "ring$switches"
  awk -v switches="$switches" -v ports="$ports" 'BEGIN {
    for (s = 0; s < switches; s++) {
      file = "ring" switches "/s" s ".cfg"
      for (p = 0; p < ports; p++) {
        print "no ip route " p "\ninterface Ethernet" p > file
        print " description to s" (s + 1) % switches " Ethernet" p > file
        if (s == 0 && p == 0) print " mtu 1500" > file
      }
      close(file)
    }
  }'

  code=0
  "$PROGRAM" rules "ring$switches"/*.cfg --defaults defaults > out || code=$?
  [ "$code" = 1 ]
  grep -qxF 'FAIL  cables (100,000 checks, 2 failures)' out
}

check_ring 1000 100
check_ring 2 50000

# This takes about a second, and minutes if each port's lookup reads the whole top level too.
printf 'rule "lines"\n for line in device[*][interface *][*]\n  assert line != "shutdown"\n' > lines
timeout 60 "$PROGRAM" lines ring2/*.cfg > out
grep -qxF 'PASS  lines (100,001 checks)' out

# A wildcard tries 100,000 defaults' names, of which each switch turns off the first 50,000.
awk 'BEGIN { for (r = 0; r < 100000; r++) print "ip route " r " null" }' > routes
cat > routing <<'END'
rule "routes"
  assert count(route in device[s0][ip route *]) == 50000
rule "no routes"
  assert device[s0][ip route] is off
END
code=0
timeout 60 "$PROGRAM" routing ring2/s0.cfg --defaults routes > out || code=$?
[ "$code" = 1 ]
grep -qxF 'PASS  routes (1 check)' out
grep -qF "routes:50001:1: ip route 50000 null  (isn't turned off)" out

# Each of 50,000 neighbors has a "no" line beside it, and the first has 50,000 more.
awk 'BEGIN {
  for (n = 0; n < 50000; n++) {
    print "neighbor " n " remote-as 1\nno neighbor " n " bfd\nno neighbor 0 filter " n
  }
  print "no neighbor 7 send-community"
}' > peers
cat > beside <<'END'
rule "beside"
  let first = device[peers][neighbor 0]
  for n in device[peers][neighbor *]
    assert n[send-community] is missing and first[shutdown] is missing
END
code=0
timeout 60 "$PROGRAM" beside peers > out || code=$?
[ "$code" = 1 ]
grep -qxF 'FAIL  beside (50,000 checks, 1 failure)' out
grep -qF 'peers:150001:1: no neighbor 7 send-community  (may turn it off)' out

awk 'BEGIN {
  print "rule \"deep\""
  for (i = 0; i < 195; i++) { indent = indent " "; print indent "for a" i " in (1)" }
  printf "%s assert ", indent
  for (i = 0; i < 195; i++) printf "any(b%d in (1): ", i
  printf "1 == 1"
  for (i = 0; i < 195; i++) printf ")"
}' > deep
"$PROGRAM" deep defaults > out
grep -qxF 'PASS  deep (1 check)' out
