#!/bin/sh
# Checks that no address is used twice on 100 switches of 48 ports, in under 100 MB. It takes about
# a minute, so run it by hand: PROGRAM=./netassert slow/addresses.sh
set -eu

folder=$(mktemp -d)
trap 'rm -r "$folder"' EXIT

awk -v folder="$folder" 'BEGIN {
  for (s = 0; s < 100; s++) {
    file = folder "/s" s ".cfg"
    for (p = 1; p <= 48; p++) {
      print "interface Ethernet" p "\n ip address 10." s "." p ".1/24" > file
    }
    close(file)
  }
}'
cat > "$folder/rules" <<'END'
rule "No address is used twice"
  assert all(a in device[*][interface *][ip address *]:
    count(b in device[*][interface *][ip address *] where b == a) == 1)
END

env time -o "$folder/usage" -f '%e %M' "$PROGRAM" "$folder/rules" "$folder"/*.cfg
read -r seconds kilobytes < "$folder/usage"
echo "$seconds s, $kilobytes KB"
[ "$kilobytes" -lt 100000 ]
