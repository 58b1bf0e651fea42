# The configurations have two mistakes, both on leaf2.

rule "Both ends of a cable agree on packet size"
  for near in device[leaf*][interface Ethernet*]
    for link in optional near[description to <peer>:<port>]
      let far = device[{peer}][interface {port}]
      assert near[mtu] == far[mtu], "the two ends differ"

rule "LLDP is running"
  for switch in device[*]
    assert switch[lldp run $] is on

rule "Each switch has its own name and two time servers"
  for switch in device[*]
    assert switch[hostname] == switch
    assert count(server in switch[ntp server *]) >= 2

rule "Trunks carry the management VLAN, and say where they go"
  for port in device[*][interface Ethernet*] where port[switchport mode] == "trunk"
    assert vlans(port[switchport trunk allowed vlan]) contains 10
    assert port[description] is written and port[shutdown] is off

rule "Both ends of a trunk carry the same VLANs"
  for near in device[leaf*][interface Ethernet*] where near[switchport mode] == "trunk"
    for link in near[description to <peer>:<port>]
      let far = device[{peer}][interface {port}]
      assert vlans(near[switchport trunk allowed vlan]) == vlans(far[switchport trunk allowed vlan])

rule "Each VLAN on a trunk is defined on its switch"
  for switch in device[*]
    let defined = vlans(switch[vlan * $])
    for port in switch[interface Ethernet*] where port[switchport mode] == "trunk"
      assert defined contains port[switchport trunk allowed vlan]

rule "No SNMP community has a well-known name"
  for community in optional device[*][snmp-server community *]
    assert not community in ("public", "private")
