! What a switch does when its configuration says nothing.
lldp run
interface Ethernet*
  mtu 1500
  no shutdown
  switchport mode access
vlan 1
