hostname spine1
mtu 9000
ntp server 192.0.2.1
ntp server 192.0.2.2
!
interface Ethernet1
  description to leaf1:Ethernet1
  switchport mode trunk
  switchport trunk allowed vlan 10,20
interface Ethernet2
  description to leaf2:Ethernet1
  switchport mode trunk
  switchport trunk allowed vlan 10-20
!
vlan internal order ascending
vlan 10,20
vlan 11-19
