hostname leaf1
ntp server 192.0.2.1 prefer
ntp server 192.0.2.2
!
interface Ethernet1
  description to spine1:Ethernet1
  mtu 9000
  switchport mode trunk
  switchport trunk allowed vlan 10
  switchport trunk allowed vlan add 20
interface Ethernet2
  description printer
  switchport access vlan 20
!
vlan 10
  name management
vlan 20
  name printers
