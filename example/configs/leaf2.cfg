hostname leaf2
no lldp run
ntp server 192.0.2.1
ntp server 192.0.2.2
!
interface Ethernet1
  description to spine1:Ethernet2
  switchport mode trunk
  switchport trunk allowed vlan 10-20
!
vlan 10-20
