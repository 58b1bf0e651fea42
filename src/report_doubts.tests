// Whole reports on checks that a second line, or the rest of a line, may leave with no answer.
import server/scenarios
import ./main { expect_report }

test "a default doesn't pass where the port has a longer value" with scenarios {
  rules = """
    rule "auto"
      assert device[leaf1][interface Ethernet1][speed auto] is on
    """
  text = "interface Ethernet1\n  speed forced 100gfull\n"
  default_text = "interface Ethernet*\n  speed auto\n"
  expect_report(rules, [("leaf1.cfg", text)], default_text, 1, """
    FAIL  auto (1 check, 1 failure)

      rules:2:44: a nearer line may replace the inherited one: if it does, compare the value of [speed], and if it doesn't, write [speed auto $]
        | assert device[leaf1][interface Ethernet1][speed auto] is on
        |                                          ^^^^^^^^^^^^
        device[leaf1][interface Ethernet1][speed auto]: leaf1 > interface Ethernet1 > speed auto is inherited from the defaults
          leaf1.cfg:1:1: interface Ethernet1  (not set here)
          defaults:2:3: speed auto  (inherited from here)
          leaf1.cfg:2:3: speed forced 100gfull  (may replace it)

    1 rule on 1 device: 1 failed
    """)
}

test "a filter has no answer where the port has a longer value" with scenarios {
  rules = """
    rule "access ports"
      for port in device[*][interface *] where port[switchport mode access] is on
        assert port[description] is written
    """
  text = """
    interface Ethernet1
      description printer
    interface Ethernet2
      description spare
      switchport mode dynamic desirable
    """
  default_text = "interface Ethernet*\n  switchport mode access\n"
  expect_report(rules, [("leaf1.cfg", text)], default_text, 1, """
    FAIL  access ports (1 check, 1 failure)

      rules:2:48: a nearer line may replace the inherited one: if it does, compare the value of [switchport mode], and if it doesn't, write [switchport mode access $]
        | for port in device[*][interface *] where port[switchport mode access] is on
        |                                              ^^^^^^^^^^^^^^^^^^^^^^^^
        port: leaf1 > interface Ethernet2 is written
          leaf1.cfg:3:1: interface Ethernet2
        port[switchport mode access]: leaf1 > interface Ethernet2 > switchport mode access is inherited from the defaults
          leaf1.cfg:3:1: interface Ethernet2  (not set here)
          defaults:2:3: switchport mode access  (inherited from here)
          leaf1.cfg:5:3: switchport mode dynamic desirable  (may replace it)

    1 rule on 1 device: 1 failed
    """)
}

test "not doesn't hide a longer value that replaces an enclosing section's" with scenarios {
  rules = """
    rule "ssh"
      assert not device[leaf1][line vty][transport input ssh] is off
    """
  text = "transport input ssh\nline vty\n  transport input telnet ssh\n"
  default_text = ""
  expect_report(rules, [("leaf1.cfg", text)], default_text, 1, """
    FAIL  ssh (1 check, 1 failure)

      rules:2:37: a nearer line may replace the inherited one: if it does, compare the value of [transport input], and if it doesn't, write [transport input ssh $]
        | assert not device[leaf1][line vty][transport input ssh] is off
        |                                   ^^^^^^^^^^^^^^^^^^^^^
        device[leaf1][line vty][transport input ssh]: leaf1 > line vty > transport input ssh is inherited from an enclosing section
          leaf1.cfg:2:1: line vty  (not set here)
          leaf1.cfg:1:1: transport input ssh  (inherited from here)
          leaf1.cfg:3:3: transport input telnet ssh  (may replace it)

    1 rule on 1 device: 1 failed
    """)
}

test "a more specific default with a longer value may replace a general one" with scenarios {
  rules = """
    rule "auto"
      assert device[leaf1][interface Ethernet1][speed auto] is on
    """
  text = "interface Ethernet1\n"
  default_text = "speed auto\ninterface Ethernet*\n  speed forced 100gfull\n"
  expect_report(rules, [("leaf1.cfg", text)], default_text, 1, """
    FAIL  auto (1 check, 1 failure)

      rules:2:44: a nearer line may replace the inherited one: if it does, compare the value of [speed], and if it doesn't, write [speed auto $]
        | assert device[leaf1][interface Ethernet1][speed auto] is on
        |                                          ^^^^^^^^^^^^
        device[leaf1][interface Ethernet1][speed auto]: leaf1 > interface Ethernet1 > speed auto is inherited from the defaults
          leaf1.cfg:1:1: interface Ethernet1  (not set here)
          defaults:1:1: speed auto  (inherited from here)
          defaults:3:3: speed forced 100gfull  (may replace it)

    1 rule on 1 device: 1 failed
    """)
}

test "a value outside the brackets, or a name that ends with $, has an answer" with scenarios {
  rules = """
    rule "value"
      assert device[leaf1][interface Ethernet1][speed] == "forced 100gfull"
      assert device[leaf1][interface Ethernet2][speed] == "auto"
      assert device[leaf1][interface Ethernet2][switchport mode] == "access"
    rule "name"
      assert device[leaf1][lldp run $] is on
    """
  text = """
    lldp timer 30
    interface Ethernet1
      speed forced 100gfull
    interface Ethernet2
      switchport access vlan 20
    """
  default_text = "lldp run\ninterface Ethernet*\n  speed auto\n  switchport mode access\n"
  expect_report(rules, [("leaf1.cfg", text)], default_text, 0, """
    PASS  value (3 checks)
    PASS  name (1 check)
    2 rules on 1 device: 2 passed
    """)
}

test "a no line, a heading, a shorter line and a line beside the default replace nothing"
    with scenarios {
  rules = """
    rule "not replaced"
      assert device[leaf1][lldp run] is on
      assert device[leaf1][ip routing] is on
      assert device[leaf1][interface Ethernet1][switchport nonegotiate] is on
      assert device[leaf1][cdp run] is on
    """
  text = """
    no lldp tlv-select port-vlan
    ip access-list standard MGMT
      permit any
    interface Ethernet1
      switchport
    """
  default_text = """
    lldp run
    ip routing
    cdp run
    cdp timer 60
    interface Ethernet*
      switchport nonegotiate
    """
  expect_report(rules, [("leaf1.cfg", text)], default_text, 0, """
    PASS  not replaced (4 checks)
    1 rule on 1 device: 1 passed
    """)
}

test "looking inside a line for the words that follow its name has no answer" with scenarios {
  rules = """
    rule "read only"
      for community in device[*][snmp-server community *]
        assert community[rw] is not on
    rule "empty section"
      assert device[leaf1][line vty][transport input] == "ssh"
    """
  text = """
    snmp-server community s3cret rw
    snmp-server community watch ro
    line vty 0 4
    """
  default_text = "line vty\n  transport input ssh\n"
  expect_report(rules, [("leaf1.cfg", text)], default_text, 1, """
    FAIL  read only (2 checks, 1 failure)

      rules:3:12: the next words are on this line, and not nested under it, so put them in the same brackets
        | assert community[rw] is not on
        |        ^^^^^^^^^
        community: leaf1 > snmp-server community s3cret is written
          leaf1.cfg:1:1: snmp-server community s3cret rw

    PASS  empty section (1 check)
    2 rules on 1 device: 1 passed, 1 failed
    """)
}

test "a default doesn't pass inside a line if a no line beside it turns that off" with scenarios {
  rules = """
    rule "communities"
      for n in device[leaf1][router bgp][neighbor *]
        assert n[send-community] is on
    """
  leaf1 = """
    router bgp 65000
      neighbor 192.0.2.1 remote-as 65001
      no neighbor 192.0.2.1 send-community
      neighbor 192.0.2.2 remote-as 65002
      no neighbor 192.0.2.2 bfd
    """
  default_text = "router bgp *\n  neighbor *\n    send-community\n"
  expect_report(rules, [("leaf1.cfg", leaf1)], default_text, 1, """
    FAIL  communities (2 checks, 1 failure)

      rules:3:13: a "no" line in the enclosing section may turn this off, so join the two pairs of brackets
        | assert n[send-community] is on
        |         ^^^^^^^^^^^^^^^^
        n: leaf1 > router bgp 65000 > neighbor 192.0.2.1 is written
          leaf1.cfg:2:3: neighbor 192.0.2.1 remote-as 65001
        n[send-community]: leaf1 > router bgp 65000 > neighbor 192.0.2.1 remote-as 65001 > send-community is inherited from the defaults
          leaf1.cfg:2:3: neighbor 192.0.2.1 remote-as 65001  (not set here)
          defaults:3:5: send-community  (inherited from here)
          leaf1.cfg:3:3: no neighbor 192.0.2.1 send-community  (may turn it off)

    1 rule on 1 device: 1 failed
    """)
}

test "a setting isn't missing under a heading if a no line beside that covers it" with scenarios {
  rules = """
    rule "heading"
      let n = device[leaf1][router bgp][neighbor 192.0.2.1]
      assert n[remote-as] == 65001
      assert n[bfd interval] is missing
    """
  leaf1 = """
    router bgp 65000
      no neighbor 192.0.2.1
      neighbor 192.0.2.1
        remote-as 65001
      no neighbor 192.0.2.1 bfd
      no neighbor 192.0.2.1 bfd interval 50
    """
  expect_report(rules, [("leaf1.cfg", leaf1)], "", 1, """
    FAIL  heading (2 checks, 1 failure)

      rules:4:11: a "no" line in the enclosing section may turn this off, so join the two pairs of brackets
        | assert n[bfd interval] is missing
        |         ^^^^^^^^^^^^^^
        device[leaf1][router bgp][neighbor 192.0.2.1]: leaf1 > router bgp 65000 > neighbor 192.0.2.1 is written
          leaf1.cfg:3:3: neighbor 192.0.2.1
        n[bfd interval]: leaf1 > router bgp 65000 > neighbor 192.0.2.1 > bfd interval is missing
          leaf1.cfg:3:3: neighbor 192.0.2.1  (not set here)
          leaf1.cfg:5:3: no neighbor 192.0.2.1 bfd  (may turn it off)

    1 rule on 1 device: 1 failed
    """)
}

test "a longer no line doesn't turn off a default" with scenarios {
  rules = """
    rule "no routing"
      assert device[leaf1][ip routing] is off
    rule "exactly"
      assert device[leaf1][ip routing $] is on
      assert device[leaf1][ip routing vrf MGMT] is negated
    """
  text = "no ip routing vrf MGMT\n"
  default_text = "ip routing\n"
  expect_report(rules, [("leaf1.cfg", text)], default_text, 1, """
    FAIL  no routing (1 check, 1 failure)

      rules:2:23: a "no" line turns off only a part of this, so add more words or end it with $
        | assert device[leaf1][ip routing] is off
        |                     ^^^^^^^^^^^^
        device[leaf1][ip routing]: leaf1 > ip routing is negated
          leaf1.cfg:1:1: no ip routing vrf MGMT
          defaults:1:1: ip routing  (isn't turned off)

    PASS  exactly (2 checks)
    2 rules on 1 device: 1 passed, 1 failed
    """)
}

test "a name is off only if no lines cover all that it would inherit" with scenarios {
  rules = """
    rule "partly off"
      assert not device[leaf1][interface Ethernet1][lldp] is on
    rule "wholly off"
      assert device[leaf1][interface Ethernet1][cdp] is negated
      assert device[leaf1][ip http] is off
      assert device[leaf1][interface Ethernet2][lldp] is off
    """
  text = """
    no cdp run
    no ip http server
    lldp transmit
    lldp receive
    interface Ethernet1
      no lldp transmit
      no cdp enable
    interface Ethernet2
      no lldp
    """
  default_text = "cdp run\nlldp run\nip http server\n"
  expect_report(rules, [("leaf1.cfg", text)], default_text, 1, """
    FAIL  partly off (1 check, 1 failure)

      rules:2:48: a "no" line turns off only a part of this, so add more words or end it with $
        | assert not device[leaf1][interface Ethernet1][lldp] is on
        |                                              ^^^^^^
        device[leaf1][interface Ethernet1][lldp]: leaf1 > interface Ethernet1 > lldp is negated
          leaf1.cfg:6:3: no lldp transmit
          leaf1.cfg:4:1: lldp receive  (isn't turned off)

    PASS  wholly off (3 checks)
    2 rules on 1 device: 1 passed, 1 failed
    """)
}

test "a wildcard has no answer if a default that it matches has none" with scenarios {
  rules = """
    rule "two readings"
      for community in optional device[*][snmp-server community *]
        assert community != "public"
    rule "whole names"
      assert count(each in device[leaf1][snmp-server community * $]) == 3
    """
  leaf1 = "hostname leaf1\nsnmp-server community s3cret\n"
  leaf2 = "no snmp-server community\nsnmp-server community s3cret\n"
  default_text = "snmp-server community public\nsnmp-server community private\n"
  expect_report(rules, [("leaf1.cfg", leaf1), ("leaf2.cfg", leaf2)], default_text, 1, """
    FAIL  two readings (1 check, 1 failure)

      rules:2:38: this wildcard matches a default that may no longer hold: compare a value instead, or write or negate that line
        | for community in optional device[*][snmp-server community *]
        |                                    ^^^^^^^^^^^^^^^^^^^^^^^^^
        device[*][snmp-server community *]: leaf1 > snmp-server community public is inherited from the defaults
          leaf1.cfg:1:1: the top level  (not set here)
          defaults:1:1: snmp-server community public  (inherited from here)
          leaf1.cfg:2:1: snmp-server community s3cret  (may replace it)

    PASS  whole names (1 check)
    2 rules on 2 devices: 1 passed, 1 failed
    """)
}

test "a wildcard's doubtful default is shown in place of a no line beside the section"
    with scenarios {
  rules = """
    rule "reasons"
      assert count(x in device[s][port 1][speed *]) == 1
      assert device[s][port 1][mtu] == 1500
    """
  text = """
    port 1
      speed 100
    no port 1 speed
    no port 1 mtu
    """
  default_text = "speed auto\n"
  expect_report(rules, [("s.cfg", text)], default_text, 1, """
    FAIL  reasons (2 checks, 2 failures)

      rules:2:38: this wildcard matches a default that may no longer hold: compare a value instead, or write or negate that line
        | assert count(x in device[s][port 1][speed *]) == 1
        |                                    ^^^^^^^^^
        device[s][port 1][speed *]: s > port 1 > speed auto is inherited from the defaults
          s.cfg:1:1: port 1  (not set here)
          defaults:1:1: speed auto  (inherited from here)
          s.cfg:2:3: speed 100  (may replace it)

      rules:3:27: a "no" line in the enclosing section may turn this off, so join the two pairs of brackets
        | assert device[s][port 1][mtu] == 1500
        |                         ^^^^^
        device[s][port 1][mtu]: s > port 1 > mtu is missing
          s.cfg:1:1: port 1  (not set here)
          s.cfg:4:1: no port 1 mtu  (may turn it off)

    1 rule on 1 device: 1 failed
    """)
}
