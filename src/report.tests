// Whole reports on settings, wildcards and comparisons. Doubts and sets of VLANs have their own
// files.
import server/scenarios { run_command, write_file }
import ./main { expect_report, leaf_and_spine, standard, with_rules }

test "a failure cites the rule, and the line behind each state" with scenarios {
  rules = """
    rule "states"
      assert (device[leaf][interface Ethernet1][cdp] is on
        or device[leaf][interface Ethernet1][lldp] is on), "nothing discovers neighbors"
      assert device[spine][ntp] is on or device[spine][interface Ethernet7][mtu] is written
      assert device[leaf][interface Ethernet1][duplex half] is on
      assert device[core][ntp] is missing
    """
  expect_report(rules, leaf_and_spine, standard, 1, """
    FAIL  states (4 checks, 4 failures)

      rules:2:10: nothing discovers neighbors
        | assert (device[leaf][interface Ethernet1][cdp] is on
        |        ^^^^^^^^^^^^^^^^^^^^^^^^^^^^^^^^^^^^^^^^^^^^^
        | or device[leaf][interface Ethernet1][lldp] is on), "nothing discovers neighbors"
        | ^^^^^^^^^^^^^^^^^^^^^^^^^^^^^^^^^^^^^^^^^^^^^^^^^
        device[leaf][interface Ethernet1][cdp]: leaf > interface Ethernet1 > cdp is negated
          leaf.cfg:6:3: no cdp
        device[leaf][interface Ethernet1][lldp]: leaf > interface Ethernet1 > lldp is inherited from an enclosing section, and turned off
          leaf.cfg:2:1: interface Ethernet1  (not set here)
          leaf.cfg:1:1: no lldp  (inherited from here)

      rules:4:10: this is false
        | assert device[spine][ntp] is on or device[spine][interface Ethernet7][mtu] is written
        |        ^^^^^^^^^^^^^^^^^^^^^^^^^^^^^^^^^^^^^^^^^^^^^^^^^^^^^^^^^^^^^^^^^^^^^^^^^^^^^^
        device[spine][ntp]: spine > ntp is missing
          spine.cfg:1:1: the top level  (not set here)
        device[spine][interface Ethernet7][mtu]: spine > interface Ethernet7 > mtu is inherited from the defaults
          spine.cfg:2:1: interface Ethernet7  (not set here)
          defaults:3:3: mtu 1500  (inherited from here)

      rules:5:43: a nearer line may replace the inherited one: if it does, compare the value of [duplex], and if it doesn't, write [duplex half $]
        | assert device[leaf][interface Ethernet1][duplex half] is on
        |                                         ^^^^^^^^^^^^^
        device[leaf][interface Ethernet1][duplex half]: leaf > interface Ethernet1 > duplex half is inherited from the defaults
          leaf.cfg:2:1: interface Ethernet1  (not set here)
          defaults:4:3: duplex half  (inherited from here)
          leaf.cfg:5:3: duplex full  (may replace it)

      rules:6:10: no configuration was given for this device
        | assert device[core][ntp] is missing
        |        ^^^^^^^^^^^^
        device[core]: core has no configuration

    1 rule on 2 devices: 1 failed
    """)
}

test "a failure across devices cites both, and where a value was inherited from" with scenarios {
  rules = """
    rule "cable"
      for port in device[leaf*][interface *]
        for link in port[description to <peer> <far>]
          assert port[mtu] == device[\{peer}][interface \{far}][mtu]
    """
  expect_report(rules, leaf_and_spine, standard, 1, """
    FAIL  cable (1 check, 1 failure)

      rules:4:14: this is false
        | assert port[mtu] == device[\{peer}][interface \{far}][mtu]
        |        ^^^^^^^^^^^^^^^^^^^^^^^^^^^^^^^^^^^^^^^^^^^^^^^^^
        port: leaf > interface Ethernet1 is written
          leaf.cfg:2:1: interface Ethernet1
        link: leaf > interface Ethernet1 > description to spine Ethernet7 is written
          leaf.cfg:3:3: description to spine Ethernet7
        port[mtu]: leaf > interface Ethernet1 > mtu is written
          leaf.cfg:4:3: mtu 9000
        device[\{peer}][interface \{far}][mtu]: spine > interface Ethernet7 > mtu is inherited from the defaults
          spine.cfg:2:1: interface Ethernet7  (not set here)
          defaults:3:3: mtu 1500  (inherited from here)

    1 rule on 2 devices: 1 failed
    """)
}

test "a wildcard that matches nothing is always in the report" with scenarios {
  rules = "rule \"ntp\"\n for server in optional device[*][ntp server *]\n  assert server != \"x\""
  expect_report(rules, leaf_and_spine, standard, 0, """
    SKIP  ntp (0 checks)
      rules:2:34: note: this wildcard matches nothing in leaf, and in 1 other place
    1 rule on 2 devices: 1 skipped
    """)

  required = "rule \"lldp\"\n for x in device[leaf][lldp *]\n  assert x is on"
  expect_report(required, leaf_and_spine, standard, 1, """
    FAIL  lldp (0 checks, 1 failure)

      rules:2:23: this wildcard matches nothing (write "optional" if that's allowed)
        | for x in device[leaf][lldp *]
        |                      ^^^^^^^^
        device[leaf][lldp *]: leaf > lldp * is negated
          leaf.cfg:1:1: no lldp

    1 rule on 2 devices: 1 failed
    """)
}

test "a failure cites where an optional wildcard matched nothing" with scenarios {
  rules = "rule \"lldp\"\n assert count(x in optional device[*][lldp *]) > 0"
  expect_report(rules, leaf_and_spine, standard, 1, """
    FAIL  lldp (1 check, 1 failure)
      rules:2:38: note: this wildcard matches nothing in leaf, and in 1 other place

      rules:2:9: this is false
        | assert count(x in optional device[*][lldp *]) > 0
        |        ^^^^^^^^^^^^^^^^^^^^^^^^^^^^^^^^^^^^^^^^^^
        device[*][lldp *]: leaf > lldp * is negated
          leaf.cfg:1:1: no lldp
        device[*][lldp *]: spine > lldp * is missing
          spine.cfg:1:1: the top level  (not set here)
        count(x in optional device[*][lldp *]): 0

    1 rule on 2 devices: 1 failed
    """)
}

test "a path that's written twice is cited once" with scenarios {
  with_rules(
    "rule \"r\"\n assert device[leaf][lldp] is on or device[leaf][lldp] is missing",
    () => {
      expect run_command("rules leaf.cfg").stdout.count("leaf.cfg:1:1: no lldp") == 1
    },
  )
}

test "a port's own heading in the defaults beats a later one that adds a star" with scenarios {
  rules = """
    rule "packet size"
      for port in device[*][interface *]
        assert port[mtu] == 1500
    """
  text = "interface Ethernet1\ninterface Ethernet10\n"
  default_text = "interface Ethernet1\n  mtu 9000\ninterface Ethernet1*\n  mtu 1500\n"
  expect_report(rules, [("leaf1.cfg", text)], default_text, 1, """
    FAIL  packet size (2 checks, 1 failure)

      rules:3:12: this is false
        | assert port[mtu] == 1500
        |        ^^^^^^^^^^^^^^^^^
        port: leaf1 > interface Ethernet1 is written
          leaf1.cfg:1:1: interface Ethernet1
        port[mtu]: leaf1 > interface Ethernet1 > mtu is inherited from the defaults
          leaf1.cfg:1:1: interface Ethernet1  (not set here)
          defaults:2:3: mtu 9000  (inherited from here)

    1 rule on 1 device: 1 failed
    """)
}

test "a switch's own community doesn't hide a default one from a wildcard" with scenarios {
  rules = """
    rule "well-known names"
      for community in device[*][snmp-server community *]
        assert not community in ("public", "private")
    """
  text = "snmp-server community s3cret ro\nno snmp-server community private\n"
  default_text = "snmp-server community public ro\nsnmp-server community private rw\n"
  expect_report(rules, [("leaf1.cfg", text)], default_text, 1, """
    FAIL  well-known names (2 checks, 1 failure)

      rules:3:12: this is false
        | assert not community in ("public", "private")
        |        ^^^^^^^^^^^^^^^^^^^^^^^^^^^^^^^^^^^^^^
        community: leaf1 > snmp-server community public is inherited from the defaults
          leaf1.cfg:1:1: the top level  (not set here)
          defaults:1:1: snmp-server community public ro  (inherited from here)

    1 rule on 1 device: 1 failed
    """)
}

test "a wildcard adds each default once, as on or as off, and no enclosing section's list"
    with scenarios {
  rules = """
    rule "turned off"
      assert count(each in device[leaf1][snmp-server community *]) == 1
      assert count(each in device[leaf1][no snmp-server community *]) == 2
    rule "each name once"
      assert count(each in device[leaf2][snmp-server community *]) == 2
    rule "enclosing lists"
      assert count(each in device[leaf2][interface Vlan10][ip helper-address *]) == 1
    """
  leaf1 = "no snmp-server\nsnmp-server community s3cret ro\n"
  leaf2 = """
    snmp-server community public rw
    ip helper-address 192.0.2.1
    interface Vlan10
      ip helper-address 192.0.2.2
    """
  default_text = "snmp-server community public ro\nsnmp-server community private rw\n"
  expect_report(rules, [("leaf1.cfg", leaf1), ("leaf2.cfg", leaf2)], default_text, 0, """
    PASS  turned off (2 checks)
    PASS  each name once (1 check)
    PASS  enclosing lists (1 check)
    3 rules on 2 devices: 3 passed
    """)
}

test "two values in one section are both on, and comparing them shows both" with scenarios {
  rules = """
    rule "mode"
      assert device[leaf][switchport mode access] is on and device[leaf][switchport mode trunk] is on
      assert device[leaf][switchport mode] == "trunk"
    """
  with_rules(rules, () => {
    write_file("leaf.cfg", "switchport mode access\nswitchport mode trunk\n")
    output = run_command("rules leaf.cfg").stdout
    expect output.starts_with("FAIL  mode (2 checks, 1 failure)\n\n  rules:3:10: ")
    expect output.contains("leaf.cfg:1:1: switchport mode access")
    expect output.contains("leaf.cfg:2:1: switchport mode trunk")
  })
}

test "a section that's named in full can't be compared, even under not" with scenarios {
  rules = """
    rule "same list"
      assert device[leaf1][ip access-list X] == device[leaf2][ip access-list X]
    rule "no permit"
      assert not device[leaf1][ip access-list X] matches "*permit*"
    """
  leaf1 = "ip access-list X\n  permit ip any any\n"
  leaf2 = "ip access-list X\n  deny ip any any\n"
  expect_report(rules, [("leaf1.cfg", leaf1), ("leaf2.cfg", leaf2)], "", 1, """
    FAIL  same list (1 check, 1 failure)

      rules:2:10: this is a section, so compare the lines under it
        | assert device[leaf1][ip access-list X] == device[leaf2][ip access-list X]
        |        ^^^^^^^^^^^^^^^^^^^^^^^^^^^^^^^^^^^^^^^^^^^^^^^^^^^^^^^^^^^^^^^^^^
        device[leaf1][ip access-list X]: leaf1 > ip access-list X is written
          leaf1.cfg:1:1: ip access-list X
        device[leaf2][ip access-list X]: leaf2 > ip access-list X is written
          leaf2.cfg:1:1: ip access-list X

    FAIL  no permit (1 check, 1 failure)

      rules:4:14: this is a section, so compare the lines under it
        | assert not device[leaf1][ip access-list X] matches "*permit*"
        |            ^^^^^^^^^^^^^^^^^^^^^^^^^^^^^^^^^^^^^^^^^^^^^^^^^^
        device[leaf1][ip access-list X]: leaf1 > ip access-list X is written
          leaf1.cfg:1:1: ip access-list X

    2 rules on 2 devices: 2 failed
    """)
}

test "a heading's value, a plain line and a wildcard's member can be compared" with scenarios {
  rules = """
    rule "as before"
      assert device[leaf1][router bgp] == 65000
      assert device[leaf1][lldp run] == device[leaf2][lldp run]
      assert device[leaf1][ip access-list X] is written
      assert vlans(device[leaf1][vlan * $]) == "10-12"
      for acl in device[leaf1][ip access-list *]
        assert acl == "X"
        assert acl[permit] == device[leaf2][ip access-list \{acl}][permit]
    """
  text = """
    lldp run
    vlan 10-12
    no vlan dot1q tag native
    no vlan 10 name
    ip access-list X
      permit ip any any
    router bgp 65000
      router-id 192.0.2.9
    """
  expected = "PASS  as before (6 checks)\n1 rule on 2 devices: 1 passed"
  expect_report(rules, [("leaf1.cfg", text), ("leaf2.cfg", text)], "", 0, expected)
}

test "a cable's failure cites each end's inherited value, or the device that isn't there"
    with scenarios {
  rules = """
    rule "cables"
      for near in device[leaf*][interface *]
        for link in near[description to <peer>:<port>]
          let far = device[\{peer}][interface \{port}]
          assert near[mtu] == far[mtu], "the two ends differ"
    """
  leaf1 = """
    interface Ethernet1
      description to spine1:Ethernet7
    interface Ethernet2
      description to spine2:Ethernet7
    """
  spine1 = """
    mtu 9000
    interface Ethernet7
      description to leaf1:Ethernet1
    """
  default_text = "interface Ethernet*\n  mtu 1500\n"
  expect_report(rules, [("leaf1.cfg", leaf1), ("spine1.cfg", spine1)], default_text, 1, """
    FAIL  cables (1 check, 2 failures)

      rules:5:14: the two ends differ
        | assert near[mtu] == far[mtu], "the two ends differ"
        |        ^^^^^^^^^^^^^^^^^^^^^
        near: leaf1 > interface Ethernet1 is written
          leaf1.cfg:1:1: interface Ethernet1
        link: leaf1 > interface Ethernet1 > description to spine1:Ethernet7 is written
          leaf1.cfg:2:3: description to spine1:Ethernet7
        near[mtu]: leaf1 > interface Ethernet1 > mtu is inherited from the defaults
          leaf1.cfg:1:1: interface Ethernet1  (not set here)
          defaults:2:3: mtu 1500  (inherited from here)
        device[\{peer}][interface \{port}]: spine1 > interface Ethernet7 is written
          spine1.cfg:2:1: interface Ethernet7
        far[mtu]: spine1 > interface Ethernet7 > mtu is inherited from an enclosing section
          spine1.cfg:2:1: interface Ethernet7  (not set here)
          spine1.cfg:1:1: mtu 9000  (inherited from here)

      rules:4:17: no configuration was given for this device
        | let far = device[\{peer}][interface \{port}]
        |           ^^^^^^^^^^^^^^
        near: leaf1 > interface Ethernet2 is written
          leaf1.cfg:3:1: interface Ethernet2
        link: leaf1 > interface Ethernet2 > description to spine2:Ethernet7 is written
          leaf1.cfg:4:3: description to spine2:Ethernet7
        device[\{peer}]: spine2 has no configuration

    1 rule on 2 devices: 1 failed
    """)
}

test "an else cites its condition, and so does a rule that reaches no assertion" with scenarios {
  rules = """
    rule "else"
      if device[s][lldp] is on
        assert 1 == 2
      else
        assert device[s][cdp] is on
    rule "never"
      if device[s][lldp] is on
        assert 1 == 1
    """
  text = "hostname s\nno lldp\n"
  expect_report(rules, [("s.cfg", text)], none, 1, """
    FAIL  else (1 check, 1 failure)

      rules:5:12: this is false
        | assert device[s][cdp] is on
        |        ^^^^^^^^^^^^^^^^^^^^
        device[s][lldp]: s > lldp is negated
          s.cfg:2:1: no lldp
        device[s][cdp]: s > cdp is missing
          s.cfg:1:1: the top level  (not set here)

    FAIL  never (0 checks, 1 failure)

      rules:6:1: no assertion was reached, so this rule checked nothing
        | rule "never"
        | ^^^^^^^^^^^^
        device[s][lldp]: s > lldp is negated
          s.cfg:2:1: no lldp

    2 rules on 1 device: 2 failed
    """)
}

test "selecting nothing gives a note, advises optional, or in vlans() does neither" with scenarios {
  rules = """
    rule "written"
      for x in optional device[core*]
        assert x is on
    rule "left out"
      for x in device[*] where x[lldp] is on
        assert x is on
    rule "refused"
      assert vlans(device[core*][vlan * $]) contains 1
    """
  text = "no lldp\n"
  expect_report(rules, [("s.cfg", text)], none, 1, """
    SKIP  written (0 checks)
      rules:2:27: note: this wildcard matches no device
    FAIL  left out (0 checks, 1 failure)

      rules:5:22: this filter leaves nothing (write "optional" if that's allowed)
        | for x in device[*] where x[lldp] is on
        |                    ^^^^^^^^^^^^^^^^^^^
        x: s, in s.cfg
        x[lldp]: s > lldp is negated
          s.cfg:1:1: no lldp

    FAIL  refused (1 check, 1 failure)

      rules:8:22: this wildcard matches no device
        | assert vlans(device[core*][vlan * $]) contains 1
        |                    ^^^^^^^

    3 rules on 1 device: 1 skipped, 2 failed
    """)
}

test "two sections' lines are compared with a lone star, which selects defaults too"
    with scenarios {
  rules = """
    rule "lines of a list"
      let mine = device[a][ip access-list X]
      let theirs = device[b][ip access-list X]
      assert count(line in mine[*]) == 3
      for line in mine[*] where line is written
        assert mine[\{line}] == theirs[\{line}]
    """
  a = """
    ip access-list X
      10 permit tcp any any
      20 deny ip any any
    """
  b = """
    ip access-list X
      10 permit tcp any any
      20 deny ip any any
    """
  default_text = "vlan 1\n"
  expect_report(rules, [("a.cfg", a), ("b.cfg", b)], default_text, 0, """
    PASS  lines of a list (3 checks)
    1 rule on 2 devices: 1 passed
    """)
}

// There are enough ports for the trail to pack each member's clues.
test "a false all cites what a long count read once, and in order" with scenarios {
  rules = """
    rule "unique"
      assert all(a in device[s][port *][ip *]: count(b in device[s][port *][ip *] where b == a) == 1)
    """
  var text = "", others = ""
  for port in 1..=40 {
    text += "port {port}\n  ip 10.0.0.{if port == 30 { 7 } else { port }}\n"
    if port is 7 | 30 { continue }
    others += "\n    b: s > port {port} > ip 10.0.0.{port} is written"
    others += "\n      s.cfg:{2 * port}:3: ip 10.0.0.{port}"
  }

  expect_report(rules, [("s.cfg", text)], none, 1, """
    FAIL  unique (1 check, 1 failure)

      rules:2:10: this is false
        | assert all(a in device[s][port *][ip *]: count(b in device[s][port *][ip *] where b == a) == 1)
        |        ^^^^^^^^^^^^^^^^^^^^^^^^^^^^^^^^^^^^^^^^^^^^^^^^^^^^^^^^^^^^^^^^^^^^^^^^^^^^^^^^^^^^^^^^
        a: s > port 7 > ip 10.0.0.7 is written
          s.cfg:14:3: ip 10.0.0.7
        b: s > port 7 > ip 10.0.0.7 is written
          s.cfg:14:3: ip 10.0.0.7
        b: s > port 30 > ip 10.0.0.7 is written
          s.cfg:60:3: ip 10.0.0.7{others}
        count(b in device[s][port *][ip *] where b == a): 2
        a: s > port 30 > ip 10.0.0.7 is written
          s.cfg:60:3: ip 10.0.0.7

    1 rule on 1 device: 1 failed
    """)
}
