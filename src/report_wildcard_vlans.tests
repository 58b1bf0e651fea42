// Whole reports on the set of VLANs that a wildcard gathers.
import server/scenarios
import ./main { expect_report }

test "a switch's vlan lines, and the defaults', make one set" with scenarios {
  rules = """
    rule "defined"
      for switch in device[*]
        let defined = vlans(switch[vlan * $])
        for port in switch[interface *]
          assert defined contains port[switchport trunk allowed vlan]
    rule "sets"
      assert vlans(device[leaf1][vlan * $]) == "1,10,20,30-32"
      assert vlans(device[leaf1][vlan * $]) == vlans(device[leaf2][vlan * $]) - 40
      assert vlans(device[*][vlan * $]) == "1,10,20,30-32,40"
      assert count(id in vlans(device[leaf2][vlan * $])) == 7
    """
  leaf1 = """
    vlan 10
      name users
    vlan 20,30-32
    vlan internal order ascending
    interface Ethernet1
      switchport trunk allowed vlan 1,10
      switchport trunk allowed vlan add 31
    """
  leaf2 = """
    vlan 30-31
    vlan 31-32,10
    vlan 20
    vlan 40
      name printers
    interface Ethernet1
      switchport trunk allowed vlan 30-32,40
    """
  expect_report(rules, [("leaf1.cfg", leaf1), ("leaf2.cfg", leaf2)], "vlan 1\n", 0, """
    PASS  defined (2 checks)
    PASS  sets (4 checks)
    2 rules on 2 devices: 2 passed
    """)
}

test "a failure cites each of a wildcard's lists, and then their set" with scenarios {
  rules = """
    rule "defined"
      for switch in device[*]
        let defined = vlans(switch[vlan * $])
        for port in switch[interface *]
          assert defined contains vlans(port[switchport trunk allowed vlan])
    """
  leaf1 = """
    vlan 10
      name users
    vlan 30-32,20
    vlan internal order ascending
    interface Ethernet1
      switchport trunk allowed vlan 1,10,20,31
    interface Ethernet2
      switchport trunk allowed vlan 10,30-33
      switchport trunk allowed vlan add 40
    """
  expect_report(rules, [("leaf1.cfg", leaf1)], "vlan 1\n", 1, """
    FAIL  defined (2 checks, 1 failure)

      rules:5:14: this is false
        | assert defined contains vlans(port[switchport trunk allowed vlan])
        |        ^^^^^^^^^^^^^^^^^^^^^^^^^^^^^^^^^^^^^^^^^^^^^^^^^^^^^^^^^^^
        switch: leaf1, in leaf1.cfg
        port: leaf1 > interface Ethernet2 is written
          leaf1.cfg:7:1: interface Ethernet2
        switch[vlan * $]: leaf1 > vlan 10 is written
          leaf1.cfg:1:1: vlan 10
        switch[vlan * $]: leaf1 > vlan 30-32,20 is written
          leaf1.cfg:3:1: vlan 30-32,20
        switch[vlan * $]: leaf1 > vlan 1 is inherited from the defaults
          leaf1.cfg:1:1: the top level  (not set here)
          defaults:1:1: vlan 1  (inherited from here)
        vlans(switch[vlan * $]): 1,10,20,30-32
        port[switchport trunk allowed vlan]: leaf1 > interface Ethernet2 > switchport trunk allowed vlan is written
          leaf1.cfg:8:3: switchport trunk allowed vlan 10,30-33
          leaf1.cfg:9:3: switchport trunk allowed vlan add 40
        vlans(port[switchport trunk allowed vlan]): 10,30-33,40
        defined contains vlans(port[switchport trunk allowed vlan]): only on the right: 33,40

    1 rule on 1 device: 1 failed
    """)
}

test "two switches' VLANs are compared without a loop" with scenarios {
  rules = """
    rule "the pair agrees"
      assert vlans(device[leaf1][vlan * $]) == vlans(device[leaf2][vlan * $])
    """
  leaf1 = "vlan 10-12\nvlan 20\n"
  leaf2 = "vlan 11\nvlan 10\n  name users\nvlan 20-21\n"
  expect_report(rules, [("leaf1.cfg", leaf1), ("leaf2.cfg", leaf2)], "", 1, """
    FAIL  the pair agrees (1 check, 1 failure)

      rules:2:10: this is false
        | assert vlans(device[leaf1][vlan * $]) == vlans(device[leaf2][vlan * $])
        |        ^^^^^^^^^^^^^^^^^^^^^^^^^^^^^^^^^^^^^^^^^^^^^^^^^^^^^^^^^^^^^^^^
        device[leaf1][vlan * $]: leaf1 > vlan 10-12 is written
          leaf1.cfg:1:1: vlan 10-12
        device[leaf1][vlan * $]: leaf1 > vlan 20 is written
          leaf1.cfg:2:1: vlan 20
        vlans(device[leaf1][vlan * $]): 10-12,20
        device[leaf2][vlan * $]: leaf2 > vlan 11 is written
          leaf2.cfg:1:1: vlan 11
        device[leaf2][vlan * $]: leaf2 > vlan 10 is written
          leaf2.cfg:2:1: vlan 10
        device[leaf2][vlan * $]: leaf2 > vlan 20-21 is written
          leaf2.cfg:4:1: vlan 20-21
        vlans(device[leaf2][vlan * $]): 10-11,20-21
        vlans(device[leaf1][vlan * $]) == vlans(device[leaf2][vlan * $]): only on the left: 12; only on the right: 21

    1 rule on 2 devices: 1 failed
    """)
}

test "one set can have the whole network's VLANs" with scenarios {
  rules = """
    rule "no 666"
      assert not vlans(device[*][vlan * $]) contains 666
    """
  leaf1 = "vlan 10\n"
  leaf2 = "hostname leaf2\nvlan 600-700\n"
  expect_report(rules, [("leaf1.cfg", leaf1), ("leaf2.cfg", leaf2)], "", 1, """
    FAIL  no 666 (1 check, 1 failure)

      rules:2:10: this is false
        | assert not vlans(device[*][vlan * $]) contains 666
        |        ^^^^^^^^^^^^^^^^^^^^^^^^^^^^^^^^^^^^^^^^^^^
        device[*][vlan * $]: leaf1 > vlan 10 is written
          leaf1.cfg:1:1: vlan 10
        device[*][vlan * $]: leaf2 > vlan 600-700 is written
          leaf2.cfg:2:1: vlan 600-700
        vlans(device[*][vlan * $]): 10,600-700

    1 rule on 2 devices: 1 failed
    """)
}

test "of a wildcard's members, only the first that isn't a list is cited" with scenarios {
  rules = """
    rule "no 666"
      assert not vlans(device[leaf1][vlan *]) contains 666
    """
  leaf1 = "vlan 10\nvlan internal order ascending\nvlan 4095\n"
  expect_report(rules, [("leaf1.cfg", leaf1)], "", 1, """
    FAIL  no 666 (1 check, 1 failure)

      rules:2:14: this isn't a list of VLANs from 1 to 4094
        | assert not vlans(device[leaf1][vlan *]) contains 666
        |            ^^^^^^^^^^^^^^^^^^^^^^^^^^^^
        device[leaf1][vlan *]: leaf1 > vlan internal is written
          leaf1.cfg:2:1: vlan internal order ascending

    1 rule on 1 device: 1 failed
    """)
}

test "a wildcard in vlans() that matches nothing doesn't advise optional" with scenarios {
  rules = """
    rule "defined"
      for s in device[*]
        assert not vlans(s[vlan * $]) contains 666
    """
  expect_report(rules, [("leaf1.cfg", "hostname a\n")], "", 1, """
    FAIL  defined (1 check, 1 failure)

      rules:3:23: this wildcard matches nothing
        | assert not vlans(s[vlan * $]) contains 666
        |                   ^^^^^^^^^^
        s: leaf1, in leaf1.cfg
        s[vlan * $]: leaf1 > vlan * is missing
          leaf1.cfg:1:1: the top level  (not set here)

    1 rule on 1 device: 1 failed
    """)
}

test "a loop goes over a switch's VLANs" with scenarios {
  rules = """
    rule "each is routed"
      for switch in device[*]
        for id in vlans(switch[vlan * $]) - 1
          assert switch[interface Vlan\{id}] is written
    """
  leaf1 = "vlan 30-31\nvlan 1,10\ninterface Vlan10\ninterface Vlan30\n"
  expect_report(rules, [("leaf1.cfg", leaf1)], "", 1, """
    FAIL  each is routed (3 checks, 1 failure)

      rules:4:14: this is false
        | assert switch[interface Vlan\{id}] is written
        |        ^^^^^^^^^^^^^^^^^^^^^^^^^^^^^^^^^^^^^
        switch: leaf1, in leaf1.cfg
        id: 31
        switch[vlan * $]: leaf1 > vlan 30-31 is written
          leaf1.cfg:1:1: vlan 30-31
        switch[vlan * $]: leaf1 > vlan 1,10 is written
          leaf1.cfg:2:1: vlan 1,10
        vlans(switch[vlan * $]): 1,10,30-31
        vlans(switch[vlan * $]) - 1: 10,30-31
        switch[interface Vlan\{id}]: leaf1 > interface Vlan31 is missing
          leaf1.cfg:1:1: the top level  (not set here)

    1 rule on 1 device: 1 failed
    """)
}

test "a no line takes its VLANs out of a longer list, written or inherited" with scenarios {
  rules = "rule \"r\"\n  assert vlans(device[leaf1][vlan * $]) contains \"2,11\""
  leaf1 = "no vlan 12\nvlan 10-12\nno vlan 11\nno vlan 2\nno vlan 99\n"
  expect_report(rules, [("leaf1.cfg", leaf1)], "vlan 1-3\n", 1, """
    FAIL  r (1 check, 1 failure)

      rules:2:10: this is false
        | assert vlans(device[leaf1][vlan * $]) contains "2,11"
        |        ^^^^^^^^^^^^^^^^^^^^^^^^^^^^^^^^^^^^^^^^^^^^^^
        device[leaf1][vlan * $]: leaf1 > vlan 10-12 is written
          leaf1.cfg:2:1: vlan 10-12
        device[leaf1][vlan * $]: leaf1 > vlan 1-3 is inherited from the defaults
          leaf1.cfg:1:1: the top level  (not set here)
          defaults:1:1: vlan 1-3  (inherited from here)
        device[leaf1][vlan * $]: leaf1 > vlan 11 is negated
          leaf1.cfg:3:1: no vlan 11
        device[leaf1][vlan * $]: leaf1 > vlan 2 is negated
          leaf1.cfg:4:1: no vlan 2
        vlans(device[leaf1][vlan * $]): 1,3,10,12
        vlans(device[leaf1][vlan * $]) contains "2,11": only on the right: 2,11

    1 rule on 1 device: 1 failed
    """)
}

test "a no line is cited if it removed a whole line, written or inherited" with scenarios {
  rules = """
    rule "defined"
      for s in device[*]
        assert vlans(s[vlan * $]) contains "1,11"
    """
  leaf1 = "vlan 10\nvlan 11\nno vlan 99\nno vlan 11\nno vlan 1\n"
  expect_report(rules, [("leaf1.cfg", leaf1)], "vlan 1\n", 1, """
    FAIL  defined (1 check, 1 failure)

      rules:3:12: this is false
        | assert vlans(s[vlan * $]) contains "1,11"
        |        ^^^^^^^^^^^^^^^^^^^^^^^^^^^^^^^^^^
        s: leaf1, in leaf1.cfg
        s[vlan * $]: leaf1 > vlan 10 is written
          leaf1.cfg:1:1: vlan 10
        s[vlan * $]: leaf1 > vlan 11 is negated
          leaf1.cfg:4:1: no vlan 11
        s[vlan * $]: leaf1 > vlan 1 is negated
          leaf1.cfg:5:1: no vlan 1
        vlans(s[vlan * $]): 10
        vlans(s[vlan * $]) contains "1,11": only on the right: 1,11

    1 rule on 1 device: 1 failed
    """)
}

test "a mistyped no line leaves a wildcard's set with no answer" with scenarios {
  rules = """
    rule "defined"
      for s in device[*]
        assert vlans(s[vlan * $]) contains 1
    """
  configs: List<(Text, Text)> = [
    ("leaf1.cfg", "no vlan 1-4095\nvlan 10\n"),
    ("leaf2.cfg", "vlan 50-52\nno vlan 50, 51\nno vlan 0\n"),
    ("leaf3.cfg", "vlan 100-102\nno vlan 100-4095\n"),
  ]
  expect_report(rules, configs, "vlan 1\n", 1, """
    FAIL  defined (3 checks, 3 failures)

      rules:3:12: this isn't a list of VLANs from 1 to 4094
        | assert vlans(s[vlan * $]) contains 1
        |        ^^^^^^^^^^^^^^^^^^
        s: leaf1, in leaf1.cfg
        s[vlan * $]: leaf1 > vlan 1-4095 is negated
          leaf1.cfg:1:1: no vlan 1-4095

      rules:3:12: this isn't a list of VLANs from 1 to 4094
        | assert vlans(s[vlan * $]) contains 1
        |        ^^^^^^^^^^^^^^^^^^
        s: leaf2, in leaf2.cfg
        s[vlan * $]: leaf2 > vlan 50, is negated
          leaf2.cfg:2:1: no vlan 50, 51

      rules:3:12: this isn't a list of VLANs from 1 to 4094
        | assert vlans(s[vlan * $]) contains 1
        |        ^^^^^^^^^^^^^^^^^^
        s: leaf3, in leaf3.cfg
        s[vlan * $]: leaf3 > vlan 100-4095 is negated
          leaf3.cfg:2:1: no vlan 100-4095

    1 rule on 3 devices: 1 failed
    """)
}

test "a line that undoes part of a no line is cited, and so is a longer no line" with scenarios {
  rules = """
    rule "sets"
      assert vlans(device[a][no vlan * $]) contains 11
      assert vlans(device[b][vlan *]) contains 10
    """
  a = "no vlan 10-12\nvlan 11\n"
  b = """
    vlan 5
    vlan 10 name users
    no vlan 10 name
    """
  expect_report(rules, [("a.cfg", a), ("b.cfg", b)], none, 1, """
    FAIL  sets (2 checks, 2 failures)

      rules:2:10: this is false
        | assert vlans(device[a][no vlan * $]) contains 11
        |        ^^^^^^^^^^^^^^^^^^^^^^^^^^^^^^^^^^^^^^^^^
        device[a][no vlan * $]: a > vlan 10-12 is negated
          a.cfg:1:1: no vlan 10-12
        device[a][no vlan * $]: a > vlan 11 is written
          a.cfg:2:1: vlan 11
        vlans(device[a][no vlan * $]): 10,12
        vlans(device[a][no vlan * $]) contains 11: only on the right: 11

      rules:3:10: this is false
        | assert vlans(device[b][vlan *]) contains 10
        |        ^^^^^^^^^^^^^^^^^^^^^^^^^^^^^^^^^^^^
        device[b][vlan *]: b > vlan 5 is written
          b.cfg:1:1: vlan 5
        device[b][vlan *]: b > vlan 10 is negated
          b.cfg:3:1: no vlan 10 name
        vlans(device[b][vlan *]): 5
        vlans(device[b][vlan *]) contains 10: only on the right: 10

    1 rule on 2 devices: 1 failed
    """)
}
