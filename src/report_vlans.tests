// Whole reports on the set of VLANs that one setting's lines build.
import server/scenarios
import ./main { expect_report }

test "a false == of sets shows their lines, and what's only on each side" with scenarios {
  rules = """
    rule "ends agree"
      let near = device[leaf1][interface Ethernet1][switchport trunk allowed vlan]
      let far = device[spine1][interface Ethernet1][switchport trunk allowed vlan]
      assert vlans(near) == vlans(far)
    """
  leaf1 = """
    interface Ethernet1
      switchport trunk allowed vlan 20,10,11
      switchport trunk allowed vlan add 30-33,40
      switchport trunk allowed vlan remove 31
    """
  spine1 = """
    interface Ethernet1
      switchport trunk allowed vlan 10-11,20,30-33
    """
  expect_report(rules, [("leaf1.cfg", leaf1), ("spine1.cfg", spine1)], "", 1, """
    FAIL  ends agree (1 check, 1 failure)

      rules:4:10: this is false
        | assert vlans(near) == vlans(far)
        |        ^^^^^^^^^^^^^^^^^^^^^^^^^
        device[leaf1][interface Ethernet1][switchport trunk allowed vlan]: leaf1 > interface Ethernet1 > switchport trunk allowed vlan is written
          leaf1.cfg:2:3: switchport trunk allowed vlan 20,10,11
          leaf1.cfg:3:3: switchport trunk allowed vlan add 30-33,40
          leaf1.cfg:4:3: switchport trunk allowed vlan remove 31
        vlans(near): 10-11,20,30,32-33,40
        device[spine1][interface Ethernet1][switchport trunk allowed vlan]: spine1 > interface Ethernet1 > switchport trunk allowed vlan is written
          spine1.cfg:2:3: switchport trunk allowed vlan 10-11,20,30-33
        vlans(far): 10-11,20,30-33
        vlans(near) == vlans(far): only on the left: 40; only on the right: 31

    1 rule on 2 devices: 1 failed
    """)
}

test "a forbidden VLAN is found in all, and after a repeated add" with scenarios {
  rules = """
    rule "no 666"
      for port in device[leaf1][interface *]
        assert not vlans(port[switchport trunk allowed vlan]) contains 666
    """
  leaf1 = """
    interface Ethernet1
      mtu 9000
    interface Ethernet2
      switchport trunk allowed vlan except 666
    interface Ethernet3
      switchport trunk allowed vlan remove 666
    interface Ethernet4
      switchport trunk allowed vlan remove 1
    interface Ethernet5
      switchport trunk allowed vlan 10
      switchport trunk allowed vlan add 666
      switchport trunk allowed vlan remove 666
      switchport trunk allowed vlan add 666
    """
  default_text = """
    interface Ethernet*
      switchport trunk allowed vlan all
    """
  expect_report(rules, [("leaf1.cfg", leaf1)], default_text, 1, """
    FAIL  no 666 (5 checks, 3 failures)

      rules:3:12: this is false
        | assert not vlans(port[switchport trunk allowed vlan]) contains 666
        |        ^^^^^^^^^^^^^^^^^^^^^^^^^^^^^^^^^^^^^^^^^^^^^^^^^^^^^^^^^^^
        port: leaf1 > interface Ethernet1 is written
          leaf1.cfg:1:1: interface Ethernet1
        port[switchport trunk allowed vlan]: leaf1 > interface Ethernet1 > switchport trunk allowed vlan is inherited from the defaults
          leaf1.cfg:1:1: interface Ethernet1  (not set here)
          defaults:2:3: switchport trunk allowed vlan all  (inherited from here)
        vlans(port[switchport trunk allowed vlan]): 1-4094

      rules:3:12: this is false
        | assert not vlans(port[switchport trunk allowed vlan]) contains 666
        |        ^^^^^^^^^^^^^^^^^^^^^^^^^^^^^^^^^^^^^^^^^^^^^^^^^^^^^^^^^^^
        port: leaf1 > interface Ethernet4 is written
          leaf1.cfg:7:1: interface Ethernet4
        port[switchport trunk allowed vlan]: leaf1 > interface Ethernet4 > switchport trunk allowed vlan is written
          defaults:2:3: switchport trunk allowed vlan all  (inherited from here)
          leaf1.cfg:8:3: switchport trunk allowed vlan remove 1
        vlans(port[switchport trunk allowed vlan]): 2-4094

      rules:3:12: this is false
        | assert not vlans(port[switchport trunk allowed vlan]) contains 666
        |        ^^^^^^^^^^^^^^^^^^^^^^^^^^^^^^^^^^^^^^^^^^^^^^^^^^^^^^^^^^^
        port: leaf1 > interface Ethernet5 is written
          leaf1.cfg:9:1: interface Ethernet5
        port[switchport trunk allowed vlan]: leaf1 > interface Ethernet5 > switchport trunk allowed vlan is written
          leaf1.cfg:10:3: switchport trunk allowed vlan 10
          leaf1.cfg:11:3: switchport trunk allowed vlan add 666
          leaf1.cfg:12:3: switchport trunk allowed vlan remove 666
          leaf1.cfg:13:3: switchport trunk allowed vlan add 666
        vlans(port[switchport trunk allowed vlan]): 10,666

    1 rule on 1 device: 1 failed
    """)
}

test "changes take effect from the farthest section inward" with scenarios {
  rules = """
    rule "carries ours"
      for port in device[leaf1][interface *]
        assert vlans(port[switchport trunk allowed vlan]) contains "10,20,30"
    """
  leaf1 = """
    switchport trunk allowed vlan remove 20
    interface Ethernet1
      switchport trunk allowed vlan add 30
    interface Ethernet2
      switchport trunk allowed vlan add 20,30
    """
  default_text = """
    switchport trunk allowed vlan all
    interface Ethernet*
      switchport trunk allowed vlan 1,10,20
    """
  expect_report(rules, [("leaf1.cfg", leaf1)], default_text, 1, """
    FAIL  carries ours (2 checks, 1 failure)

      rules:3:12: this is false
        | assert vlans(port[switchport trunk allowed vlan]) contains "10,20,30"
        |        ^^^^^^^^^^^^^^^^^^^^^^^^^^^^^^^^^^^^^^^^^^^^^^^^^^^^^^^^^^^^^^
        port: leaf1 > interface Ethernet1 is written
          leaf1.cfg:2:1: interface Ethernet1
        port[switchport trunk allowed vlan]: leaf1 > interface Ethernet1 > switchport trunk allowed vlan is written
          defaults:3:3: switchport trunk allowed vlan 1,10,20  (inherited from here)
          leaf1.cfg:1:1: switchport trunk allowed vlan remove 20  (inherited from here)
          leaf1.cfg:3:3: switchport trunk allowed vlan add 30
        vlans(port[switchport trunk allowed vlan]): 1,10,30
        vlans(port[switchport trunk allowed vlan]) contains "10,20,30": only on the right: 20

    1 rule on 1 device: 1 failed
    """)
}

test "a no line ends the reading of a set, and a longer one leaves no answer" with scenarios {
  rules = """
    rule "has 10"
      for port in device[leaf1][interface *]
        assert vlans(port[switchport trunk allowed vlan]) contains 10
    """
  leaf1 = """
    interface Ethernet1
      switchport trunk allowed vlan 20
      no switchport trunk allowed vlan
      switchport trunk allowed vlan 10
    interface Ethernet2
      switchport trunk allowed vlan 20
      no switchport trunk allowed vlan
      switchport trunk allowed vlan add 10
    interface Ethernet3
      no switchport
    interface Ethernet4
      switchport trunk allowed vlan 10,20
      no switchport trunk allowed vlan 10
    """
  default_text = """
    interface Ethernet*
      switchport trunk allowed vlan all
    """
  expect_report(rules, [("leaf1.cfg", leaf1)], default_text, 1, """
    FAIL  has 10 (4 checks, 3 failures)

      rules:3:12: these lines change a list of VLANs, but there's none to start from
        | assert vlans(port[switchport trunk allowed vlan]) contains 10
        |        ^^^^^^^^^^^^^^^^^^^^^^^^^^^^^^^^^^^^^^^^^^
        port: leaf1 > interface Ethernet2 is written
          leaf1.cfg:5:1: interface Ethernet2
        port[switchport trunk allowed vlan]: leaf1 > interface Ethernet2 > switchport trunk allowed vlan is written
          leaf1.cfg:7:3: no switchport trunk allowed vlan
          leaf1.cfg:8:3: switchport trunk allowed vlan add 10

      rules:3:12: a setting that's turned off has no value (test it with "is on" first)
        | assert vlans(port[switchport trunk allowed vlan]) contains 10
        |        ^^^^^^^^^^^^^^^^^^^^^^^^^^^^^^^^^^^^^^^^^^
        port: leaf1 > interface Ethernet3 is written
          leaf1.cfg:9:1: interface Ethernet3
        port[switchport trunk allowed vlan]: leaf1 > interface Ethernet3 > switchport trunk allowed vlan is negated
          leaf1.cfg:10:3: no switchport

      rules:3:12: this isn't a list of VLANs from 1 to 4094
        | assert vlans(port[switchport trunk allowed vlan]) contains 10
        |        ^^^^^^^^^^^^^^^^^^^^^^^^^^^^^^^^^^^^^^^^^^
        port: leaf1 > interface Ethernet4 is written
          leaf1.cfg:11:1: interface Ethernet4
        port[switchport trunk allowed vlan]: leaf1 > interface Ethernet4 > switchport trunk allowed vlan is written
          leaf1.cfg:12:3: switchport trunk allowed vlan 10,20
          leaf1.cfg:13:3: no switchport trunk allowed vlan 10

    1 rule on 1 device: 1 failed
    """)
}

test "a set with no answer says why, even under not" with scenarios {
  rules = """
    rule "no 666"
      for port in device[leaf1][interface *]
        assert not vlans(port[switchport trunk allowed vlan]) contains 666
    rule "no order"
      assert not vlans(10) < 5
    """
  leaf1 = """
    interface Ethernet1
      switchport trunk allowed vlan 10,20
      switchport trunk allowed vlan 40
    interface Ethernet2
      switchport trunk allowed vlan 10,4095
    interface Ethernet3
      switchport trunk allowed vlan add 10
    interface Ethernet4
      mtu 9000
    """
  expect_report(rules, [("leaf1.cfg", leaf1)], "", 1, """
    FAIL  no 666 (4 checks, 4 failures)

      rules:3:16: two lines give different lists of VLANs (is "add" missing?)
        | assert not vlans(port[switchport trunk allowed vlan]) contains 666
        |            ^^^^^^^^^^^^^^^^^^^^^^^^^^^^^^^^^^^^^^^^^^
        port: leaf1 > interface Ethernet1 is written
          leaf1.cfg:1:1: interface Ethernet1
        port[switchport trunk allowed vlan]: leaf1 > interface Ethernet1 > switchport trunk allowed vlan is written
          leaf1.cfg:2:3: switchport trunk allowed vlan 10,20
          leaf1.cfg:3:3: switchport trunk allowed vlan 40

      rules:3:16: this isn't a list of VLANs from 1 to 4094
        | assert not vlans(port[switchport trunk allowed vlan]) contains 666
        |            ^^^^^^^^^^^^^^^^^^^^^^^^^^^^^^^^^^^^^^^^^^
        port: leaf1 > interface Ethernet2 is written
          leaf1.cfg:4:1: interface Ethernet2
        port[switchport trunk allowed vlan]: leaf1 > interface Ethernet2 > switchport trunk allowed vlan is written
          leaf1.cfg:5:3: switchport trunk allowed vlan 10,4095

      rules:3:16: these lines change a list of VLANs, but there's none to start from
        | assert not vlans(port[switchport trunk allowed vlan]) contains 666
        |            ^^^^^^^^^^^^^^^^^^^^^^^^^^^^^^^^^^^^^^^^^^
        port: leaf1 > interface Ethernet3 is written
          leaf1.cfg:6:1: interface Ethernet3
        port[switchport trunk allowed vlan]: leaf1 > interface Ethernet3 > switchport trunk allowed vlan is written
          leaf1.cfg:7:3: switchport trunk allowed vlan add 10

      rules:3:16: a missing setting has no value (test it with "is on" first)
        | assert not vlans(port[switchport trunk allowed vlan]) contains 666
        |            ^^^^^^^^^^^^^^^^^^^^^^^^^^^^^^^^^^^^^^^^^^
        port: leaf1 > interface Ethernet4 is written
          leaf1.cfg:8:1: interface Ethernet4
        port[switchport trunk allowed vlan]: leaf1 > interface Ethernet4 > switchport trunk allowed vlan is missing
          leaf1.cfg:8:1: interface Ethernet4  (not set here)

    FAIL  no order (1 check, 1 failure)

      rules:5:14: a set of VLANs can't be used here
        | assert not vlans(10) < 5
        |            ^^^^^^^^^^^^^
        vlans(10): 10

    2 rules on 1 device: 2 failed
    """)
}

test "lists that are spelled differently are equal as sets" with scenarios {
  rules = """
    rule "ends agree"
      for port in device[leaf1][interface *]
        assert vlans(port[switchport trunk allowed vlan]) == device[spine1][interface \{port}][switchport trunk allowed vlan]
    rule "sets"
      assert vlans("1-10") - "4-6" + 5 == "7-10,5,1-3"
      assert vlans("none") contains "except 1-4094"
      assert vlans("all") != "1-4093"
      assert vlans(10) in ("20", "10-10")
      assert count(id in vlans("except 1,4094")) == 4092
    rule "text is as before"
      let vlans = device[leaf1][interface Ethernet2][switchport trunk allowed vlan]
      assert vlans != "30-32"
      assert vlans(vlans) == "30-32"
    """
  leaf1 = """
    interface Ethernet1
      switchport trunk allowed vlan 10,20
      switchport trunk allowed vlan add 30-32
    interface Ethernet2
      switchport trunk allowed vlan 32,30,31,30-31
    interface Ethernet3
      mtu 9000
    interface Ethernet4
      switchport trunk allowed vlan except 10
    interface Ethernet5
      switchport trunk allowed vlan none
      switchport trunk allowed vlan add 40,50
      switchport trunk allowed vlan remove 40
      switchport trunk allowed vlan add 40,50
    """
  spine1 = """
    interface Ethernet1
      switchport trunk allowed vlan 10,20,30-32
    interface Ethernet2
      switchport trunk allowed vlan 30-32
      switchport trunk allowed vlan 30,31,32
    interface Ethernet3
      switchport trunk allowed vlan 1-4094
    interface Ethernet4
      switchport trunk allowed vlan remove 10
    interface Ethernet5
      switchport trunk allowed vlan add 7
      switchport trunk allowed vlan 40,50
    """
  default_text = """
    interface Ethernet*
      switchport trunk allowed vlan all
    """
  expect_report(rules, [("leaf1.cfg", leaf1), ("spine1.cfg", spine1)], default_text, 0, """
    PASS  ends agree (5 checks)
    PASS  sets (5 checks)
    PASS  text is as before (2 checks)
    3 rules on 2 devices: 3 passed
    """)
}

test "a loop over a set cites its member, and then the set" with scenarios {
  rules = """
    rule "each is routed"
      for port in device[leaf1][interface Ethernet*]
        for id in vlans(port[switchport trunk allowed vlan]) - 1
          assert device[leaf1][interface Vlan\{id}] is written
    """
  leaf1 = """
    interface Ethernet1
      switchport trunk allowed vlan 30-31,1,10
    interface Vlan10
    interface Vlan30
    """
  expect_report(rules, [("leaf1.cfg", leaf1)], "", 1, """
    FAIL  each is routed (3 checks, 1 failure)

      rules:4:14: this is false
        | assert device[leaf1][interface Vlan\{id}] is written
        |        ^^^^^^^^^^^^^^^^^^^^^^^^^^^^^^^^^^^^^^^^^^^^
        port: leaf1 > interface Ethernet1 is written
          leaf1.cfg:1:1: interface Ethernet1
        id: 31
        port[switchport trunk allowed vlan]: leaf1 > interface Ethernet1 > switchport trunk allowed vlan is written
          leaf1.cfg:2:3: switchport trunk allowed vlan 30-31,1,10
        vlans(port[switchport trunk allowed vlan]): 1,10,30-31
        vlans(port[switchport trunk allowed vlan]) - 1: 10,30-31
        device[leaf1][interface Vlan\{id}]: leaf1 > interface Vlan31 is missing
          leaf1.cfg:1:1: the top level  (not set here)

    1 rule on 1 device: 1 failed
    """)
}

test "an empty set is like a wildcard that matches nothing" with scenarios {
  rules = """
    rule "needed"
      for port in device[leaf1][interface *]
        for id in vlans(port[switchport trunk allowed vlan])
          assert id < 1000
    rule "allowed"
      for port in device[leaf1][interface *]
        for id in optional vlans(port[switchport trunk allowed vlan])
          assert id < 1000
    """
  leaf1 = """
    interface Ethernet1
      switchport trunk allowed vlan 10
      switchport trunk allowed vlan remove 5-15
    """
  expect_report(rules, [("leaf1.cfg", leaf1)], "", 1, """
    FAIL  needed (0 checks, 1 failure)

      rules:3:15: this set is empty (write "optional" if that's allowed)
        | for id in vlans(port[switchport trunk allowed vlan])
        |           ^^^^^^^^^^^^^^^^^^^^^^^^^^^^^^^^^^^^^^^^^^
        port: leaf1 > interface Ethernet1 is written
          leaf1.cfg:1:1: interface Ethernet1
        port[switchport trunk allowed vlan]: leaf1 > interface Ethernet1 > switchport trunk allowed vlan is written
          leaf1.cfg:2:3: switchport trunk allowed vlan 10
          leaf1.cfg:3:3: switchport trunk allowed vlan remove 5-15
        vlans(port[switchport trunk allowed vlan]): none

    SKIP  allowed (0 checks)
      rules:7:24: note: this set is empty
    2 rules on 1 device: 1 skipped, 1 failed
    """)
}
