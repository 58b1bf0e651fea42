// These tests run the real main on a simulated machine.
import server/scenarios { CommandResult, run_command, start_command, write_file }

const leaf = """
  no lldp
  interface Ethernet1
    description to spine Ethernet7
    mtu 9000
    duplex full
    no cdp
  """

const spine = "!\ninterface Ethernet7\n description to leaf Ethernet1\n"
const standard = "lldp\ninterface Ethernet*\n  mtu 1500\n  duplex half\n"

const leaf_and_spine: List<(Text, Text)> = [("leaf.cfg", leaf), ("spine.cfg", spine)]

// Runs a scene on a simulated machine that has the real main, and these files.
pub fn on_machine(files: [(Str, [u8])], scene: fn()) {
  scenarios.run(main, autostart: false, files: files, scene)
}

// Runs a scene with the file `rules`, each configuration, and the file `defaults` if it has a text.
pub fn with_files(rules: Str, configs: [(Text, Text)], default_text: Str?, scene: fn()) {
  var files: List<(Str, [u8])> = [("rules", rules.bytes)]
  for (name, text) in configs { files.push((name, text.bytes)) }
  if default_text is some(text) { files.push(("defaults", text.bytes)) }
  on_machine(files, scene)
}

// Checks configurations, each given as a file's name and its text, and expects the whole report.
pub fn expect_report(
  rules: Str,
  configs: [(Text, Text)],
  default_text: Str?,
  exit_code: u8,
  expected: Str,
) {
  names = configs.map(config => config.0).join(" ")
  option = if default_text is none { "" } else { "--defaults defaults" }
  with_files(rules, configs, default_text, () => {
    expect run_command("rules {names} {option}")
      == CommandResult { exit_code, stdout: "{expected}\n" }
  })
}

fn with_rules(rules: Str, scene: fn()) { with_files(rules, leaf_and_spine, standard, scene) }

const passing_rule = "rule \"ok\"\n  assert device[leaf][lldp] is negated\n"

test "rules that hold exit with 0" with scenarios {
  expected = "PASS  ok (1 check)\n1 rule on 2 devices: 1 passed"
  expect_report(passing_rule, leaf_and_spine, standard, 0, expected)
}

test "a failure cites the rule, and the line behind each state" with scenarios {
  rules = """
    rule "states"
      assert (device[leaf][interface Ethernet1][cdp] is on
        or device[leaf][interface Ethernet1][lldp] is on), "nothing discovers neighbors"
      assert device[spine][ntp] is on or device[spine][interface Ethernet7][mtu] is written
      assert device[leaf][interface Ethernet1][duplex half] is on
      assert device[core][ntp] is missing
    """
  expect_report(rules, leaf_and_spine, standard, 1, """
    FAIL  states (4 checks, 4 failures)

      rules:2:10: nothing discovers neighbors
        | assert (device[leaf][interface Ethernet1][cdp] is on
        |        ^^^^^^^^^^^^^^^^^^^^^^^^^^^^^^^^^^^^^^^^^^^^^
        | or device[leaf][interface Ethernet1][lldp] is on), "nothing discovers neighbors"
        | ^^^^^^^^^^^^^^^^^^^^^^^^^^^^^^^^^^^^^^^^^^^^^^^^^
        device[leaf][interface Ethernet1][cdp]: leaf > interface Ethernet1 > cdp is negated
          leaf.cfg:6:3: no cdp
        device[leaf][interface Ethernet1][lldp]: leaf > interface Ethernet1 > lldp is inherited from an enclosing section, and turned off
          leaf.cfg:2:1: interface Ethernet1  (not set here)
          leaf.cfg:1:1: no lldp  (inherited from here)

      rules:4:10: this is false
        | assert device[spine][ntp] is on or device[spine][interface Ethernet7][mtu] is written
        |        ^^^^^^^^^^^^^^^^^^^^^^^^^^^^^^^^^^^^^^^^^^^^^^^^^^^^^^^^^^^^^^^^^^^^^^^^^^^^^^
        device[spine][ntp]: spine > ntp is missing
          spine.cfg:1:1: the top level  (not set here)
        device[spine][interface Ethernet7][mtu]: spine > interface Ethernet7 > mtu is inherited from the defaults
          spine.cfg:2:1: interface Ethernet7  (not set here)
          defaults:3:3: mtu 1500  (inherited from here)

      rules:5:43: a nearer line may replace the inherited one: if it does, compare the value of [duplex], and if it doesn't, write [duplex half $]
        | assert device[leaf][interface Ethernet1][duplex half] is on
        |                                         ^^^^^^^^^^^^^
        device[leaf][interface Ethernet1][duplex half]: leaf > interface Ethernet1 > duplex half is inherited from the defaults
          leaf.cfg:2:1: interface Ethernet1  (not set here)
          defaults:4:3: duplex half  (inherited from here)
          leaf.cfg:5:3: duplex full  (may replace it)

      rules:6:10: no configuration was given for this device
        | assert device[core][ntp] is missing
        |        ^^^^^^^^^^^^
        device[core]: core has no configuration

    1 rule on 2 devices: 1 failed
    """)
}

test "a failure across devices cites both, and where a value was inherited from" with scenarios {
  rules = """
    rule "cable"
      for port in device[leaf*][interface *]
        for link in port[description to <peer> <far>]
          assert port[mtu] == device[\{peer}][interface \{far}][mtu]
    """
  expect_report(rules, leaf_and_spine, standard, 1, """
    FAIL  cable (1 check, 1 failure)

      rules:4:14: this is false
        | assert port[mtu] == device[\{peer}][interface \{far}][mtu]
        |        ^^^^^^^^^^^^^^^^^^^^^^^^^^^^^^^^^^^^^^^^^^^^^^^^^
        port: leaf > interface Ethernet1 is written
          leaf.cfg:2:1: interface Ethernet1
        link: leaf > interface Ethernet1 > description to spine Ethernet7 is written
          leaf.cfg:3:3: description to spine Ethernet7
        port[mtu]: leaf > interface Ethernet1 > mtu is written
          leaf.cfg:4:3: mtu 9000
        device[\{peer}][interface \{far}][mtu]: spine > interface Ethernet7 > mtu is inherited from the defaults
          spine.cfg:2:1: interface Ethernet7  (not set here)
          defaults:3:3: mtu 1500  (inherited from here)

    1 rule on 2 devices: 1 failed
    """)
}

test "a wildcard that matches nothing is always in the report" with scenarios {
  rules = "rule \"ntp\"\n for server in optional device[*][ntp server *]\n  assert server != \"x\""
  expect_report(rules, leaf_and_spine, standard, 0, """
    SKIP  ntp (0 checks)
      rules:2:34: note: this wildcard matches nothing in leaf, and in 1 other place
    1 rule on 2 devices: 1 skipped
    """)

  required = "rule \"lldp\"\n for x in device[leaf][lldp *]\n  assert x is on"
  expect_report(required, leaf_and_spine, standard, 1, """
    FAIL  lldp (0 checks, 1 failure)

      rules:2:23: this wildcard matches nothing (write "optional" if that's allowed)
        | for x in device[leaf][lldp *]
        |                      ^^^^^^^^
        device[leaf][lldp *]: leaf > lldp * is negated
          leaf.cfg:1:1: no lldp

    1 rule on 2 devices: 1 failed
    """)
}

test "a failure cites where an optional wildcard matched nothing" with scenarios {
  rules = "rule \"lldp\"\n assert count(x in optional device[*][lldp *]) > 0"
  expect_report(rules, leaf_and_spine, standard, 1, """
    FAIL  lldp (1 check, 1 failure)
      rules:2:38: note: this wildcard matches nothing in leaf, and in 1 other place

      rules:2:9: this is false
        | assert count(x in optional device[*][lldp *]) > 0
        |        ^^^^^^^^^^^^^^^^^^^^^^^^^^^^^^^^^^^^^^^^^^
        device[*][lldp *]: leaf > lldp * is negated
          leaf.cfg:1:1: no lldp
        device[*][lldp *]: spine > lldp * is missing
          spine.cfg:1:1: the top level  (not set here)
        count(x in optional device[*][lldp *]): 0

    1 rule on 2 devices: 1 failed
    """)
}

test "a path that's written twice is cited once" with scenarios {
  with_rules(
    "rule \"r\"\n assert device[leaf][lldp] is on or device[leaf][lldp] is missing",
    () => {
      expect run_command("rules leaf.cfg").stdout.count("leaf.cfg:1:1: no lldp") == 1
    },
  )
}

test "a default doesn't pass where the port has a longer value" with scenarios {
  rules = """
    rule "auto"
      assert device[leaf1][interface Ethernet1][speed auto] is on
    """
  text = "interface Ethernet1\n  speed forced 100gfull\n"
  default_text = "interface Ethernet*\n  speed auto\n"
  expect_report(rules, [("leaf1.cfg", text)], default_text, 1, """
    FAIL  auto (1 check, 1 failure)

      rules:2:44: a nearer line may replace the inherited one: if it does, compare the value of [speed], and if it doesn't, write [speed auto $]
        | assert device[leaf1][interface Ethernet1][speed auto] is on
        |                                          ^^^^^^^^^^^^
        device[leaf1][interface Ethernet1][speed auto]: leaf1 > interface Ethernet1 > speed auto is inherited from the defaults
          leaf1.cfg:1:1: interface Ethernet1  (not set here)
          defaults:2:3: speed auto  (inherited from here)
          leaf1.cfg:2:3: speed forced 100gfull  (may replace it)

    1 rule on 1 device: 1 failed
    """)
}

test "a filter has no answer where the port has a longer value" with scenarios {
  rules = """
    rule "access ports"
      for port in device[*][interface *] where port[switchport mode access] is on
        assert port[description] is written
    """
  text = """
    interface Ethernet1
      description printer
    interface Ethernet2
      description spare
      switchport mode dynamic desirable
    """
  default_text = "interface Ethernet*\n  switchport mode access\n"
  expect_report(rules, [("leaf1.cfg", text)], default_text, 1, """
    FAIL  access ports (1 check, 1 failure)

      rules:2:48: a nearer line may replace the inherited one: if it does, compare the value of [switchport mode], and if it doesn't, write [switchport mode access $]
        | for port in device[*][interface *] where port[switchport mode access] is on
        |                                              ^^^^^^^^^^^^^^^^^^^^^^^^
        port: leaf1 > interface Ethernet2 is written
          leaf1.cfg:3:1: interface Ethernet2
        port[switchport mode access]: leaf1 > interface Ethernet2 > switchport mode access is inherited from the defaults
          leaf1.cfg:3:1: interface Ethernet2  (not set here)
          defaults:2:3: switchport mode access  (inherited from here)
          leaf1.cfg:5:3: switchport mode dynamic desirable  (may replace it)

    1 rule on 1 device: 1 failed
    """)
}

test "not doesn't hide a longer value that replaces an enclosing section's" with scenarios {
  rules = """
    rule "ssh"
      assert not device[leaf1][line vty][transport input ssh] is off
    """
  text = "transport input ssh\nline vty\n  transport input telnet ssh\n"
  default_text = ""
  expect_report(rules, [("leaf1.cfg", text)], default_text, 1, """
    FAIL  ssh (1 check, 1 failure)

      rules:2:37: a nearer line may replace the inherited one: if it does, compare the value of [transport input], and if it doesn't, write [transport input ssh $]
        | assert not device[leaf1][line vty][transport input ssh] is off
        |                                   ^^^^^^^^^^^^^^^^^^^^^
        device[leaf1][line vty][transport input ssh]: leaf1 > line vty > transport input ssh is inherited from an enclosing section
          leaf1.cfg:2:1: line vty  (not set here)
          leaf1.cfg:1:1: transport input ssh  (inherited from here)
          leaf1.cfg:3:3: transport input telnet ssh  (may replace it)

    1 rule on 1 device: 1 failed
    """)
}

test "a more specific default with a longer value may replace a general one" with scenarios {
  rules = """
    rule "auto"
      assert device[leaf1][interface Ethernet1][speed auto] is on
    """
  text = "interface Ethernet1\n"
  default_text = "speed auto\ninterface Ethernet*\n  speed forced 100gfull\n"
  expect_report(rules, [("leaf1.cfg", text)], default_text, 1, """
    FAIL  auto (1 check, 1 failure)

      rules:2:44: a nearer line may replace the inherited one: if it does, compare the value of [speed], and if it doesn't, write [speed auto $]
        | assert device[leaf1][interface Ethernet1][speed auto] is on
        |                                          ^^^^^^^^^^^^
        device[leaf1][interface Ethernet1][speed auto]: leaf1 > interface Ethernet1 > speed auto is inherited from the defaults
          leaf1.cfg:1:1: interface Ethernet1  (not set here)
          defaults:1:1: speed auto  (inherited from here)
          defaults:3:3: speed forced 100gfull  (may replace it)

    1 rule on 1 device: 1 failed
    """)
}

test "a value outside the brackets, or a name that ends with $, has an answer" with scenarios {
  rules = """
    rule "value"
      assert device[leaf1][interface Ethernet1][speed] == "forced 100gfull"
      assert device[leaf1][interface Ethernet2][speed] == "auto"
      assert device[leaf1][interface Ethernet2][switchport mode] == "access"
    rule "name"
      assert device[leaf1][lldp run $] is on
    """
  text = """
    lldp timer 30
    interface Ethernet1
      speed forced 100gfull
    interface Ethernet2
      switchport access vlan 20
    """
  default_text = "lldp run\ninterface Ethernet*\n  speed auto\n  switchport mode access\n"
  expect_report(rules, [("leaf1.cfg", text)], default_text, 0, """
    PASS  value (3 checks)
    PASS  name (1 check)
    2 rules on 1 device: 2 passed
    """)
}

test "a no line, a heading, a shorter line and a line beside the default replace nothing"
    with scenarios {
  rules = """
    rule "not replaced"
      assert device[leaf1][lldp run] is on
      assert device[leaf1][ip routing] is on
      assert device[leaf1][interface Ethernet1][switchport nonegotiate] is on
      assert device[leaf1][cdp run] is on
    """
  text = """
    no lldp tlv-select port-vlan
    ip access-list standard MGMT
      permit any
    interface Ethernet1
      switchport
    """
  default_text = """
    lldp run
    ip routing
    cdp run
    cdp timer 60
    interface Ethernet*
      switchport nonegotiate
    """
  expect_report(rules, [("leaf1.cfg", text)], default_text, 0, """
    PASS  not replaced (4 checks)
    1 rule on 1 device: 1 passed
    """)
}

test "a port's own heading in the defaults beats a later one that adds a star" with scenarios {
  rules = """
    rule "packet size"
      for port in device[*][interface *]
        assert port[mtu] == 1500
    """
  text = "interface Ethernet1\ninterface Ethernet10\n"
  default_text = "interface Ethernet1\n  mtu 9000\ninterface Ethernet1*\n  mtu 1500\n"
  expect_report(rules, [("leaf1.cfg", text)], default_text, 1, """
    FAIL  packet size (2 checks, 1 failure)

      rules:3:12: this is false
        | assert port[mtu] == 1500
        |        ^^^^^^^^^^^^^^^^^
        port: leaf1 > interface Ethernet1 is written
          leaf1.cfg:1:1: interface Ethernet1
        port[mtu]: leaf1 > interface Ethernet1 > mtu is inherited from the defaults
          leaf1.cfg:1:1: interface Ethernet1  (not set here)
          defaults:2:3: mtu 9000  (inherited from here)

    1 rule on 1 device: 1 failed
    """)
}

test "looking inside a line for the words that follow its name has no answer" with scenarios {
  rules = """
    rule "read only"
      for community in device[*][snmp-server community *]
        assert community[rw] is not on
    rule "empty section"
      assert device[leaf1][line vty][transport input] == "ssh"
    """
  text = """
    snmp-server community s3cret rw
    snmp-server community watch ro
    line vty 0 4
    """
  default_text = "line vty\n  transport input ssh\n"
  expect_report(rules, [("leaf1.cfg", text)], default_text, 1, """
    FAIL  read only (2 checks, 1 failure)

      rules:3:12: the next words are on this line, and not nested under it, so put them in the same brackets
        | assert community[rw] is not on
        |        ^^^^^^^^^
        community: leaf1 > snmp-server community s3cret is written
          leaf1.cfg:1:1: snmp-server community s3cret rw

    PASS  empty section (1 check)
    2 rules on 1 device: 1 passed, 1 failed
    """)
}

test "a default doesn't pass inside a line if a no line beside it turns that off" with scenarios {
  rules = """
    rule "communities"
      for n in device[leaf1][router bgp][neighbor *]
        assert n[send-community] is on
    """
  leaf1 = """
    router bgp 65000
      neighbor 192.0.2.1 remote-as 65001
      no neighbor 192.0.2.1 send-community
      neighbor 192.0.2.2 remote-as 65002
      no neighbor 192.0.2.2 bfd
    """
  default_text = "router bgp *\n  neighbor *\n    send-community\n"
  expect_report(rules, [("leaf1.cfg", leaf1)], default_text, 1, """
    FAIL  communities (2 checks, 1 failure)

      rules:3:13: a "no" line in the enclosing section may turn this off, so join the two pairs of brackets
        | assert n[send-community] is on
        |         ^^^^^^^^^^^^^^^^
        n: leaf1 > router bgp 65000 > neighbor 192.0.2.1 is written
          leaf1.cfg:2:3: neighbor 192.0.2.1 remote-as 65001
        n[send-community]: leaf1 > router bgp 65000 > neighbor 192.0.2.1 remote-as 65001 > send-community is inherited from the defaults
          leaf1.cfg:2:3: neighbor 192.0.2.1 remote-as 65001  (not set here)
          defaults:3:5: send-community  (inherited from here)
          leaf1.cfg:3:3: no neighbor 192.0.2.1 send-community  (may turn it off)

    1 rule on 1 device: 1 failed
    """)
}

test "a setting isn't missing under a heading if a no line beside that covers it" with scenarios {
  rules = """
    rule "heading"
      let n = device[leaf1][router bgp][neighbor 192.0.2.1]
      assert n[remote-as] == 65001
      assert n[bfd interval] is missing
    """
  leaf1 = """
    router bgp 65000
      no neighbor 192.0.2.1
      neighbor 192.0.2.1
        remote-as 65001
      no neighbor 192.0.2.1 bfd
      no neighbor 192.0.2.1 bfd interval 50
    """
  expect_report(rules, [("leaf1.cfg", leaf1)], "", 1, """
    FAIL  heading (2 checks, 1 failure)

      rules:4:11: a "no" line in the enclosing section may turn this off, so join the two pairs of brackets
        | assert n[bfd interval] is missing
        |         ^^^^^^^^^^^^^^
        device[leaf1][router bgp][neighbor 192.0.2.1]: leaf1 > router bgp 65000 > neighbor 192.0.2.1 is written
          leaf1.cfg:3:3: neighbor 192.0.2.1
        n[bfd interval]: leaf1 > router bgp 65000 > neighbor 192.0.2.1 > bfd interval is missing
          leaf1.cfg:3:3: neighbor 192.0.2.1  (not set here)
          leaf1.cfg:5:3: no neighbor 192.0.2.1 bfd  (may turn it off)

    1 rule on 1 device: 1 failed
    """)
}

test "a longer no line doesn't turn off a default" with scenarios {
  rules = """
    rule "no routing"
      assert device[leaf1][ip routing] is off
    rule "exactly"
      assert device[leaf1][ip routing $] is on
      assert device[leaf1][ip routing vrf MGMT] is negated
    """
  text = "no ip routing vrf MGMT\n"
  default_text = "ip routing\n"
  expect_report(rules, [("leaf1.cfg", text)], default_text, 1, """
    FAIL  no routing (1 check, 1 failure)

      rules:2:23: a "no" line turns off only a part of this, so add more words or end it with $
        | assert device[leaf1][ip routing] is off
        |                     ^^^^^^^^^^^^
        device[leaf1][ip routing]: leaf1 > ip routing is negated
          leaf1.cfg:1:1: no ip routing vrf MGMT
          defaults:1:1: ip routing  (isn't turned off)

    PASS  exactly (2 checks)
    2 rules on 1 device: 1 passed, 1 failed
    """)
}

test "a name is off only if no lines cover all that it would inherit" with scenarios {
  rules = """
    rule "partly off"
      assert not device[leaf1][interface Ethernet1][lldp] is on
    rule "wholly off"
      assert device[leaf1][interface Ethernet1][cdp] is negated
      assert device[leaf1][ip http] is off
      assert device[leaf1][interface Ethernet2][lldp] is off
    """
  text = """
    no cdp run
    no ip http server
    lldp transmit
    lldp receive
    interface Ethernet1
      no lldp transmit
      no cdp enable
    interface Ethernet2
      no lldp
    """
  default_text = "cdp run\nlldp run\nip http server\n"
  expect_report(rules, [("leaf1.cfg", text)], default_text, 1, """
    FAIL  partly off (1 check, 1 failure)

      rules:2:48: a "no" line turns off only a part of this, so add more words or end it with $
        | assert not device[leaf1][interface Ethernet1][lldp] is on
        |                                              ^^^^^^
        device[leaf1][interface Ethernet1][lldp]: leaf1 > interface Ethernet1 > lldp is negated
          leaf1.cfg:6:3: no lldp transmit
          leaf1.cfg:4:1: lldp receive  (isn't turned off)

    PASS  wholly off (3 checks)
    2 rules on 1 device: 1 passed, 1 failed
    """)
}

test "a switch's own community doesn't hide a default one from a wildcard" with scenarios {
  rules = """
    rule "well-known names"
      for community in device[*][snmp-server community *]
        assert not community in ("public", "private")
    """
  text = "snmp-server community s3cret ro\nno snmp-server community private\n"
  default_text = "snmp-server community public ro\nsnmp-server community private rw\n"
  expect_report(rules, [("leaf1.cfg", text)], default_text, 1, """
    FAIL  well-known names (2 checks, 1 failure)

      rules:3:12: this is false
        | assert not community in ("public", "private")
        |        ^^^^^^^^^^^^^^^^^^^^^^^^^^^^^^^^^^^^^^
        community: leaf1 > snmp-server community public is inherited from the defaults
          leaf1.cfg:1:1: the top level  (not set here)
          defaults:1:1: snmp-server community public ro  (inherited from here)

    1 rule on 1 device: 1 failed
    """)
}

test "a wildcard adds each default once, as on or as off, and no enclosing section's list"
    with scenarios {
  rules = """
    rule "turned off"
      assert count(each in device[leaf1][snmp-server community *]) == 1
      assert count(each in device[leaf1][no snmp-server community *]) == 2
    rule "each name once"
      assert count(each in device[leaf2][snmp-server community *]) == 2
    rule "enclosing lists"
      assert count(each in device[leaf2][interface Vlan10][ip helper-address *]) == 1
    """
  leaf1 = "no snmp-server\nsnmp-server community s3cret ro\n"
  leaf2 = """
    snmp-server community public rw
    ip helper-address 192.0.2.1
    interface Vlan10
      ip helper-address 192.0.2.2
    """
  default_text = "snmp-server community public ro\nsnmp-server community private rw\n"
  expect_report(rules, [("leaf1.cfg", leaf1), ("leaf2.cfg", leaf2)], default_text, 0, """
    PASS  turned off (2 checks)
    PASS  each name once (1 check)
    PASS  enclosing lists (1 check)
    3 rules on 2 devices: 3 passed
    """)
}

test "a wildcard has no answer if a default that it matches has none" with scenarios {
  rules = """
    rule "two readings"
      for community in optional device[*][snmp-server community *]
        assert community != "public"
    rule "whole names"
      assert count(each in device[leaf1][snmp-server community * $]) == 3
    """
  leaf1 = "hostname leaf1\nsnmp-server community s3cret\n"
  leaf2 = "no snmp-server community\nsnmp-server community s3cret\n"
  default_text = "snmp-server community public\nsnmp-server community private\n"
  expect_report(rules, [("leaf1.cfg", leaf1), ("leaf2.cfg", leaf2)], default_text, 1, """
    FAIL  two readings (1 check, 1 failure)

      rules:2:38: this wildcard matches a default that may no longer hold: compare a value instead, or write or negate that line
        | for community in optional device[*][snmp-server community *]
        |                                    ^^^^^^^^^^^^^^^^^^^^^^^^^
        device[*][snmp-server community *]: leaf1 > snmp-server community public is inherited from the defaults
          leaf1.cfg:1:1: the top level  (not set here)
          defaults:1:1: snmp-server community public  (inherited from here)
          leaf1.cfg:2:1: snmp-server community s3cret  (may replace it)

    PASS  whole names (1 check)
    2 rules on 2 devices: 1 passed, 1 failed
    """)
}

test "two values in one section are both on, and comparing them shows both" with scenarios {
  rules = """
    rule "mode"
      assert device[leaf][switchport mode access] is on and device[leaf][switchport mode trunk] is on
      assert device[leaf][switchport mode] == "trunk"
    """
  with_rules(rules, () => {
    write_file("leaf.cfg", "switchport mode access\nswitchport mode trunk\n")
    output = run_command("rules leaf.cfg").stdout
    expect output.starts_with("FAIL  mode (2 checks, 1 failure)\n\n  rules:3:10: ")
    expect output.contains("leaf.cfg:1:1: switchport mode access")
    expect output.contains("leaf.cfg:2:1: switchport mode trunk")
  })
}

test "a section that's named in full can't be compared, even under not" with scenarios {
  rules = """
    rule "same list"
      assert device[leaf1][ip access-list X] == device[leaf2][ip access-list X]
    rule "no permit"
      assert not device[leaf1][ip access-list X] matches "*permit*"
    """
  leaf1 = "ip access-list X\n  permit ip any any\n"
  leaf2 = "ip access-list X\n  deny ip any any\n"
  expect_report(rules, [("leaf1.cfg", leaf1), ("leaf2.cfg", leaf2)], "", 1, """
    FAIL  same list (1 check, 1 failure)

      rules:2:10: this is a section, so compare the lines under it
        | assert device[leaf1][ip access-list X] == device[leaf2][ip access-list X]
        |        ^^^^^^^^^^^^^^^^^^^^^^^^^^^^^^^^^^^^^^^^^^^^^^^^^^^^^^^^^^^^^^^^^^
        device[leaf1][ip access-list X]: leaf1 > ip access-list X is written
          leaf1.cfg:1:1: ip access-list X
        device[leaf2][ip access-list X]: leaf2 > ip access-list X is written
          leaf2.cfg:1:1: ip access-list X

    FAIL  no permit (1 check, 1 failure)

      rules:4:14: this is a section, so compare the lines under it
        | assert not device[leaf1][ip access-list X] matches "*permit*"
        |            ^^^^^^^^^^^^^^^^^^^^^^^^^^^^^^^^^^^^^^^^^^^^^^^^^^
        device[leaf1][ip access-list X]: leaf1 > ip access-list X is written
          leaf1.cfg:1:1: ip access-list X

    2 rules on 2 devices: 2 failed
    """)
}

test "a heading's value, a plain line and a wildcard's member can be compared" with scenarios {
  rules = """
    rule "as before"
      assert device[leaf1][router bgp] == 65000
      assert device[leaf1][lldp run] == device[leaf2][lldp run]
      assert device[leaf1][ip access-list X] is written
      assert vlans(device[leaf1][vlan * $]) == "10-12"
      for acl in device[leaf1][ip access-list *]
        assert acl == "X"
        assert acl[permit] == device[leaf2][ip access-list \{acl}][permit]
    """
  text = """
    lldp run
    vlan 10-12
    no vlan dot1q tag native
    no vlan 10 name
    ip access-list X
      permit ip any any
    router bgp 65000
      router-id 192.0.2.9
    """
  expected = "PASS  as before (6 checks)\n1 rule on 2 devices: 1 passed"
  expect_report(rules, [("leaf1.cfg", text), ("leaf2.cfg", text)], "", 0, expected)
}

test "a device with a space in its name is checked with the rest" with scenarios {
  with_rules("rule \"r\"\n for switch in device[*]\n  assert switch[lldp] is off", () => {
    write_file("core switch.cfg", "lldp")
    ran = run_command(`rules leaf.cfg "core switch.cfg"`)
    expect ran.exit_code == 1 and ran.stdout.contains("core switch.cfg:1:1: lldp")
  })
}

fn refusal(message: Str) -> CommandResult {
  CommandResult { exit_code: 2, stderr: "netassert: {message}\n" }
}

test "bad input exits with 2, and no rule is run" with scenarios {
  with_rules(passing_rule, () => {
    write_file("bad", "a\n no")
    write_file("leaf.txt", "")
    expect run_command("rules x") == refusal("x: no such file or folder")
    expect run_command("bad leaf.cfg") == refusal("bad:1:1: expected \"rule\"")
    expect run_command(each("rules leaf.cfg bad", "rules leaf.cfg -d bad"))
      == refusal("bad:2:2: expected a setting after \"no\"")
    expect run_command("rules leaf.cfg leaf.txt")
      == refusal("leaf.cfg and leaf.txt both name the device leaf")
    expect run_command("rules").exit_code == 2
  })
}

test "a named wildcard in vlans() is refused, and so is a star outside it" with scenarios {
  (condition, column) = each(
    ("vlans(device[leaf][vlan <id> $]) == 10", 28),
    ("vlans(10) == device[leaf][vlan * $]", 35),
  )
  with_rules("rule \"r\"\n  assert {condition}", () => {
    expect run_command("rules leaf.cfg") == refusal(
      "rules:2:{column}: a wildcard can match many things, so use for, any, all or count"
    )
  })
}

test "a change that's joined on with its byte-order mark takes effect" with scenarios {
  with_rules(passing_rule, () => {
    write_file("leaf.cfg", "no lldp\n\u{feff}lldp\n")
    ran = run_command("rules leaf.cfg")
    expect ran.exit_code == 1 and ran.stdout.contains("leaf.cfg:2:1: lldp")
  })
}

test "UTF-16 is refused even without a byte-order mark" with scenarios {
  with_rules("rule \"r\"\n assert device[leaf][cdp] is missing", () => {
    write_file("leaf.cfg", "c\u{0}d\u{0}p\u{0}\n\u{0}")
    expect run_command("rules leaf.cfg") == refusal("leaf.cfg:1:2: this isn't UTF-8 text")
  })
}

test "a lone CR can't hide an assertion in a comment" with scenarios {
  with_rules("rule \"r\"\n assert 1 == 1\n # why\r assert 1 == 2\n", () => {
    expect run_command("rules leaf.cfg")
      == refusal("rules:3:1: lines have to end with LF or CR LF, and not with CR alone")
  })
}

test "a second defaults file is refused, and doesn't replace the first" with scenarios {
  with_rules(passing_rule, () => {
    write_file("site", "")
    ran = run_command("rules leaf.cfg --defaults defaults {each("--defaults", "-d")} site")
    expect ran.exit_code == 2 and ran.stdout.is_empty() and ran.stderr.contains("was given twice")
  })
}

test "a configuration can't send control codes to the terminal" with scenarios {
  with_rules(passing_rule, () => {
    write_file("leaf.cfg", "lldp \u{1b}[2J")
    expect run_command("rules leaf.cfg").stdout.contains("leaf.cfg:1:1: lldp \u{fffd}[2J\n")
  })
}

test "a reader that goes away ends the tool with 141" with scenarios {
  with_rules(passing_rule, () => {
    process = start_command("rules leaf.cfg")
    process.close_output()
    expect process.wait_for_exit(1m) == 141
  })
}

const example_rules: [u8] = embed "../example/network.rules"
const example_defaults: [u8] = embed "../example/defaults.cfg"
const example_configs = embed "../example/configs/"

test "the example's two mistakes are found" with scenarios {
  var files: List<(Str, [u8])> = [("rules", example_rules), ("defaults", example_defaults)]
  for (name, contents) in example_configs { files.push((name, contents)) }
  on_machine(files, () => {
    ran = run_command("rules leaf1.cfg leaf2.cfg spine1.cfg -d defaults")
    expect ran.exit_code == 1
    expect ran.stdout.lines().filter(line => not line.is_empty() and not line.starts_with(" ")) == [
      "FAIL  Both ends of a cable agree on packet size (2 checks, 1 failure)",
      "FAIL  LLDP is running (3 checks, 1 failure)",
      "PASS  Each switch has its own name and two time servers (6 checks)",
      "PASS  Trunks carry the management VLAN, and say where they go (8 checks)",
      "PASS  Both ends of a trunk carry the same VLANs (2 checks)",
      "PASS  Each VLAN on a trunk is defined on its switch (4 checks)",
      "SKIP  No SNMP community has a well-known name (0 checks)",
      "7 rules on 3 devices: 4 passed, 1 skipped, 2 failed",
    ]
  })
}
