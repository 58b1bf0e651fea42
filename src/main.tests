// These tests run the real main on a simulated machine.
import server/scenarios { CommandResult, run_command, start_command, write_file }

const leaf = """
  no lldp
  interface Ethernet1
    description to spine Ethernet7
    mtu 9000
    duplex full
    no cdp
  """

const spine = "!\ninterface Ethernet7\n description to leaf Ethernet1\n"
const standard = "lldp\ninterface Ethernet*\n  mtu 1500\n  duplex half\n"

fn with_rules(rules: Str, scene: fn()) {
  files: List<(Str, [u8])> = [
    ("r", rules.bytes),
    ("leaf.cfg", leaf.bytes),
    ("spine.cfg", spine.bytes),
    ("std", standard.bytes),
  ]
  scenarios.run(main, autostart: false, files: files, scene)
}

fn expect_report(rules: Str, exit_code: u8, expected: Str) {
  with_rules(rules, () => {
    expect run_command("r leaf.cfg spine.cfg --defaults std")
      == CommandResult { exit_code, stdout: "{expected}\n" }
  })
}

const passing_rule = "rule \"ok\"\n  assert device[leaf][lldp] is negated\n"

test "rules that hold exit with 0" with scenarios {
  expect_report(passing_rule, 0, "PASS  ok (1 check)\n1 rule on 2 devices: 1 passed")
}

test "a failure cites the rule, and the line behind each state" with scenarios {
  rules = """
    rule "states"
      assert (device[leaf][interface Ethernet1][cdp] is on
        or device[leaf][interface Ethernet1][lldp] is on), "nothing discovers neighbors"
      assert device[spine][ntp] is on or device[spine][interface Ethernet7][mtu] is written
      assert device[leaf][interface Ethernet1][duplex half] is on
      assert device[core][ntp] is missing
    """
  expect_report(rules, 1, """
    FAIL  states (4 checks, 4 failures)

      r:2:10: nothing discovers neighbors
        | assert (device[leaf][interface Ethernet1][cdp] is on
        |        ^^^^^^^^^^^^^^^^^^^^^^^^^^^^^^^^^^^^^^^^^^^^^
        | or device[leaf][interface Ethernet1][lldp] is on), "nothing discovers neighbors"
        | ^^^^^^^^^^^^^^^^^^^^^^^^^^^^^^^^^^^^^^^^^^^^^^^^^
        device[leaf][interface Ethernet1][cdp]: leaf > interface Ethernet1 > cdp is negated
          leaf.cfg:6:3: no cdp
        device[leaf][interface Ethernet1][lldp]: leaf > interface Ethernet1 > lldp is inherited from an enclosing section, and turned off
          leaf.cfg:2:1: interface Ethernet1  (not set here)
          leaf.cfg:1:1: no lldp  (inherited from here)

      r:4:10: this is false
        | assert device[spine][ntp] is on or device[spine][interface Ethernet7][mtu] is written
        |        ^^^^^^^^^^^^^^^^^^^^^^^^^^^^^^^^^^^^^^^^^^^^^^^^^^^^^^^^^^^^^^^^^^^^^^^^^^^^^^
        device[spine][ntp]: spine > ntp is missing
          spine.cfg:1:1: the top level  (not set here)
        device[spine][interface Ethernet7][mtu]: spine > interface Ethernet7 > mtu is inherited from the defaults
          spine.cfg:2:1: interface Ethernet7  (not set here)
          std:3:3: mtu 1500  (inherited from here)

      r:5:43: a nearer line may replace the inherited one: if it does, compare the value of [duplex], and if it doesn't, write [duplex half $]
        | assert device[leaf][interface Ethernet1][duplex half] is on
        |                                         ^^^^^^^^^^^^^
        device[leaf][interface Ethernet1][duplex half]: leaf > interface Ethernet1 > duplex half is inherited from the defaults
          leaf.cfg:2:1: interface Ethernet1  (not set here)
          std:4:3: duplex half  (inherited from here)
          leaf.cfg:5:3: duplex full  (may replace it)

      r:6:10: no configuration was given for this device
        | assert device[core][ntp] is missing
        |        ^^^^^^^^^^^^
        device[core]: core has no configuration

    1 rule on 2 devices: 1 failed
    """)
}

test "a failure across devices cites both, and where a value was inherited from" with scenarios {
  rules = """
    rule "cable"
      for port in device[leaf*][interface *]
        for link in port[description to <peer> <far>]
          assert port[mtu] == device[\{peer}][interface \{far}][mtu]
    """
  expect_report(rules, 1, """
    FAIL  cable (1 check, 1 failure)

      r:4:14: this is false
        | assert port[mtu] == device[\{peer}][interface \{far}][mtu]
        |        ^^^^^^^^^^^^^^^^^^^^^^^^^^^^^^^^^^^^^^^^^^^^^^^^^
        port: leaf > interface Ethernet1 is written
          leaf.cfg:2:1: interface Ethernet1
        link: leaf > interface Ethernet1 > description to spine Ethernet7 is written
          leaf.cfg:3:3: description to spine Ethernet7
        port[mtu]: leaf > interface Ethernet1 > mtu is written
          leaf.cfg:4:3: mtu 9000
        device[\{peer}][interface \{far}][mtu]: spine > interface Ethernet7 > mtu is inherited from the defaults
          spine.cfg:2:1: interface Ethernet7  (not set here)
          std:3:3: mtu 1500  (inherited from here)

    1 rule on 2 devices: 1 failed
    """)
}

test "a wildcard that matches nothing is always in the report" with scenarios {
  rules = "rule \"ntp\"\n for server in optional device[*][ntp server *]\n  assert server != \"x\""
  expect_report(rules, 0, """
    SKIP  ntp (0 checks)
      r:2:34: note: this wildcard matches nothing in leaf, and in 1 other place
    1 rule on 2 devices: 1 skipped
    """)
  expect_report("rule \"lldp\"\n for x in device[leaf][lldp *]\n  assert x is on", 1, """
    FAIL  lldp (0 checks, 1 failure)

      r:2:23: this wildcard matches nothing (write "optional" if that's allowed)
        | for x in device[leaf][lldp *]
        |                      ^^^^^^^^
        device[leaf][lldp *]: leaf > lldp * is negated
          leaf.cfg:1:1: no lldp

    1 rule on 2 devices: 1 failed
    """)
}

test "a path that's written twice is cited once" with scenarios {
  with_rules(
    "rule \"r\"\n assert device[leaf][lldp] is on or device[leaf][lldp] is missing",
    () => {
      expect run_command("r leaf.cfg").stdout.count("leaf.cfg:1:1: no lldp") == 1
    },
  )
}

fn refusal(message: Str) -> CommandResult {
  CommandResult { exit_code: 2, stderr: "netassert: {message}\n" }
}

test "bad input exits with 2, and no rule is run" with scenarios {
  with_rules(passing_rule, () => {
    write_file("bad", "a\n no")
    write_file("leaf.txt", "")
    expect run_command("r x") == refusal("x: no such file or folder")
    expect run_command("bad leaf.cfg") == refusal("bad:1:1: expected \"rule\"")
    expect run_command(each("r leaf.cfg bad", "r leaf.cfg -d bad"))
      == refusal("bad:2:2: expected a setting after \"no\"")
    expect run_command("r leaf.cfg leaf.txt")
      == refusal("leaf.cfg and leaf.txt both name the device leaf")
    expect run_command("r").exit_code == 2
  })
}

test "a configuration can't send control codes to the terminal" with scenarios {
  with_rules(passing_rule, () => {
    write_file("leaf.cfg", "lldp \u{1b}[2J")
    expect run_command("r leaf.cfg").stdout.contains("leaf.cfg:1:1: lldp \u{fffd}[2J\n")
  })
}

test "a reader that goes away ends the tool with 141" with scenarios {
  with_rules(passing_rule, () => {
    process = start_command("r leaf.cfg")
    process.close_output()
    expect process.wait_for_exit(1m) == 141
  })
}

const example_rules: [u8] = embed "../example/network.rules"
const example_defaults: [u8] = embed "../example/defaults.cfg"
const example_configs = embed "../example/configs/"

test "the example's two mistakes are found" with scenarios {
  var files: List<(Str, [u8])> = [("rules", example_rules), ("defaults", example_defaults)]
  for (name, contents) in example_configs { files.push((name, contents)) }
  scenarios.run(main, autostart: false, files: files, () => {
    ran = run_command("rules leaf1.cfg leaf2.cfg spine1.cfg -d defaults")
    expect ran.exit_code == 1
    expect ran.stdout.lines().filter(line => not line.is_empty() and not line.starts_with(" ")) == [
      "FAIL  Both ends of a cable agree on packet size (2 checks, 1 failure)",
      "FAIL  LLDP is running (3 checks, 1 failure)",
      "PASS  Each switch has its own name and two time servers (6 checks)",
      "PASS  Trunks carry the management VLAN, and say where they go (8 checks)",
      "SKIP  No SNMP community has a well-known name (0 checks)",
      "5 rules on 3 devices: 2 passed, 1 skipped, 2 failed",
    ]
  })
}
