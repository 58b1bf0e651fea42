// Tests the command line, the files that it names and the example, on a simulated machine. Other
// tests that run the real main use the helpers here.
import server/scenarios { CommandResult, run_command, start_command, write_file }

const leaf = """
  no lldp
  interface Ethernet1
    description to spine Ethernet7
    mtu 9000
    duplex full
    no cdp
  """

const spine = "!\ninterface Ethernet7\n description to leaf Ethernet1\n"
pub const standard = "lldp\ninterface Ethernet*\n  mtu 1500\n  duplex half\n"
pub const leaf_and_spine: List<(Text, Text)> = [("leaf.cfg", leaf), ("spine.cfg", spine)]

// Runs a scene on a simulated machine that has the real main, and these files.
pub fn on_machine(files: [(Str, [u8])], scene: fn()) {
  scenarios.run(main, autostart: false, files: files, scene)
}

// Runs a scene with the file `rules`, each configuration, and the file `defaults` if it has a text.
fn with_files(rules: Str, configs: [(Text, Text)], default_text: Str?, scene: fn()) {
  var files: List<(Str, [u8])> = [("rules", rules.bytes)]
  for (name, text) in configs { files.push((name, text.bytes)) }
  if default_text is some(text) { files.push(("defaults", text.bytes)) }
  on_machine(files, scene)
}

// Checks configurations, each given as a file's name and its text, and expects the whole report.
pub fn expect_report(
  rules: Str,
  configs: [(Text, Text)],
  default_text: Str?,
  exit_code: u8,
  expected: Str,
) {
  names = configs.map(config => config.0).join(" ")
  option = if default_text is none { "" } else { "--defaults defaults" }
  with_files(rules, configs, default_text, () => {
    expect run_command("rules {names} {option}")
      == CommandResult { exit_code, stdout: "{expected}\n" }
  })
}

pub fn with_rules(rules: Str, scene: fn()) { with_files(rules, leaf_and_spine, standard, scene) }

const passing_rule = "rule \"ok\"\n  assert device[leaf][lldp] is negated\n"

test "rules that hold exit with 0" with scenarios {
  expected = "PASS  ok (1 check)\n1 rule on 2 devices: 1 passed"
  expect_report(passing_rule, leaf_and_spine, standard, 0, expected)
}

test "a device with a space in its name is checked with the rest" with scenarios {
  with_rules("rule \"r\"\n for switch in device[*]\n  assert switch[lldp] is off", () => {
    write_file("core switch.cfg", "lldp")
    ran = run_command(`rules leaf.cfg "core switch.cfg"`)
    expect ran.exit_code == 1 and ran.stdout.contains("core switch.cfg:1:1: lldp")
  })
}

fn refusal(message: Str) -> CommandResult {
  CommandResult { exit_code: 2, stderr: "netassert: {message}\n" }
}

test "bad input exits with 2, and no rule is run" with scenarios {
  with_rules(passing_rule, () => {
    write_file("bad", "a\n no")
    write_file("leaf.txt", "")
    expect run_command("rules x") == refusal("x: no such file or folder")
    expect run_command("bad leaf.cfg") == refusal("bad:1:1: expected \"rule\"")
    expect run_command(each("rules leaf.cfg bad", "rules leaf.cfg -d bad"))
      == refusal("bad:2:2: expected a setting after \"no\"")
    expect run_command("rules leaf.cfg leaf.txt")
      == refusal("leaf.cfg and leaf.txt both name the device leaf")
    expect run_command("rules").exit_code == 2
  })
}

test "files in different folders can't name the same device" with scenarios {
  configs: List<(Text, Text)> = [("old/s.cfg", "hostname s\n"), ("new/s.cfg", "hostname s\n")]
  with_files("rule \"r\"\n  assert 1 == 1\n", configs, none, () => {
    expect run_command("rules old/s.cfg new/s.cfg")
      == refusal("old/s.cfg and new/s.cfg both name the device s")
  })
}

test "a named wildcard in vlans() is refused, and so is a star outside it" with scenarios {
  (condition, column) = each(
    ("vlans(device[leaf][vlan <id> $]) == 10", 28),
    ("vlans(10) == device[leaf][vlan * $]", 35),
  )
  with_rules("rule \"r\"\n  assert {condition}", () => {
    expect run_command("rules leaf.cfg") == refusal(
      "rules:2:{column}: a wildcard can match many things, so use for, any, all or count"
    )
  })
}

test "a change that's joined on with its byte-order mark takes effect" with scenarios {
  with_rules(passing_rule, () => {
    write_file("leaf.cfg", "no lldp\n\u{feff}lldp\n")
    ran = run_command("rules leaf.cfg")
    expect ran.exit_code == 1 and ran.stdout.contains("leaf.cfg:2:1: lldp")
  })
}

test "UTF-16 is refused even without a byte-order mark" with scenarios {
  with_rules("rule \"r\"\n assert device[leaf][cdp] is missing", () => {
    write_file("leaf.cfg", "c\u{0}d\u{0}p\u{0}\n\u{0}")
    expect run_command("rules leaf.cfg") == refusal("leaf.cfg:1:2: this isn't UTF-8 text")
  })
}

test "a lone CR can't hide an assertion in a comment" with scenarios {
  with_rules("rule \"r\"\n assert 1 == 1\n # why\r assert 1 == 2\n", () => {
    expect run_command("rules leaf.cfg")
      == refusal("rules:3:1: lines have to end with LF or CR LF, and not with CR alone")
  })
}

test "a second defaults file is refused, and doesn't replace the first" with scenarios {
  with_rules(passing_rule, () => {
    write_file("site", "")
    ran = run_command("rules leaf.cfg --defaults defaults {each("--defaults", "-d")} site")
    expect ran.exit_code == 2 and ran.stdout.is_empty() and ran.stderr.contains("was given twice")
  })
}

test "a configuration can't send control codes to the terminal" with scenarios {
  with_rules(passing_rule, () => {
    write_file("leaf.cfg", "lldp \u{1b}[2J")
    expect run_command("rules leaf.cfg").stdout.contains("leaf.cfg:1:1: lldp \u{fffd}[2J\n")
  })
}

test "a reader that goes away ends the tool with 141" with scenarios {
  with_rules(passing_rule, () => {
    process = start_command("rules leaf.cfg")
    process.close_output()
    expect process.wait_for_exit(1m) == 141
  })
}

const example_rules: [u8] = embed "../example/network.rules"
const example_defaults: [u8] = embed "../example/defaults.cfg"
const example_configs = embed "../example/configs/"
const readme: [u8] = embed "../README.md"

// Returns whether README.md has some lines as an indented block.
fn readme_shows(text: Str) -> Bool {
  readme.contains(
    text.lines().map(line => if line.is_empty() { "" } else { "    {line}" }).join("\n")
  )
}

test "the example's two mistakes are found, and README.md shows that report" with scenarios {
  names = example_configs.map(config => "example/configs/{config.0}")
  var files: List<(Str, [u8])> = [
    ("example/network.rules", example_rules),
    ("example/defaults.cfg", example_defaults),
  ]
  for at, (_, contents) in example_configs { files.push((names[at], contents)) }
  on_machine(files, () => {
    ran = run_command("example/network.rules {names.join(" ")} -d example/defaults.cfg")
    expect readme_shows(ran.stdout)
    expect ran.exit_code == 1
    expect ran.stdout.lines().filter(line => not line.is_empty() and not line.starts_with(" ")) == [
      "FAIL  Both ends of a cable agree on packet size (2 checks, 1 failure)",
      "FAIL  LLDP is running (3 checks, 1 failure)",
      "PASS  Each switch has its own name and two time servers (6 checks)",
      "PASS  Trunks carry the management VLAN, and say where they go (8 checks)",
      "PASS  Both ends of a trunk carry the same VLANs (2 checks)",
      "PASS  Each VLAN on a trunk is defined on its switch (4 checks)",
      "SKIP  No SNMP community has a well-known name (0 checks)",
      "7 rules on 3 devices: 4 passed, 1 skipped, 2 failed",
    ]
  })
}

test "README.md's rule for two sections fails if either has a line that the other lacks"
    with scenarios {
  rules = """
    rule "Both switches have the same access list"
      let mine = device[leaf1][ip access-list X]
      let theirs = device[leaf2][ip access-list X]
      for line in mine[*] where line is written
        assert theirs[\{line}] is written and mine[\{line}] == theirs[\{line}]
      for line in theirs[*] where line is written
        assert mine[\{line}] is written
    """
  expect readme_shows(rules)

  lists: List<Text> = [" 10 permit a", " 10 permit b", " 10 permit a\n 20 deny b"]
  (mine, theirs) = (lists[each(0..3)], lists[each(0..3)])
  configs: List<(Text, Text)> = [
    ("leaf1", "ip access-list X\n{mine}"),
    ("leaf2", "ip access-list X\n{theirs}"),
  ]
  with_files(rules, configs, "vlan 1", () => {
    expect run_command("rules leaf1 leaf2 -d defaults").exit_code
      == if mine == theirs { 0 } else { 1 }
  })
}
