fn mistake_in(text: Str) -> Text {
  _ = parse(text) catch e { return "{e.position.line}:{e.position.column}: {e.message}" }
  "none"
}

// Returns the mistake in a rule with these statements, which start at line 2, column 2.
fn mistake_in_rule(body: Str) -> Text { mistake_in("rule \"r\"\n {body.replace("\n", "\n ")}") }

test "a file has rules, each with indented statements" {
  rules = parse("""
    # Comments can go anywhere.
    rule "one"  # here too
      assert device[a] is on

      assert (device[a] is on
    or device[b] is on), "a message"
    rule "two"
    \tassert device[a][description #1 \\* $] is not missing
    """)
  expect rules.map(rule => "{rule.title} {rule.body.size}") == ["one 2", "two 1"]
}

test "a mistake in the layout has a position" {
  expect mistake_in("# nothing\n") == "1:1: there are no rules in this file"
  expect mistake_in(" rule \"r\"") == "1:2: a rule starts at the left margin"
  expect mistake_in("rule \"r\nx\"") == "1:6: this quote is never closed"
  expect mistake_in("rule \"r\"\nrule \"s\"")
    == "1:9: expected an indented statement under this line"
  expect mistake_in_rule("assert device[a] is on\n assert device[a] is on")
    == "3:3: this isn't indented like the statements above it"
  expect mistake_in_rule("assert device[a] is on on") == "2:25: expected the end of the line"
}

test "a mistake in a path or a test has a position" {
  expect mistake_in_rule("assert device[a") == "2:15: this \"[\" is never closed"
  expect mistake_in_rule("assert device[ ] is on") == "2:15: these brackets are empty"
  expect mistake_in_rule("assert device[a?] is on") == "2:17: to match a literal ?, write \\?"
  expect mistake_in_rule("assert device[a][no cdp] is on")
    == "2:18: leave out \"no\", and test the setting with \"is negated\""
  expect mistake_in_rule("assert device[a] is set")
    == "2:22: expected written, negated, inherited, missing, on or off"
}

test "endless nesting is a mistake, and not a crash" {
  expect mistake_in_rule("assert " + each("(", "not ").repeat(100_000))
    .ends_with("nests too deeply")
}

test "a mistake in a comparison has a position" {
  expect mistake_in_rule("assert device[a] = 1")
    == "2:19: expected is, ==, !=, <, <=, >, >=, in, matches or contains"
  expect mistake_in_rule("assert 1 == {each("10.0.0.1", "10G", "9".repeat(20))}")
    == "2:14: this isn't a whole number of at most 64 bits, so put it in quotes"
  expect mistake_in_rule("assert 1 + 1 is on") == "2:9: only a setting or a device has a state"
  expect mistake_in_rule("assert 1 matches device[a]") == "2:19: expected text in double quotes"
  expect mistake_in_rule(`assert 1 matches "\*"`)
    == "2:20: a backslash here has to come before a quote or a backslash"
}

test "a name has to be new where it's bound, and in scope where it's used" {
  expect mistake_in_rule("let a = 1\nlet a = 2") == "3:6: the name \"a\" is already in use"
  expect mistake_in_rule("let device = 1") == "2:6: \"device\" is a keyword"
  expect mistake_in_rule("if 1 == 1\n let a = 1\nassert a == 1")
    == "4:9: nothing is named \"a\" here (text goes in double quotes)"
  expect mistake_in_rule("let a = 1\nassert a[mtu] == 1")
    == "3:10: only a section or a device has settings inside it"
  expect mistake_in_rule("assert " + "device[\{".repeat(100_000)).ends_with("nests too deeply")
}

test "wildcards are for selections, and a selection ends with one" {
  expect mistake_in_rule("assert device[a][port *][mtu] == 1")
    == "2:18: a wildcard can match many things, so use for, any, all or count"
  expect mistake_in_rule("for x in device[*][mtu]")
    == "2:11: a selection's last brackets need a wildcard: * or <name>"
  expect mistake_in_rule("for x in device[<a>][b <a>]") == "2:22: the name \"a\" is already in use"
  expect mistake_in_rule("for x in device[no *]") == "2:17: a device can't be turned off"
  expect mistake_in_rule("assert device[a][ no cdp] is on").contains("leave out \"no\"")
}

test "a question's names end with it, and its nesting is limited" {
  expect mistake_in_rule("assert any(x in (1): x == 1) and x == 1")
    .starts_with("2:35: nothing is named")
  expect mistake_in_rule("assert " + "count(x in ".repeat(100_000)).ends_with("nests too deeply")
}

test "vlans has one operand" {
  expect mistake_in_rule("assert vlans(1, 2) == 1") == "2:16: expected \")\""
  expect mistake_in_rule("assert vlans == 1").starts_with("2:9: nothing is named \"vlans\"")
  expect mistake_in_rule("assert " + "vlans(".repeat(100_000)).ends_with("nests too deeply")
}

test "a path that's all that's inside vlans may end with a star" {
  path = each("device[*]", "device[a][vlan * $]", "device[*][port *][no vlan 1*]")
  expect mistake_in_rule("assert vlans( {path}\n) == 1") == "none"
}

test "no other wildcard is allowed inside vlans" {
  (inside, column) = each(
    ("device[a][vlan <id> $]", 24),
    ("device[<a>][vlan * $]", 21),
    ("device[a][<a> *]", 24),
    ("device[*][vlan]", 21),
    ("device[a][vlan *] + 1", 24),
    ("1 + device[a][vlan *]", 28),
    ("device[a][vlan *], 1", 24),
    ("device[a][vlan \{device[*]} *]", 37),
  )
  expect mistake_in_rule("assert vlans({inside}) == 1")
    == "2:{column}: a wildcard can match many things, so use for, any, all or count"
}

test "an expression that can't be a set isn't selected from" {
  expect mistake_in_rule("let a = 1\nfor x in {each("a", "a + 1", `"1-3"`)}")
    == "3:11: expected a path or a list"
  expect mistake_in_rule("for x in {each("device[a][b] + 1", "device[*][b] + vlans(1)")}")
    == "2:11: a selection's last brackets need a wildcard: * or <name>"
}
