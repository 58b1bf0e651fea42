import ./fixtures { network_of }
import ./network { NotASection }
import ./parser
import ./values { Operator }

const leaf = """
  mtu 1500
  interface Ethernet1
    description to spine:Ethernet7
    mtu 9000
    no cdp enable
  interface Ethernet2
    description to spine:Ethernet8
    duplex full
    trunk vlans 10,20-29
  ntp server a prefer
  ntp server b
  no ntp server c
  no lldp
  """

const spine = """
  interface Ethernet7
    mtu 9000
  interface Ethernet8
    speed auto
  """

const standard = """
  lldp
  interface Ethernet*
    mtu 9214
    cdp enable
    duplex half
  """

fn rule_text(body: Str) -> Text { "rule \"r\"\n {body.replace("\n", "\n ")}" }

fn outcome_of(body: Str) -> Outcome {
  network = network_of([("leaf.cfg", leaf), ("spine.cfg", spine)], standard)
  run(parser.parse(rule_text(body))[0], network)
}

// Returns each failure of a rule, as the part of the rule that it points to, and its message.
fn failures(body: Str) -> List<Text> {
  text = rule_text(body)
  outcome_of(body).failures.map(failure => {
    "{text[failure.span.start..failure.span.end]}: {failure.message}"
  })
}

// Returns "true", "false", or why the condition has no answer, which has to be so for its opposite.
fn answer(condition: Str) -> Text {
  plain = outcome_of("assert {condition}, \"false\"").failures.map(failure => failure.message)
  opposite =
    outcome_of("assert not ({condition}), \"true\"").failures.map(failure => failure.message)
  if plain == opposite { plain.join("; ") } else { (plain + opposite).join(" and ") }
}

test "each state is told from the others, and from being on or off" {
  (path, expected) = each(
    ("device[leaf][interface Ethernet1][mtu]", "written on"),
    ("device[leaf][interface Ethernet1][cdp enable]", "negated off"),
    ("device[leaf][interface Ethernet2][mtu]", "inherited on"),
    ("device[leaf][interface Ethernet2][lldp]", "inherited off"),
    ("device[spine][interface Ethernet7][lldp]", "inherited on"),
    ("device[leaf][interface Ethernet1][speed]", "missing"),
    ("device[leaf]", "written on"),
    ("device[core]", "missing"),
  )
  wanted = each(Test.all).name
  expect answer("{path} is {wanted}") == "{expected.words().has(wanted)}"
}

test "and binds more tightly than or, and both stop once they have an answer" {
  expect answer("device[leaf] is on or device[leaf] is off and device[leaf] is off") == "true"
  expect answer("device[core] is on and device[core][mtu] is on") == "false"
  expect answer("device[core] is not on or device[core][mtu] is on") == "true"
}

test "a path through something that isn't there has no answer" {
  expect answer("device[core][mtu] is missing") == "no configuration was given for this device"
  expect failures(
    "assert device[leaf][interface Ethernet9][mtu] is inherited\nassert device[x] is on"
  )
    == [
      "device[leaf][interface Ethernet9]: this section is missing, so nothing can be looked up in it",
      "device[x] is on: this is false",
    ]
}

test "a default's value isn't taken to be on when the port may have replaced it" {
  expect answer("device[leaf][interface Ethernet1][duplex half] is on") == "true"
  expect answer("device[leaf][interface Ethernet2][duplex half] is on").starts_with("a nearer line")
}

test "a no line beside a section only decides the message if the brackets have no other doubt" {
  text = "port 1\n speed 100\n no ip a\nno port 1 speed\nno port 1 ip\nno port 1 mtu"
  network = network_of([("a", text)], "speed auto\nip b")
  (condition, start) = each(
    ("device[a][port 1][speed auto] is on", "a nearer line"),
    ("device[a][port 1][ip] is off", "a \"no\" line turns off only a part"),
    ("count(x in device[a][port 1][speed *]) == 1", doubtful_default_advice[..]),
    ("device[a][port 1][speed] == 100", beside_advice[..]),
    ("device[a][port 1][mtu] == 1500", beside_advice[..]),
    ("count(x in device[a][port 1][mtu *]) == 1", beside_advice[..]),
  )
  outcome = run(parser.parse(rule_text("assert {condition}"))[0], network)
  expect outcome.failures.map(failure => failure.message.starts_with(start)) == [true]
}

test "values are compared within a device and across devices" {
  port = "device[leaf][interface Ethernet1]"
  expect answer("{port}[mtu] == device[spine][interface Ethernet7][mtu]") == "true"
  expect answer("{port}[mtu] == device[spine][interface Ethernet8][mtu]") == "false"
  expect answer("{port}[mtu] - 7000 + -500 <= device[leaf][mtu]") == "true"
  expect answer("{port}[mtu] in (1500, 9000)") == "true"
  expect answer("{port}[description] matches \"to *:*\"") == "true"
  expect answer("{port}[cdp enable] == device[spine][interface Ethernet7][cdp enable]") == "false"
  expect answer("device[leaf][interface Ethernet2][trunk vlans] contains 25") == "true"
  expect answer("device[leaf] == \"leaf\"") == "true"
}

test "a value that's missing, on several lines or out of range has no answer" {
  expect answer("device[leaf][speed] == device[spine][speed]") == NoAnswer.missing.message
  expect answer("device[leaf][ntp server] != \"x\"") == NoAnswer.ambiguous.message
  expect answer("device[leaf][lldp] + 1 > 0") == NoAnswer.turned_off.message
  expect answer("9223372036854775807 + 1 > 0") == "this sum doesn't fit in 64 bits"
}

// Returns the messages of a rule's failures on the device a.
fn messages_on(text: Str, body: Str) -> List<Text> {
  run(parser.parse(rule_text(body))[0], network_of([("a", text)])).failures
    .map(each => each.message)
}

// This is the harm: a comparison seems to cover a section, and ignores what's in it. A plain line
// with the same words shows which checks have no answer for another reason.
test "however a section gets into a comparison, that has no answer" {
  (start, section) = each(
    ("", "device[a][list x]"),
    ("", "device[a][list x $]"),
    ("", "device[a][outer][list \{\"x\"}]"),
    ("let named = device[a][list x]\n", "named"),
    ("for item in (device[a][list x])\n ", "item"),
  )
  other = each(
    "\"\"",
    "\"x\"",
    "1",
    "vlans(1)",
    "device[a][list x]",
    "device[a][plain]",
    "device[a][off]",
    "device[a][absent]",
  )
  var conditions: List<Text> = [
    "{section} matches \"*\"",
    "{section} in (1, {other})",
    "{other} in (\"\", {section})",
    "any(n in (1): {section} == {other})",
  ]
  for operator in Operator.all.filter(operator => operator is not :matches) {
    conditions.push("{section} {operator.symbol} {other}")
    conditions.push("{other} {operator.symbol} {section}")
  }

  flat = "plain\nno off\nlist x\nouter\n list x"
  nested = "{flat}\n  permit\nlist x\n deny"
  for condition in conditions {
    body = "{start}assert {condition} or 1 == 1"
    reason = messages_on(flat, body).first() else "this is a section, so compare the lines under it"
    expect messages_on(nested, body) == [reason]
  }
}

test "a missing item leaves in with no answer, wherever it is in the list" {
  list = each("(1500, device[leaf][speed])", "(device[leaf][speed], 1500)")
  expect answer("device[leaf][mtu] in {list}") == NoAnswer.missing.message
}

// Returns the parts of the rule that its first failure cites.
fn cited(body: Str) -> List<Text> {
  text = rule_text(body)
  outcome_of(body).failures[0].facts.map(fact => copy text[fact.span.start..fact.span.end])
}

test "a name stands for a place or a value, and braces put it in a path" {
  expect failures("""
    let number = 3 + 4
    let port = device[spine][interface Ethernet\{number}]
    let mtu = port[mtu]
    assert mtu is written and mtu == 9000
    assert device[leaf][mtu \{"*"}] is missing and device[leaf][\{"ntp server"} b] is on
    """)
    .is_empty()
  expect answer(`device[leaf][vlan {device[leaf][speed]}] is on`) == NoAnswer.missing.message
  expect answer(`device[leaf][mtu {" "}] is on`) == "the value in braces is empty"
}

test "a no that braces put first has no answer, as a written one is refused" {
  expect failures("for line in (\"no lldp\")\n assert device[leaf][\{line}] is missing")
    == ["[\{line}]: leave out \"no\", and test the setting with \"is negated\""]
  expect cited(`assert device[leaf][{"no lldp"}] is missing`) == ["device[leaf]"]
  expect answer(`device[leaf][description {"no lldp"}] is missing`) == "true"
}

test "a failure cites the names that it used and the conditions that led to it, and no others" {
  expect cited("""
    let unused = device[leaf][lldp]
    let mtu = device[leaf][mtu]
    let twice = mtu + mtu
    assert device[spine] is on
    if device[spine][lldp] is off
      assert 1 == 1
    else
      assert twice == mtu
    """)
    == ["device[spine][lldp]", "device[leaf][mtu]", "mtu + mtu"]
}

test "a name or a condition with no answer fails, and stops what depends on it" {
  expect outcome_of("let x = device[core][mtu]\nassert 1 == 2").failures.size == 1
  expect failures(
    "if device[leaf][speed] == 1\n assert 1 == 2\nelse\n assert 1 == 3\nassert 1 == 4"
  ) == ["device[leaf][speed] == 1: {NoAnswer.missing.message}", "1 == 4: this is false"]
}

test "a rule that reaches no assertion fails" {
  body = "if device[leaf][lldp] is on\n assert 1 == 1"
  expect failures(body) == ["rule \"r\": no assertion was reached, so this rule checked nothing"]
  expect cited(body) == ["device[leaf][lldp]"]
}

test "a loop binds each match, and the names in its wildcards" {
  outcome = outcome_of("""
    for port in device[leaf][interface *]
      for link in port[description to <peer>:*net<number>]
        let far = device[\{peer}][interface Ethernet\{number}]
        assert link == "spine:Ethernet7" or port == "Ethernet2"
        assert port[mtu] == far[mtu]
    """)
  expect outcome.checks == 4 and outcome.failures.size == 1
  expect failures(
    "for server in device[leaf][no ntp server *]\n assert server == \"c\" and server is negated"
  ).is_empty()
}

test "a loop goes over a list" {
  body = "for size in (1500, device[spine][interface Ethernet7][mtu])\n assert size > 2000"
  expect outcome_of(body).checks == 2 and cited(body) == ["size"]
  expect failures("for end in (device[leaf], device[spine])\n assert end[lldp] is on").size == 1
}

const advice = " (write \"optional\" if that's allowed)"

test "a wildcard that matches nothing fails, even if it matches on other devices" {
  expect failures("for x in device[core*]\n assert 1 == 1")
    == ["[core*]: this wildcard matches no device{advice}"]

  body = "for x in device[*][ntp server *]\n assert 1 == 1"
  expect failures(body) == ["[ntp server *]: this wildcard matches nothing{advice}"]
  expect outcome_of(body).checks == 2 and cited(body) == ["device[*][ntp server *]"]
}

test "a filter chooses members, and a failure cites why" {
  body =
    "for port in device[*][interface Ethernet<n>] where port[mtu] is inherited\n assert port == n"
  expect outcome_of(body).checks == 2 and cited(body) == ["port", "port[mtu]"]
}

test "a filter that leaves nothing fails, and so does one with no answer" {
  body = "for port in device[spine][interface *] where port[lldp] is off\n assert 1 == 1"
  expect failures(body) == ["where port[lldp] is off: this filter leaves nothing{advice}"]
  expect cited(body) == ["port", "port[lldp]", "port", "port[lldp]"]
  expect failures("for port in device[spine][interface *] where port[speed] == 1\n assert 1 == 1")
    == ["port[speed] == 1: {NoAnswer.missing.message}"]
}

test "an optional selection leaves a note where it would have failed" {
  (source, verdict) = each(
    ("device[*][ntp server *]", "passed"),
    ("device[spine][ntp server *]", "skipped"),
    ("device[core*]", "skipped"),
    ("device[*] where x is off", "skipped"),
  )
  outcome = outcome_of("for x in optional {source}\n assert 1 == 1")
  expect outcome.verdict().name == verdict and outcome.notes.size == 1
}

test "optional doesn't excuse a section that's missing" {
  expect failures("for x in optional device[leaf][router bgp][neighbor *]\n assert 1 == 1")
    == ["device[leaf][router bgp]: {NotASection.missing.message}"]
}

test "any, all and count ask about a selection" {
  ports = "port in device[*][interface *]"
  expect answer("any({ports}: port[mtu] == 1500)") == "true"
  expect answer("any({ports} where port[mtu] is written: port[mtu] == 1500)") == "false"
  expect answer("all({ports}: port[mtu] >= 1500)") == "true"
  expect answer("all({ports}: port[mtu] == 9000)") == "false"
  expect answer("count({ports} where port[mtu] == 9000) == 2") == "true"
  expect answer("count({ports} where port[mtu] == 1) == 0") == "true"
  expect answer("count(server in device[leaf][ntp server *]) == 2") == "true"
}

test "a question about an empty wildcard has no answer, unless it's optional" {
  (before, after, if_optional) = each(
    ("any(", ": 1 == 1)", "false"),
    ("all(", ": 1 == 2)", "true"),
    ("count(", ") == 0", "true"),
  )
  expect answer("{before}x in device[*][snmp *]{after}")
    .starts_with("this wildcard matches nothing")
  expect answer("{before}x in optional device[*][snmp *]{after}") == if_optional
  expect outcome_of("assert {before}x in optional device[*][snmp *]{after}").notes.size == 1
}

test "one member with no answer leaves the question with none" {
  expect answer("any(port in device[leaf][interface *]: port[mtu] == 9000 or port[speed] == 1)")
    == NoAnswer.missing.message
}

test "all cites its counterexamples, and count what it counted" {
  expect cited("assert all(port in device[leaf][interface *]: port[mtu] == 9000)")
    == ["port", "port[mtu]"]
  counted = "count(x in device[leaf][ntp server *])"
  expect cited("assert {counted} > 2") == ["x", "x", counted]
}

test "a place with no match is cited only if the answer rests on it" {
  servers = "x in optional device[*][ntp server *]"
  expect cited("assert any({servers}: x == 1)") == ["x", "x", "device[*][ntp server *]"]
  expect cited("assert not all({servers}: x != 1)") == ["x", "x", "device[*][ntp server *]"]
  expect cited("assert all({servers}: x == \"a\")") == ["x"]
  expect cited("for {servers}\n assert x == 1") == ["x"]
}

const trunk = "device[leaf][interface Ethernet2][trunk vlans]"

test "the other side of a set is read as a set" {
  expect answer(`vlans("30,31,32") == "30-32" and "all" != vlans("1-4093")`) == "true"
  expect answer("{trunk} contains vlans(\"none\") and vlans(vlans({trunk})) == {trunk}") == "true"
  expect answer(`vlans("except 10") contains "9-10"`) == "false"
  expect answer("vlans(10) == {each("0", `"add 10"`, "device[leaf]")}")
    == NoAnswer.not_vlans.message
  expect answer("vlans(10) != device[leaf][lldp]") == NoAnswer.turned_off.message
  expect answer("device[leaf][lldp] contains vlans(10)") == NoAnswer.turned_off.message
}

test "in reads each item as == would" {
  expect answer(`vlans(10) in ("20", "10-10")`) == "true"
  expect answer(`"1,2" in ("1-2", vlans(3))`) == "false"
  expect cited("assert vlans(10) in (20, 30)") == ["vlans(10)"]
  expect answer(`vlans(10) in (10, "x")`) == NoAnswer.not_vlans.message
}

test "a wildcard's member is read as the words that it matched" {
  lists = "list in device[leaf][interface Ethernet2][trunk vlans *]"
  expect answer("all({lists}: vlans(list) contains 25)") == "true"
  expect answer("all(x in device[leaf][m*]: vlans(x) == 1500)") == NoAnswer.not_vlans.message
}

test "a set has no order, and isn't text" {
  condition = each(
    "vlans(1) <= 1",
    `"x" > vlans(1)`,
    `vlans(1) matches "*"`,
    `device[leaf][vlan {vlans(1)}] is on`,
  )
  expect answer(condition) == NoAnswer.misplaced_set.message
}

test "let can name a set, and vlans can be a name" {
  expect failures("let vlans = vlans({trunk})\nassert vlans == vlans(vlans)").is_empty()
}

test "+ and - of sets go from left to right" {
  expect answer(`vlans("1-10") - "4-6" + 5 == "1-3,5,7-10"`) == "true"
  expect answer("{trunk} - vlans(10) == \"20-29\" and vlans(10) - {trunk} == \"none\"") == "true"
  expect answer(`1 + 2 + vlans(10) + 4 == "3-4,10"`) == "true"
  expect answer(`"1-2" + 3 + vlans(4) == "1-4"`) == NoAnswer.not_a_number.message
  expect answer("vlans(1) + 4095 == 1") == NoAnswer.not_vlans.message
  expect failures("for x in (1, vlans(3))\n assert x + 2 in (\"2-3\", 3)").is_empty()
}

test "a sum of numbers stops at its first term with no answer" {
  expect cited("assert device[leaf][speed] + device[core][mtu] == 1") == ["device[leaf][speed]"]
}

test "a selection takes the numbers of any expression that's a set, in ascending order" {
  source = each(`vlans("3,1")`, "set", "3 + vlans(1)", "{trunk} - vlans(\"all\") + set")
  outcome = outcome_of("let set = vlans(3) + 1\nfor id in {source}\n assert id < 0")
  expect outcome.failures.map(failure => failure.facts[0].finding)
    == [:meaning(:value(:number(1))), :meaning(:value(:number(3)))]
}

test "any, all and count ask about a set" {
  expect answer("any(id in vlans({trunk}): id == 25)") == "true"
  expect answer("all(id in vlans({trunk}): id >= 20)") == "false"
  expect answer("count(id in vlans({trunk}) where id > 25) == 4") == "true"
}

test "a question about an empty set has no answer, unless it's optional, and then cites the set" {
  (before, after) = each(("any(", ": 1 == 1)"), ("not all(", ": 1 == 2)"), ("count(", ") > 0"))
  empty = "{trunk} - vlans(\"all\")"
  expect answer("{before}id in {empty}{after}") == "this set is empty{advice}"

  body = "assert {before}id in optional {empty}{after}"
  expect outcome_of(body).notes.size == 1 and cited(body).has(trunk)
}

test "selecting from a list's item has no answer if that isn't a set" {
  body = "for item in (vlans(\"1-2\"), 3)\n for id in item\n  assert id < 3"
  expect outcome_of(body).checks == 2
  expect failures(body) == ["item: this isn't a set, so put it inside vlans()"]
}

const trunk_lists = "device[leaf][interface Ethernet2][trunk vlans *]"

test "a wildcard's set is used like any other" {
  expect answer("vlans({trunk_lists}) == {trunk} and 5 + vlans({trunk_lists}) - 10 == \"5,20-29\"")
    == "true"
  expect answer("vlans(vlans({trunk_lists})) in (10, \"10,20-29\")") == "true"
  expect answer("all(id in vlans({trunk_lists}): id >= 20)") == "false"
  expect answer("vlans({trunk_lists}) < 1") == NoAnswer.misplaced_set.message
}

test "a wildcard has no set if it matches nothing in any one place" {
  path = "device[leaf][interface *][trunk vlans *]"
  expect answer("vlans({path}) contains 10") == "this wildcard matches nothing"
  expect cited("assert vlans({path}) contains 10") == [path]
  expect answer("vlans(device[core*][vlan *]) == 1") == "this wildcard matches no device"
  expect answer("count(id in optional vlans({path})) == 0") == "this wildcard matches nothing"
}

test "a wildcard has no set if it has no answer, or a member isn't a whole list" {
  expect answer("vlans(device[leaf][interface Ethernet2][duplex *]) == 1")
    == doubtful_default_advice
  expect answer("vlans({each("device[*]", "device[leaf][ntp server *]")}) == 1")
    == NoAnswer.not_vlans.message
}

test "a rule that checks nothing cites each wildcard's members once" {
  set = "vlans({trunk_lists})"
  body = "for id in {set}\n if {set} contains 1\n  assert 1 == 1"
  expect cited(body).count(part => part == trunk_lists) == 2
}
