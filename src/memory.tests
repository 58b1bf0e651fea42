// Tests the memory that a rule needs if it compares each member with every other.
import tasks
import ./fixtures { network_of }
import ./interpreter
import ./parser

const addresses = "device[a][port *][ip address *]"
const port_count = 300

// Returns the verdict of a rule on a switch whose ports each have their own address and VLAN. It
// fails if that takes more than 5 MB, where keeping a fact for each pair of ports takes over 20.
fn verdict_of(body: Str) -> Text {
  var text = ""
  for port in 1..=port_count { text += "port {port}\n ip address 10.{port}\n vlan {port}\n" }
  network = network_of([("a", text)])
  rule = parser.parse("rule \"r\"\n {body}")[0]
  tasks.isolated(
    limits: tasks.Limits { memory: 5_000_000 },
    () => copy interpreter.run(rule, network).verdict().name,
  )
}

const copies = "count(b in {addresses} where b == a)"

test "a rule that compares every pair needs little memory, wherever the comparison is" {
  (body, expected) = each(
    ("for a in {addresses}\n  assert {copies} == 1", "passed"),
    ("assert all(a in {addresses}: {copies} == 1)", "passed"),
    ("assert all(a in {addresses}: {copies} == 2)", "failed"),
    ("assert any(a in {addresses}: {copies} == 1)", "passed"),
    ("assert any(a in {addresses}: {copies} == 2)", "failed"),
    ("assert all(a in {addresses}: all(b in {addresses}: b == a or b != a))", "passed"),
    ("assert count(a in {addresses} where {copies} == 1) == {port_count}", "passed"),
    ("assert count(a in {addresses} where {copies} > 1) == 0", "passed"),
    ("for a in {addresses} where {copies} == 1\n  assert a is on", "passed"),
    ("for a in optional {addresses} where {copies} > 1\n  assert a is off", "skipped"),
    ("if all(a in {addresses}: {copies} == 1)\n  assert 1 == 1", "passed"),
  )
  expect verdict_of(body) == expected
}

test "a rule that reads the same things again for each pair or member needs little memory" {
  ports = "device[a][port *]"
  condition = each(
    "count(b in {ports} where b[ip address] == a[ip address]) == 1",
    "count(b in {ports} where b[ip address] != first) > 0",
    "count(b in {ports} where vlans(b[vlan *]) != vlans(a[vlan *])) > 0",
    "vlans({ports}[vlan *]) contains a[vlan]",
    "count(id in vlans({ports}[vlan *]) where id == a[vlan]) == 1",
  )
  first = "let first = device[a][port 1][ip address]"
  expect verdict_of("{first}\n assert all(a in {ports}: {condition})") == "passed"
}
