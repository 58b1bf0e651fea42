// Tests the memory that a rule needs if it compares each member with every other.
import tasks
import ./fixtures { network_of }
import ./interpreter
import ./parser

const addresses = "device[a][port *][ip address *]"
const port_count = 300

// Returns the verdict of a rule on a switch whose ports each have their own address. It fails if
// that takes more than 5 MB, where keeping a fact for each pair of ports takes over 20.
fn verdict_of(body: Str) -> Text {
  text = List.filled_by(port_count, port => "port {port}\n ip address 10.{port}\n").join("")
  network = network_of([("a", text)])
  rule = parser.parse("rule \"r\"\n {body}")[0]
  tasks.isolated(
    limits: tasks.Limits { memory: 5_000_000 },
    () => copy interpreter.run(rule, network).verdict().name,
  )
}

const copies = "count(b in {addresses} where b == a)"

test "for needs little memory to find that no address is used twice" {
  expect verdict_of("for a in {addresses}\n  assert {copies} == 1") == "passed"
}

test "all needs little memory to find that no address is used twice" {
  expect verdict_of("assert all(a in {addresses}: {copies} == 1)") == "passed"
}
