import glob
import ./config
import ./fixtures { pattern_of }

test "wildcards capture, from the left, as little as they can" {
  expect Glob.parse("Ethernet*/*").capture("Ethernet1/2/3") == ["1", "2/3"]
  expect Glob.parse("a**b").capture("axb") == ["", "x"]
  expect Glob.parse("ab*bc").capture("abc") is none
}

test "a star that's added as a character is literal" {
  var builder = Builder.new()
  for character in " a*  b".chars { builder.add_char(character) }
  builder.add_wildcard()
  built = builder.finish(is_exact: false)
  expect built.matches(["a*", "bc"]) and not built.matches(["ab", "bc"])
}

type Letter = a | b | star

fn spell(letters: [Letter]) -> Text {
  letters.map(letter => if letter is :star { "*" } else { letter.name }).join("")
}

test "a glob agrees with the library's wildcards" (pattern: List<Letter>, text: List<Letter>) {
  expect Glob.parse(spell(pattern)).matches(spell(text))
    == glob.matches_wildcard(spell(pattern), spell(text))
}

fn mentions(pattern: Str, line: Str) -> Bool {
  pattern_of(pattern).is_mentioned_by(config.parse("test.cfg", line).lines[1])
}

test "a pattern matches whole words at the start of a line" {
  expect mentions("mtu", each("mtu", "mtu 9000", "no mtu", "no mtu 9000"))
  expect not mentions("mtu", each("mtu-ignore", "ip mtu 9000", "MTU 9000"))
  expect mentions("interface Eth*", "interface Ethernet1")
  expect not mentions("ntp server", "ntp")
}

test "an exact pattern ignores longer lines, and a shorter no line covers any pattern" {
  expect not mentions("ip routing $", each("ip routing vrf a", "no ip routing vrf a"))
  expect mentions(each("ntp server", "ntp server *", "ntp server $"), "no ntp")
}
