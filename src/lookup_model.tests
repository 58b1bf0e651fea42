// Compares lookups, as the report shows them on generated files, with a plain model that's written
// from the spec. The model replays each line in order, and shares no code with the program.
import ./fixtures { file_and_line, is_citation, report_of }

// With only two words, lines often repeat, extend and negate each other.
type Word = x | y
data Words { first: Word, second: Word?, third: Word? }

fn Words.list(self) -> List<Text> {
  var words: List<Text> = [@first.name]
  if @second is some(word) { words.push(word.name) }
  if @third is some(word) { words.push(word.name) }
  words
}

table Spot | headings: Str     | path: Str {
  top      | ""                | ""
  port     | "port a/"         | "[port a]"
  queue    | "port a/queue 1/" | "[port a][queue 1]"
  other    | "port b/"         | "[port b]"
}

// These are in order of precedence.
table DefaultSpot | headings: Str {
  any_queue       | "port */queue */"
  named_port      | "port a/"
  any_port        | "port */"
  everywhere      | ""
}

table enclosing(spot: Spot) -> List<Spot> {
  :top   => [:top]
  :port  => [:port, :top]
  :queue => [:queue, :port, :top]
  :other => [:other, :top]
}

table applicable(spot: Spot) -> List<DefaultSpot> {
  :top   => [:everywhere]
  :port  => [:named_port, :any_port, :everywhere]
  :queue => [:any_queue, :named_port, :any_port, :everywhere]
  :other => [:any_port, :everywhere]
}

data Entry { is_no: Bool, words: Words }
data ModelLine { headings: Text, is_no: Bool, words: List<Text>, number: Int }
data ModelFile { name: Text, text: Text = "", lines: List<ModelLine> = [] }

fn ModelFile.as_files(self) -> List<(Str, Str)> { [(@name, @text)] }

// Adds a line to the text, under a fresh copy of its headings.
fn ModelFile.add_text(edit self, headings: Str, line: Str) {
  var indent = ""
  for heading in headings.split('/').filter(part => not part.is_empty()) {
    @text += "{indent}{heading}\n"
    indent += " "
  }

  @text += "{indent}{line}\n"
}

// Writes a line, and applies it.
fn ModelFile.write(edit self, headings: Str, words: [Text], is_no: Bool = false) {
  @add_text(headings, "{if is_no { "no " } else { "" }}{words.join(" ")}")
  if is_no {
    @lines.retain(line => {
      is_covered = if line.is_no { line.words == words } else { line.words.starts_with(words) }
      not (line.headings == headings and is_covered)
    })
  }

  is_repeat =
    @lines.any(line => line.headings == headings and line.words == words and not line.is_no)
  number = @text.count("\n")
  if not is_repeat { @lines.push(ModelLine { headings, is_no, words, number }) }
}

// Compares the words that both have. A star in the name stands for any word.
fn agrees(name: [Text], words: [Text]) -> Bool {
  for index, word in words.first_items(name.size) {
    if name[index] != "*" and name[index] != word { return false }
  }

  true
}

// Returns the lines under some headings that set a name, or else those that turn it off.
fn ModelFile.deciding(self, headings: Str, name: [Text], is_exact: Bool) -> List<ModelLine> {
  relevant = @lines.filter(line => {
    is_named = if is_exact { line.words.size == name.size } else { line.words.size >= name.size }
    is_broad = line.is_no and line.words.size < name.size
    line.headings == headings and (is_named or is_broad) and agrees(name, line.words)
  })

  if relevant.all(line => line.is_no) { relevant } else { relevant.filter(line => not line.is_no) }
}

// Returns where a setting is looked for, nearest first, as a file, its headings and what it's
// called.
fn searched(device: ModelFile, standard: ModelFile, spot: Spot) -> List<(ModelFile, Text, Text)> {
  var places = List<(ModelFile, Text, Text)>()
  for each in enclosing(spot) { places.push((device, each.headings, "an enclosing section")) }
  for each in applicable(spot) { places.push((standard, each.headings, "the defaults")) }
  places
}

// Returns the state, and then the lines that it came from.
fn modeled(
  device: ModelFile,
  standard: ModelFile,
  spot: Spot,
  name: [Text],
  is_exact: Bool,
) -> List<Text> {
  for index, (file, headings, origin) in searched(device, standard, spot) {
    lines = file.deciding(headings, name, is_exact)
    is_off = (lines.first() else continue).is_no
    state = match (index, is_off) {
      (0, false) => "written"
      (0, true) => "negated"
      (_, false) => "inherited from {origin}"
      (_, true) => "inherited from {origin}, and turned off"
    }

    return [state] + lines.map(line => "{file.name}:{line.number}")
  }

  ["missing"]
}

// Returns the lines that may replace an inherited one, from the nearest section that has any.
fn modeled_rivals(
  device: ModelFile,
  standard: ModelFile,
  spot: Spot,
  name: [Text],
  is_exact: Bool,
) -> List<Text> {
  if name.size < 2 or is_exact { return [] }
  places = searched(device, standard, spot)
  source = places.find_where(((file, headings, _)) => {
    not file.deciding(headings, name, is_exact).is_empty()
  }) else return []

  inherited = places[source].0.deciding(places[source].1, name, is_exact)
    .filter(line => not line.is_no and line.words.size == name.size)
  for (file, headings, _) in places[..source] {
    rivals = file.lines.filter(line => {
      line.headings == headings and not line.is_no and inherited.any(whole => {
        kept = whole.words[..whole.words.size - 1]
        line.words.starts_with(kept) and line.words.size > kept.size
      })
    })

    if not rivals.is_empty() { return rivals.map(line => "{file.name}:{line.number}") }
  }

  []
}

// Returns the inherited line, if there is one, that a name's longer "no" lines leave on.
fn modeled_remnant(
  device: ModelFile,
  standard: ModelFile,
  spot: Spot,
  name: [Text],
  is_exact: Bool,
) -> List<Text> {
  var nearer = List<ModelLine>()
  for (file, headings, _) in searched(device, standard, spot) {
    lines = file.deciding(headings, name, is_exact)
    if lines.is_empty() { continue }
    is_partial = lines.all(line => line.is_no and line.words.size > name.size)
    if nearer.is_empty() and not is_partial { return [] }

    for line in lines {
      is_covered = nearer.any(no => line.words.starts_with(no.words))
      if not line.is_no and not is_covered { return ["{file.name}:{line.number}"] }
    }

    nearer.append(file.lines.filter(line => line.headings == headings and line.is_no))
  }

  []
}

fn cited_as(output: Str, remark: Str) -> List<Text> {
  output.lines().filter(line => line.ends_with("({remark})")).map(line => file_and_line(line))
}

// Returns the state that a report gives for a path, and then the lines that it came from.
fn reported(output: Str, path: Str) -> List<Text> {
  var found = List<Text>()
  for line in output.lines() {
    if line.starts_with("    {path}: ") { found.push(line.cut_text(" is ").1 else "") }
    is_context = line.ends_with(")") and not line.ends_with("(inherited from here)")
    if is_citation(line) and not is_context { found.push(file_and_line(line)) }
  }

  found
}

// The check has no answer just if there are rivals, and then the report cites one of them.
fn expect_rivals(output: Str, rivals: [Text], message: Str = "a nearer line may replace") {
  expect output.contains(message) == not rivals.is_empty()
  cited = cited_as(output, "may replace it")
  expect cited.size == min(rivals.size, 1) and cited.all(line => rivals.has(line))
}

fn files_of(written: [(Spot, Entry)], offered: [(DefaultSpot, Entry)]) -> (ModelFile, ModelFile) {
  var device = ModelFile { name: "a.cfg", text: "port a\n queue 1\nport b\n" }
  for (spot, entry) in written { device.write(spot.headings, entry.words.list(), entry.is_no) }
  var standard = ModelFile { name: "defaults.cfg" }
  for (spot, entry) in offered {
    standard.write(spot.headings, entry.words.list(), entry.is_no)
  }

  (device, standard)
}

test "each setting's state and citations match the model" (
  written: List<(Spot, Entry)>,
  offered: List<(DefaultSpot, Entry)>,
  asked: Words,
) {
  (device, standard) = files_of(written, offered)

  // A drawn name seldom matches the whole of an inherited line, so ask about each line too.
  var names = Set.of((device.lines + standard.lines).map(line => line.words))
  _ = names.add(asked.list())
  for name in names {
    for spot in Spot.all {
      for is_exact in [false, true] {
        path = "device[a]{spot.path}[{name.join(" ")}{if is_exact { " $" } else { "" }}]"
        output = report_of("assert {path} is on and 1 == 2", device.as_files(), standard.text)
        expect reported(output, path) == modeled(device, standard, spot, name, is_exact)
        expect_rivals(output, modeled_rivals(device, standard, spot, name, is_exact))
        remnant = modeled_remnant(device, standard, spot, name, is_exact)
        expect cited_as(output, "isn't turned off") == remnant
        expect output.contains("turns off only a part") == not remnant.is_empty()
      }
    }
  }
}

fn passes(device: ModelFile, standard: ModelFile, condition: Str) -> Bool {
  report_of("assert {condition}", device.as_files(), standard.text).starts_with("PASS")
}

// This is the harm, and it needs no model: a feature passes as off while some of it is running.
test "if a whole line is on, no name that it begins with passes as off" (
  written: List<(Spot, Entry)>,
  offered: List<(DefaultSpot, Entry)>,
) {
  (device, standard) = files_of(written, offered)
  for words in Set.of((device.lines + standard.lines).map(line => line.words)) {
    for spot in Spot.all {
      section = "device[a]{spot.path}"
      if not passes(device, standard, "{section}[{words.join(" ")} $] is on") { continue }
      for size in 1..=words.size {
        path = "{section}[{words[..size].join(" ")}]"
        expect not passes(device, standard, "{path} is off or {path} is not on")
      }
    }
  }
}

// This is the harm, and it needs no model: a rule that forbids a line passes though it's there.
test "a line that's in the file is never missing, however its text gets into the brackets" (
  written: List<(Spot, Entry)>,
) {
  (device, standard) = files_of(written, [])
  for (spot, entry) in written {
    text = "{if entry.is_no { "no " } else { "" }}{entry.words.list().join(" ")}"
    section = "device[a]{spot.path}"
    bodies = [
      "assert {section}[\{\"{text}\"}] is missing",
      "assert {section}[\{\" {text.replace(" ", "\t")}\"} $] is missing",
      "assert {section}[\\{text}] is missing",
      "assert {section}[\{\"{text[..1]}\"}{text[1..]}] is missing",
    ]

    for body in bodies {
      expect report_of(body, device.as_files(), standard.text).starts_with("FAIL")
    }
  }
}

// This is the harm: a rule that forbids some words passes, because they're in a second pair of
// brackets.
test "a line is an empty section, unless the inner brackets are about the rest of it" (
  name: Words,
  rest: Entry,
  other: Words,
  spot: Spot,
) {
  words = rest.words.list()
  var (plain, standard) = files_of([], [])
  named = "group {name.list().join(" ")}"  // The inner brackets can't inherit this line itself.
  line = "{named} {if rest.is_no { "no " } else { "" }}{words.join(" ")}"
  plain.add_text(spot.headings, line)
  var heading = copy plain
  heading.add_text("{spot.headings}{line}/", "nested")

  outer = "device[a]{spot.path}[{named}"
  for inner in List.filled_by(words.size, last => copy words[..last + 1]) + [other.list()] {
    for is_exact in [false, true] {
      is_on_the_line = if is_exact { words == inner } else { words.starts_with(inner) }
      (start, end) = ("[{inner.join(" ")}", if is_exact { " $]" } else { "]" })
      bodies = [
        "assert {outer}]{start}{end} is missing",
        "for line in {outer}*]\n  assert line{start}{end} is not on",
        "assert count(line in optional {outer}*]{start}*{end}) == 0",
      ]

      for body in bodies {
        output = report_of(body, plain.as_files(), standard.text)
        expect output.starts_with(if is_on_the_line { "FAIL" } else { "PASS" })
        expect output.contains("the next words are on this line") == is_on_the_line
        expect report_of(body, heading.as_files(), standard.text).starts_with("PASS")
      }
    }
  }
}

// Writes a line for a group, which may be a heading, and then "no" lines that begin with its name
// or with all its words.
fn ModelFile.write_group(edit self, spot: Spot, group: Group, negated: [Words]) {
  line = "group a{if group.has_value { " 1" } else { "" }}"
  @add_text(spot.headings, line)
  if group.is_heading { @add_text("{spot.headings}{line}/", "nested") }
  for words in negated {
    start = if group.is_negated_in_full { line[..] } else { "group a" }
    @add_text(spot.headings, "no {start} {words.list().join(" ")}")
  }
}

data Group { has_value: Bool, is_heading: Bool, is_negated_in_full: Bool }

// This is the harm, and it needs no model: a second pair of brackets gets around a "no" line.
test "what's negated in one pair of brackets never passes as on, or as missing, in two" (
  written: List<(Spot, Entry)>,
  offered: List<(DefaultSpot, Entry)>,
  spot: Spot,
  group: Group,
  negated: List<Words>,
  asked: Words,
) {
  var (device, standard) = files_of(written, offered)
  device.write_group(spot, group, negated)
  section = "device[a]{spot.path}"
  start = if group.has_value and group.is_negated_in_full { "group a 1" } else { "group a" }
  for inner in Set.of((negated + [asked]).map(words => words.list().join(" "))) {
    if not passes(device, standard, "{section}[{start} {inner}] is negated") { continue }
    conditions = [
      "{section}[group a][{inner}] is on",
      "{section}[group a][{inner}] is missing",
      "all(line in {section}[group *]: line[{inner}] is not off)",
      "count(line in optional {section}[group *][{inner}*]) >= 0",
    ]

    for condition in conditions { expect not passes(device, standard, condition) }
  }
}

// Returns the first "no" line that goes on from one of `starts` with words about `inner`.
fn modeled_beside(
  lines: [ModelLine],
  starts: [[Text]],
  inner: [Text],
  is_exact: Bool,
) -> List<Text> {
  for line in lines {
    for start in starts {
      rest = line.words.strip_prefix(start) else continue
      is_too_long = is_exact and rest.size > inner.size
      if not rest.is_empty() and not is_too_long and agrees(inner, rest) {
        return ["a.cfg:{line.number}"]
      }
    }
  }

  []
}

test "looking inside a line has no answer just if a no line beside it goes on to the setting" (
  words: Words,
  is_heading: Bool,
  negated: List<(Spot, Words, Words)>,
  spot: Spot,
  asked: Words,
) {
  // The "no" lines come first, so they don't remove the line itself.
  var (device, standard) = files_of([], []), beside = List<ModelLine>()
  for (where_written, first, second) in negated {
    for no in [first.list(), first.list() + second.list()] {
      device.add_text(where_written.headings, "no group {no.join(" ")}")
      line = ModelLine { headings: "", is_no: true, words: no, number: device.text.count("\n") }
      if where_written == spot { beside.push(line) }
    }
  }

  whole = words.list()
  line = "group {whole.join(" ")}"
  device.add_text(spot.headings, line)
  if is_heading { device.add_text("{spot.headings}{line}/", "nested") }

  for size in 0..=whole.size {
    outer = "device[a]{spot.path}[group {whole[..size].join(" ")}]"
    for inner in [asked.list(), asked.list() + ["*"]] {
      for is_exact in [false, true] {
        path = "{outer}[{inner.join(" ")}{if is_exact { " $" } else { "" }}]"
        is_wild = inner.has("*")
        condition = if is_wild { "count(x in optional {path}) == 0" } else { "{path} is missing" }
        output = report_of("assert {condition}", device.as_files(), standard.text)

        // The rest of a plain line comes first.
        rest = whole[size..]
        fits = if is_exact { rest.size == inner.size } else { rest.size >= inner.size }
        if not is_heading and fits and agrees(inner, rest) {
          expect output.contains("the next words are on this line")
          continue
        }

        expected = modeled_beside(beside, [whole[..size], whole[..]], inner, is_exact)
        expect cited_as(output, "may turn it off") == expected
        expect output.contains("join the two pairs of brackets") == not expected.is_empty()
        expect output.starts_with("PASS") == expected.is_empty()
      }
    }
  }
}

// Returns the name of each member of a selection, or none if a wildcard has no answer.
fn members(device: ModelFile, standard: ModelFile, path: Str) -> List<Text>? {
  output =
    report_of("for member in optional {path}\n  assert 1 == 2", device.as_files(), standard.text)
  if output.starts_with("FAIL") and not output.contains("this is false") { return none }
  output.lines()
    .filter(line => line.starts_with("    member: "))
    .filter_map(line => line.cut_text(" is ").0.cut_last('>').1.map(name => copy name.trim()))
}

// Returns each way to put a star in place of one word, in the start of a line of a file.
fn wildcards_for(file: ModelFile) -> Set<List<Text>> {
  var wildcards = Set<List<Text>>()
  for line in file.lines {
    for size in 1..=line.words.size {
      for star in 0..size {
        var words = copy line.words[..size]
        words[star] = "*"
        _ = wildcards.add(words)
      }
    }
  }

  wildcards
}

// Returns the names that a wildcard matches in some lines, in their order.
fn names_in(lines: [ModelLine], wildcard: [Text], is_exact: Bool) -> List<Text> {
  size = wildcard.size
  lines
    .filter(line => if is_exact { line.words.size == size } else { line.words.size >= size })
    .filter(line => agrees(wildcard, line.words))
    .map(line => line.words[..size].join(" "))
}

// This is the harm: a wildcard skips a default that's on, or selects one that was turned off.
test "a wildcard agrees with each default's name when that's spelled out" (
  written: List<(Spot, Entry)>,
  offered: List<(DefaultSpot, Entry)>,
  spot: Spot,
  is_exact: Bool,
) {
  var (device, standard) = files_of(written, offered)

  // A lone star matches headings too, so the model needs them. A line in each keeps it a heading.
  port = ModelLine { headings: "", is_no: false, words: ["port", "a"], number: 1 }
  queue = ModelLine { headings: "port a/", is_no: false, words: ["queue", "1"], number: 2 }
  device.lines = [port, queue] + device.lines
  for each in Spot.all { device.write(each.headings, ["description"]) }

  applying = standard.lines.filter(line => applicable(spot).any(at => at.headings == line.headings))
  (start, end) = ("device[a]{spot.path}[", if is_exact { " $]" } else { "]" })
  for wildcard in wildcards_for(standard) {
    defaults = names_in(applying, wildcard, is_exact)
    has_answer = modeled_rivals(device, standard, spot, wildcard, is_exact).is_empty()
      and defaults.all(name => passes(device, standard, "{start}{name}{end} is not missing"))

    // Besides the defaults, only the nearest section that mentions the wildcard gives it names.
    places = searched(device, standard, spot)
    (file, headings, _) = places.first_where(
      place => not place.0.deciding(place.1, wildcard, is_exact).is_empty()
    ) else continue
    nearest = file.lines.filter(line => line.headings == headings)
    nearest_on = names_in(nearest.filter(line => not line.is_no), wildcard, is_exact)

    for (no, state) in [("", "on"), ("no ", "off")] {
      selected = members(device, standard, "{start}{no}{wildcard.join(" ")}{end}")
      expect (selected is not none) == has_answer
      if not has_answer { continue }

      first = names_in(nearest, wildcard, is_exact)
        .filter(name => nearest_on.has(name) == (state == "on"))
      added = defaults.filter(name => passes(device, standard, "{start}{name}{end} is {state}"))
      expect selected == Set.of(first + added).keys()
    }
  }
}

// The wildcard inherits several lines, and no nearer line ends in `old` to stop it.
test "a wildcard's rival is from the nearest section that has one" (
  written: List<(Spot, Entry)>,
  offered: List<(DefaultSpot, Entry)>,
  source: DefaultSpot,
) {
  var (device, standard) = files_of(written, offered)
  for word in Word.all { standard.write(source.headings, [word.name, "old"]) }
  for spot in Spot.all {
    output = report_of(
      "for line in device[a]{spot.path}[* old]\n  assert 1 == 1",
      device.as_files(),
      standard.text,
    )
    rivals = ["*", "x", "y"].map(word => {
      modeled_rivals(device, standard, spot, [word, "old"], is_exact: false)
    })

    // If the wildcard has no rival itself, it goes on to try the two defaults' names.
    if rivals[0].is_empty() and rivals.first_where(lines => not lines.is_empty()) is some(first) {
      expect_rivals(output, first, "matches a default that may no longer hold")
    } else {
      expect_rivals(output, rivals[0])
    }
  }
}

// Writes a line in one of the places that a queue inherits from, where 0 is the queue itself.
// Returns where the line is.
fn write_at(edit device: ModelFile, edit standard: ModelFile, distance: Int, line: Str) -> Text {
  (owner, headings, _) = searched(device, standard, :queue)[distance]
  edit file = if owner.name == device.name { device } else { standard }
  file.add_text(headings, line)
  "{file.name}:{file.text.count("\n")}"
}

// This is the harm, and it doesn't use the model's rule.
test "a line whose last word is replaced never passes as on, and both lines are shown" (
  start: Words,
  more: List<Word>,
) {
  kept = start.list().join(" ")
  replacement = "{kept} new {more.map(word => word.name).join(" ")}"
  queue = "device[a]{Spot.queue.path}"
  bodies = [
    "assert {queue}[{kept} old] is on",
    "assert not {queue}[{kept} old] is off",
    "if {queue}[{kept} old] is on\n  assert 1 == 1",
    "assert count(line in optional {queue}[{kept} o*]) == 1",
  ]

  for far in 1..enclosing(:queue).size + applicable(:queue).size {
    for near in 0..far {
      var (device, standard) = files_of([], [])
      inherited = write_at(edit device, edit standard, far, "{kept} old")
      nearer = write_at(edit device, edit standard, near, replacement)
      for body in bodies {
        output = report_of(body, device.as_files(), standard.text)
        expect output.starts_with("FAIL")
        expect cited_as(output, "inherited from here") == [inherited]
        expect cited_as(output, "may replace it") == [nearer]
      }
    }
  }
}
