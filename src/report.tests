// Compares the report, on generated files, with a plain model that's written from the spec. The
// model replays each line in order, and shares no code with the program.
import ./fixtures { network_of }
import ./interpreter
import ./parser

// With only two words, lines often repeat, extend and negate each other.
type Word = x | y
data Words { first: Word, second: Word?, third: Word? }

fn Words.list(self) -> List<Text> {
  var words: List<Text> = [@first.name]
  if @second is some(word) { words.push(word.name) }
  if @third is some(word) { words.push(word.name) }
  words
}

table Spot | headings: Str     | path: Str {
  top      | ""                | ""
  port     | "port a/"         | "[port a]"
  queue    | "port a/queue 1/" | "[port a][queue 1]"
  other    | "port b/"         | "[port b]"
}

// These are in order of precedence.
table DefaultSpot | headings: Str {
  any_queue       | "port */queue */"
  named_port      | "port a/"
  any_port        | "port */"
  everywhere      | ""
}

table enclosing(spot: Spot) -> List<Spot> {
  :top   => [:top]
  :port  => [:port, :top]
  :queue => [:queue, :port, :top]
  :other => [:other, :top]
}

table applicable(spot: Spot) -> List<DefaultSpot> {
  :top   => [:everywhere]
  :port  => [:named_port, :any_port, :everywhere]
  :queue => [:any_queue, :named_port, :any_port, :everywhere]
  :other => [:any_port, :everywhere]
}

data Entry { is_no: Bool, words: Words }
data ModelLine { headings: Text, is_no: Bool, words: List<Text>, number: Int }
data ModelFile { name: Text, text: Text = "", lines: List<ModelLine> = [] }

// Writes a line under a fresh copy of its headings, and applies it.
fn ModelFile.write(edit self, headings: Str, entry: Entry) {
  var indent = ""
  for heading in headings.split('/').filter(part => not part.is_empty()) {
    @text += "{indent}{heading}\n"
    indent += " "
  }

  words = entry.words.list()
  @text += "{indent}{if entry.is_no { "no " } else { "" }}{words.join(" ")}\n"
  if entry.is_no {
    @lines.retain(line => {
      is_covered = if line.is_no { line.words == words } else { line.words.starts_with(words) }
      not (line.headings == headings and is_covered)
    })
  }

  is_repeat =
    @lines.any(line => line.headings == headings and line.words == words and not line.is_no)
  number = @text.count("\n")
  if not is_repeat {
    @lines.push(ModelLine { headings, is_no: entry.is_no, words, number })
  }
}

// Returns the lines under some headings that set a name, or else those that turn it off.
fn ModelFile.deciding(self, headings: Str, name: [Text], is_exact: Bool) -> List<ModelLine> {
  relevant = @lines.filter(line => {
    is_named = if is_exact { line.words == name } else { line.words.starts_with(name) }
    line.headings == headings and (is_named or (line.is_no and name.starts_with(line.words)))
  })

  if relevant.all(line => line.is_no) { relevant } else { relevant.filter(line => not line.is_no) }
}

// Returns the state, and then the lines that it came from.
fn modeled(
  device: ModelFile,
  standard: ModelFile,
  spot: Spot,
  name: [Text],
  is_exact: Bool,
) -> List<Text> {
  var searched = enclosing(spot).map(each => (device, copy each.headings, "an enclosing section"))
  searched.append(applicable(spot).map(each => (standard, copy each.headings, "the defaults")))
  for index, (file, headings, origin) in searched {
    lines = file.deciding(headings, name, is_exact)
    is_off = (lines.first() else continue).is_no
    state = match (index, is_off) {
      (0, false) => "written"
      (0, true) => "negated"
      (_, false) => "inherited from {origin}"
      (_, true) => "inherited from {origin}, and turned off"
    }

    return [state] + lines.map(line => "{file.name}:{line.number}")
  }

  ["missing"]
}

// Returns the same from the report of a rule that always fails.
fn reported(device: ModelFile, standard: ModelFile, path: Str) -> List<Text> {
  network = network_of([(device.name, device.text)], standard.text)
  text = "rule \"r\"\n assert {path} is on and 1 == 2"
  rule = parser.parse(text)[0]
  output = Report("r", text, network).rule(rule, interpreter.run(rule, network))

  var found = List<Text>()
  for line in output.lines() {
    if line.starts_with("    {path}: ") { found.push(line.cut_text(" is ").1 else "") }
    is_context = line.ends_with("(not set here)") or line.ends_with("(may replace it)")
    if line.starts_with("      ") and not is_context {
      found.push(line.trim().split(':').list()[..2].join(":"))
    }
  }

  found
}

test "each setting's state and citations match the model" (
  written: List<(Spot, Entry)>,
  offered: List<(DefaultSpot, Entry)>,
  asked: Words,
) {
  var device = ModelFile { name: "a.cfg", text: "port a\n queue 1\nport b\n" }
  for (spot, entry) in written { device.write(spot.headings, entry) }
  var standard = ModelFile { name: "defaults.cfg" }
  for (spot, entry) in offered { standard.write(spot.headings, entry) }

  for spot in Spot.all {
    for is_exact in [false, true] {
      path = "device[a]{spot.path}[{asked.list().join(" ")}{if is_exact { " $" } else { "" }}]"
      expect reported(device, standard, path)
        == modeled(device, standard, spot, asked.list(), is_exact)
    }
  }
}
