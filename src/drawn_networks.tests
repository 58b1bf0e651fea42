// Draws small networks for tests. With so few names and values, rules often meet the same lines.
import random { Rng }

// `section` is the heading that the line is under, or is empty at the top level.
pub data Line { section: Text, is_no: Bool, words: List<Text>, number: Int }

// No line overrides another, so all of them are in effect.
pub data File { name: Text, lines: List<Line> = [] }

// The devices are a and b. Rules and `peer` lines also name c, which has no configuration.
pub data DrawnNetwork { devices: List<File>, defaults: File }

pub fn pick(edit rng: Rng, choices: [Str]) -> Text { choices[rng.below(choices.size)] }

// Most networks are tidy: each port exists and has one packet size and one peer. Otherwise nearly
// every rule would stop at its first check with no answer.
pub fn draw_network(edit rng: Rng) -> DrawnNetwork {
  is_tidy = rng.below(3) > 0
  var defaults = File { name: "defaults" }
  defaults.draw(edit rng, is_tidy, "", ["mtu 1", "mtu 2"], ["no mtu", ""])
  defaults.draw(edit rng, is_tidy, "", ["peer a", "peer a,vlan 1"], ["vlan 1", ""])
  defaults.add("", "port *")
  defaults.draw(edit rng, is_tidy, "port *", ["mtu 2", "peer b", "vlan 2"], ["no mtu"])
  devices = [draw_device(edit rng, is_tidy, "a"), draw_device(edit rng, is_tidy, "b")]
  DrawnNetwork { devices, defaults }
}

fn draw_device(edit rng: Rng, is_tidy: Bool, name: Str) -> File {
  var file = File { name }
  file.draw_settings(edit rng, is_tidy, "")
  file.add("", "port 1")
  file.draw_settings(edit rng, is_tidy, "port 1")
  if is_tidy or rng.below(2) == 0 {
    file.add("", "port 2")
    file.draw_settings(edit rng, is_tidy, "port 2")
  } else {
    file.add("", pick(edit rng, ["no port 2", ""]))
  }

  file
}

fn File.draw_settings(edit self, edit rng: Rng, is_tidy: Bool, section: Str) {
  @draw(edit rng, is_tidy, section, ["", "", "mtu 1", "mtu 2"], ["no mtu", "mtu 1,mtu 2"])
  @draw(edit rng, is_tidy, section, ["", "", "peer a", "peer b"], ["no peer", "peer c"])
  @add(section, pick(edit rng, [
    "", "", "vlan 1", "vlan 2", "vlan 2,vlan 1", "no vlan", "no vlan 2", "no vlan 1,vlan 2",
  ]))
}

fn File.draw(edit self, edit rng: Rng, is_tidy: Bool, section: Str, usual: [Str], odd: [Str]) {
  @add(section, pick(edit rng, if is_tidy or rng.below(3) > 0 { usual } else { odd }))
}

// Adds the lines that are between commas.
fn File.add(edit self, section: Str, lines: Str) {
  for text in lines.split(',').filter(part => not part.is_empty()) {
    words: List<Text> = text.trim_prefix("no ").words().map(word => copy word)
    @lines.push(Line { section, is_no: text.starts_with("no "), words, number: @lines.size + 1 })
  }
}

// Each line goes at its own number, so leaving one out doesn't move the others.
pub fn File.text(self) -> Text {
  var text = ""
  for line in @lines {
    text += "\n".repeat(line.number - 1 - text.count("\n"))
    if not line.section.is_empty() { text += " " }
    if line.is_no { text += "no " }
    text += "{line.words.join(" ")}\n"
  }

  text
}

// Returns each network that has one setting's line removed, or one packet size changed, along with
// where that line is.
pub fn DrawnNetwork.edits(self) -> List<(Text, DrawnNetwork)> {
  var edits = List<(Text, DrawnNetwork)>()
  for file in @devices + [@defaults] {
    for index, line in file.lines {
      if line.words[0] == "port" { continue }
      var edited = copy file
      _ = edited.lines.remove(index)
      edits.push(("{file.name}:{line.number}", @with_file(edited)))

      if line.words[0] != "mtu" or line.is_no { continue }
      edited.lines.insert(index, Line { ..line, words: ["mtu", "0"] })
      edits.push(("{file.name}:{line.number}", @with_file(edited)))
    }
  }

  edits
}

// Returns where each of a setting's defaults is, if another line sets that very name or turns it
// off, and where those other lines are.
pub fn DrawnNetwork.overlaps(self, setting: Str) -> List<Text> {
  var places = List<Text>()
  for default in @defaults.lines.filter(line => line.words.size == 2 and line.words[0] == setting) {
    for file in @devices + [@defaults] {
      for line in file.lines {
        if file == @defaults and line == default { continue }
        if default.words.starts_with(line.words) {
          places.extend(["{@defaults.name}:{default.number}", "{file.name}:{line.number}"])
        }
      }
    }
  }

  places
}

fn DrawnNetwork.with_file(self, edited: File) -> DrawnNetwork {
  DrawnNetwork {
    devices: @devices.map(file => if file.name == edited.name { edited } else { file }),
    defaults: if @defaults.name == edited.name { edited } else { @defaults },
  }
}
