// The devices being checked, and the places in them that a path can lead to.
import ./config { Config, LineId }
import ./defaults { Defaults }
import ./layers { Citation }
import ./lookup { Doubt, Section, Spelled }
import ./pattern { Glob, Pattern }
import ./precedence { Resolution, State }
import ./values { Value }

pub type DeviceId = index of Network.devices
pub data Device { name: Text, config: Config }

pub type Network {
  pub readonly devices: List<Device> = [],
  by_name: Map<Text, DeviceId> = Map(),
  defaults: Defaults,
}

// What a lookup found in one section of one device.
pub data Setting {
  device: DeviceId,
  section: LineId,
  name: List<Text>,
  is_exact: Bool = false,  // it was looked up with "$"
  resolution: Resolution,
  doubt: Doubt? = none,
  selected_as: Text? = none,  // the words that a wildcard matched, if one chose this setting
}

pub type Place = device(DeviceId) | unknown_device(Text) | setting(Setting)

// A place that a wildcard matched, with what each of its wildcards stood for.
pub data Match { place: Place, captures: List<Text> }

// What brackets found, and what each default's name gives if their wildcard matches it.
pub data Lookup { setting: Setting, defaults: List<Spelled> }

// What a wildcard found as a whole, and the separate settings that it selects.
pub data Matching { found: Setting, matches: List<Match> }

// Why brackets have no answer in a place. Each setting here has its doubt.
pub type Unanswered =
  | begins_with_no
  | not_a_section(NotASection)
  | doubted(Setting, Doubt)
  | doubted_default(Setting)  // one that their wildcard matches

// Two files would give their devices the same name.
pub data NameClash { name: Text, first_file: Text }

// Why nothing can be looked up inside a place.
pub table NotASection | message: Str {
  unknown_device      | "no configuration was given for this device"
  missing             | "this section is missing, so nothing can be looked up in it"
  turned_off          | "this section is turned off, so nothing can be looked up in it"
  inherited           | "this is an inherited setting, and not a section"
  several             | "this matches several lines, so add more words or end it with $"
  same_line           | same_line_advice
}

const same_line_advice =
  "the next words are on this line, and not nested under it, so put them in the same brackets"

pub fn Network.new(take defaults: Defaults) -> Network { Network { defaults } }

// A device is named after its file, without the folder or the last extension.
fn device_name(file: Str) -> Text {
  base = file.cut_last('/').1 else file
  stem = base.cut_last('.').0
  (if stem.is_blank() { base } else { stem }).words().list().join(" ")
}

pub fn Network.add(edit self, take config: Config) {
  name = device_name(config.file)
  if @by_name.get(name) is some(first) {
    fail NameClash { name, first_file: @devices[first].config.file }
  }

  @devices.push(Device { name, config })
  @by_name[name] = DeviceId.at(@devices, @devices.size - 1)
}

pub fn Network.find_device(self, name: Str) -> Place {
  if @by_name.get(name) is some(id) { :device(id) } else { :unknown_device(name) }
}

// A name is matched whole, so that a space in it can't hide a device from a wildcard.
pub fn Network.matching_devices(self, pattern: Pattern) -> List<Match> {
  whole = pattern.joined()
  var matches = List<Match>()
  for id: DeviceId, device in @devices {
    captures = whole.capture(device.name) else continue
    matches.push(Match { place: :device(id), captures: captures.map(text => copy text) })
  }

  matches
}

pub fn Network.section(self, device: DeviceId, id: LineId) -> Section {
  Section { config: @devices[device].config, defaults: @defaults, id }
}

// Returns the section whose lines are nested in a place. One that doesn't exist is refused, or a
// port that was never configured would seem to have all the defaults. So is a plain line that goes
// on with the words that are wanted, or they'd seem to be missing.
fn Network.enter(self, place: Place, wanted: Pattern) -> (DeviceId, LineId) {
  claim if place.state() is not :written { fails }

  match place {
    :device(id) => (id, @devices[id].config.top())
    :unknown_device(_) => fail NotASection.unknown_device
    :setting(setting) => {
      match setting.resolution.state() {
        :missing => fail NotASection.missing
        :negated => fail NotASection.turned_off
        :inherited => fail NotASection.inherited
        :written => {}
      }

      [heading] = setting.resolution.lines() else fail NotASection.several
      line = @devices[setting.device].config.lines[heading]
      if not line.is_heading() and wanted.matches_as_line(line.words[setting.name.size..]) {
        fail NotASection.same_line
      }

      (setting.device, heading)
    }
  }
}

pub fn Network.find(self, inside: Place, pattern: Pattern) -> Lookup {
  // Nothing is looked up in a device or a section that isn't there.
  claim if inside.state() is not :written { fails }

  // The section's own answer decides whether there's a doubt, and which.
  claim if succeeds {
    section = @section(result.setting.device, result.setting.section)
    result.setting.doubt is none
      and section.answer(inside.name(), pattern)
        == :sure(result.setting.resolution, result.defaults)
  }

  claim if fails Unanswered.doubted(setting, doubt) {
    section = @section(setting.device, setting.section)
    setting.doubt == doubt
      and section.answer(inside.name(), pattern) == :doubted(setting.resolution, doubt)
  }

  // "no" is never a part of a setting's name, so the lookup would miss the very line that's meant.
  if pattern.words[0].parts == ["no"] { fail Unanswered.begins_with_no }

  (device, id) = @enter(inside, pattern) catch reason { fail Unanswered.not_a_section(reason) }
  match take @section(device, id).answer(inside.name(), pattern) {
    :sure(resolution, tried) => {
      Lookup { setting: setting_of(device, id, pattern, resolution), defaults: tried }
    }
    :doubted(resolution, doubt) => {
      fail Unanswered.doubted(setting_of(device, id, pattern, resolution, doubt), doubt)
    }
    :doubted_default(default, doubt) => {
      literal = pattern.spelled_as(default.name)
      fail Unanswered.doubted_default(setting_of(device, id, literal, default.resolution, doubt))
    }
  }
}

fn setting_of(
  device: DeviceId,
  section: LineId,
  pattern: Pattern,
  take resolution: Resolution,
  doubt: Doubt? = none,
) -> Setting {
  name = pattern.words.map(word => word.text())
  Setting { device, section, name, is_exact: pattern.is_exact, resolution, doubt }
}

// Selects the separate settings in what a wildcard finds, and then those that the defaults name,
// each as if it had been spelled out.
pub fn Network.matching_settings(
  self,
  inside: Place,
  pattern: Pattern,
  wants_off: Bool,
) -> Matching {
  require pattern.is_wild()

  // The harm: a default that's on when its name is spelled out is never skipped.
  claim if succeeds and not wants_off {
    searched = @section(result.found.device, result.found.section)
    every name in searched.default_names(pattern) {
      if searched.find(pattern.spelled_as(name)).is_on() {
        any each in result.matches { each.place is :setting(member) and member.name == name }
      }
    }
  }

  Lookup { setting: found, defaults: tried } = take @find(inside, pattern)
  var matches = List<Match>()
  for (name, resolution) in take @select(found, tried, wants_off).into_list() {
    selected_as = pattern.wild_words(name)
    captures = pattern.captures(name)
    setting = Setting {
      device: found.device,
      section: found.section,
      name,
      resolution,
      selected_as,
    }

    matches.push(Match { place: :setting(setting), captures })
  }

  Matching { found, matches }
}

// Returns the name of each of a wildcard's members, and the lines behind it.
fn Network.select(
  self,
  found: Setting,
  take tried: List<Spelled>,
  wants_off: Bool,
) -> Map<List<Text>, Resolution> {
  claim if not wants_off {
    every default in old tried {
      if default.resolution.is_on() { result.has(default.name) }
    }
  }

  section = @section(found.device, found.section)
  var selected = section.split_by_name(found.resolution, found.name.size, wants_off)
  for default in take tried {
    if default.resolution.is_off() == wants_off and not selected.has(default.name) {
      selected[default.name] = default.resolution
    }
  }

  selected
}

// Returns the setting that one line makes in a section, named by as many words as a pattern has.
pub fn Network.set_by(
  self,
  device: DeviceId,
  id: LineId,
  line: Citation,
  pattern: Pattern,
) -> Place {
  section = @section(device, id)
  name = section.line(line).words.first_items(pattern.words.size)
  :setting(Setting { device, section: id, name, resolution: section.resolution_by(line) })
}

// Returns the pattern that found a setting, if that had no wildcard.
pub fn Setting.pattern(self) -> Pattern {
  Pattern { words: @name.map(word => Glob { parts: [word] }), is_exact: @is_exact }
}

// Returns the words that a setting was looked up by. A device has none.
fn Place.name(self) -> [Text] {
  if self is :setting(setting) { setting.name } else { [] }
}

pub fn Place.state(self) -> State {
  match self {
    :device(_) => :written
    :unknown_device(_) => :missing
    :setting(setting) => setting.resolution.state()
  }
}

pub fn Place.is_on(self) -> Bool {
  if self is :setting(setting) { setting.resolution.is_on() } else { self is :device(_) }
}

pub fn Place.is_off(self) -> Bool { self is :setting(setting) and setting.resolution.is_off() }

// A device's value is its name, and a setting's is the words that follow its name. But a
// setting that a wildcard chose stands for the words that the wildcard matched.
pub fn Network.value_of(self, place: Place) -> Value {
  // A setting that nothing mentions has no value, and nor has one that's on several lines.
  claim if place is :unknown_device(_) { result is :missing }
  claim if place is :setting(setting) and setting.selected_as is none {
    (result is :missing) == setting.resolution.mention.is_silent()
      and (result is :ambiguous) == (setting.resolution.mention.on.size > 1)
      and (result is :off) == place.is_off()
  }

  match place {
    :device(id) => :text(@devices[id].name)
    :unknown_device(_) => :missing
    :setting(Setting { selected_as: some(words), .. }) => :text(words)
    :setting(setting) => match lookup.citations(setting.resolution) {
      [] => :missing
      _ if setting.resolution.is_off() => :off
      [citation] => {
        line = @section(setting.device, setting.section).line(citation)
        :text(line.words[setting.name.size..].join(" "))
      }
      else => :ambiguous
    }
  }
}

// Returns whether a place is a heading that was named by all its words. Its value is then empty,
// and says nothing about the lines under it.
pub fn Network.is_whole_section(self, place: Place) -> Bool {
  :setting(setting) = place else return false
  if setting.selected_as is not none or setting.resolution.origin is not :own { return false }

  [id] = setting.resolution.lines() else return false
  line = @devices[setting.device].config.lines[id]
  line.is_heading() and line.words.size == setting.name.size
}

// Names a place, as in `leaf1 > interface Ethernet1 > mtu`.
pub fn Network.describe(self, place: Place) -> Text {
  match place {
    :device(id) => @devices[id].name
    :unknown_device(name) => name
    :setting(setting) => {
      device = @devices[setting.device]
      var description = device.name
      for heading in device.config.headings(setting.section) {
        description += " > {heading.join(" ")}"
      }

      "{description} > {setting.name.join(" ")}"
    }
  }
}
