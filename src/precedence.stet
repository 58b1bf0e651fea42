// Decides a setting's state, from what each place that could set it says.
import ./config { LineId }

// The lines in one section that turn a setting on, and those that turn it off. If there are both,
// the setting is on, since the lines that a "no" removed are already gone.
pub data Mention { on: List<LineId> = [], off: List<LineId> = [] }

pub type Origin = own | enclosing | defaults | nowhere
pub type State = written | negated | inherited | missing

// `mention` is from the section that decided, and is silent if none did.
pub data Resolution { origin: Origin, mention: Mention }

pub fn Mention.is_silent(self) -> Bool { @on.is_empty() and @off.is_empty() }

pub fn Resolution.is_on(self) -> Bool { not @mention.on.is_empty() }

pub fn Resolution.is_off(self) -> Bool { @mention.on.is_empty() and not @mention.off.is_empty() }

// Returns the lines that give the setting its state.
pub fn Resolution.lines(self) -> [LineId] {
  if @is_on() { @mention.on } else { @mention.off }
}

pub fn Resolution.state(self) -> State {
  match @origin {
    :own => if @is_on() { :written } else { :negated }
    :enclosing | :defaults => :inherited
    :nowhere => :missing
  }
}

spec fn speaks(mention: Mention) -> Bool { mention.on.size + mention.off.size > 0 }

spec fn is_first_to_speak(mention: Mention, mentions: [Mention]) -> Bool {
  any i in 0..mentions.size {
    mentions[i] == mention and speaks(mention) and every j in 0..i { not speaks(mentions[j]) }
  }
}

// `enclosing` begins with the nearest section, and `defaults` with the most specific.
pub fn resolve(own: Mention, enclosing: [Mention], defaults: [Mention]) -> Resolution {
  // Each of the four states means just what its name says.
  spec is_offered = any other in enclosing { speaks(other) }
    or any other in defaults { speaks(other) }
  claim (result.state() is :written) == (own.on.size > 0)
  claim (result.state() is :negated) == (own.on.size == 0 and own.off.size > 0)
  claim (result.state() is :inherited) == (not speaks(own) and is_offered)
  claim (result.state() is :missing) == (not speaks(own) and not is_offered)

  // The nearest section decides, and the result keeps that section's lines and where they're from.
  claim match result.origin {
    :own => result.mention == own
    :enclosing => is_first_to_speak(result.mention, enclosing)
    :defaults => is_first_to_speak(result.mention, defaults)
    :nowhere => not result.is_on() and not result.is_off()
  }

  // A default never overrides a negation, or anything else that the configuration says.
  claim if speaks(own) or any other in enclosing { speaks(other) } {
    result.origin is not :defaults
  }

  // The harm: what a configuration only ever turns off is never on, whatever the defaults say.
  spec is_turned_off = own.off.size > 0 or any other in enclosing { other.off.size > 0 }
  spec is_turned_on = own.on.size > 0 or any other in enclosing { other.on.size > 0 }
  claim if is_turned_off and not is_turned_on { result.is_off() and not result.is_on() }

  if not own.is_silent() { return Resolution { origin: :own, mention: own } }
  if enclosing.find_where(mention => not mention.is_silent()) is some(nearest) {
    return Resolution { origin: :enclosing, mention: enclosing[nearest] }
  }

  if defaults.find_where(mention => not mention.is_silent()) is some(best) {
    return Resolution { origin: :defaults, mention: defaults[best] }
  }

  Resolution { origin: :nowhere, mention: Mention {} }
}
