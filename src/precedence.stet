// Decides a setting's state, from what each place that could set it says.
import ./config { LineId }

// The lines in one section that turn a setting on, and those that turn it off. If there are both,
// the setting is on, since the lines that a "no" removed are already gone.
pub data Mention { on: List<LineId> = [], off: List<LineId> = [] }

pub type Origin = own | enclosing | defaults | nowhere
pub type State = written | negated | inherited | missing

// `mention` is from the section that decided, and is silent if none did.
pub data Resolution { origin: Origin, mention: Mention }

pub fn Mention.is_silent(self) -> Bool { @on.is_empty() and @off.is_empty() }

pub fn Resolution.is_on(self) -> Bool { not @mention.on.is_empty() }

pub fn Resolution.is_off(self) -> Bool { @mention.on.is_empty() and not @mention.off.is_empty() }

// Returns the lines that give the setting its state.
pub fn Resolution.lines(self) -> [LineId] {
  if @is_on() { @mention.on } else { @mention.off }
}

pub fn Resolution.state(self) -> State {
  match @origin {
    :own => if @is_on() { :written } else { :negated }
    :enclosing | :defaults => :inherited
    :nowhere => :missing
  }
}

spec fn speaks(mention: Mention) -> Bool { mention.on.size + mention.off.size > 0 }

// `enclosing` is from the nearest section that mentions the setting, and `defaults` from the most
// specific.
pub fn resolve(own: Mention, enclosing: Mention, defaults: Mention) -> Resolution {
  // Each of the four states means just what its name says.
  spec is_offered = speaks(enclosing) or speaks(defaults)
  claim (result.state() is :written) == (own.on.size > 0)
  claim (result.state() is :negated) == (own.on.size == 0 and own.off.size > 0)
  claim (result.state() is :inherited) == (not speaks(own) and is_offered)
  claim (result.state() is :missing) == (not speaks(own) and not is_offered)

  // The result keeps the deciding section's lines, and where they're from.
  claim match result.origin {
    :own => result.mention == own
    :enclosing => result.mention == enclosing and speaks(enclosing)
    :defaults => result.mention == defaults and speaks(defaults)
    :nowhere => not result.is_on() and not result.is_off()
  }

  // A default never overrides a negation, or anything else that the configuration says.
  claim if speaks(own) or speaks(enclosing) { result.origin is not :defaults }

  // The harm: what a configuration only ever turns off is never on, whatever the defaults say.
  spec is_turned_off = own.off.size > 0 or enclosing.off.size > 0
  spec is_turned_on = own.on.size > 0 or enclosing.on.size > 0
  claim if is_turned_off and not is_turned_on { result.is_off() and not result.is_on() }

  if not own.is_silent() { return Resolution { origin: :own, mention: own } }
  if not enclosing.is_silent() { return Resolution { origin: :enclosing, mention: enclosing } }
  if not defaults.is_silent() { return Resolution { origin: :defaults, mention: defaults } }
  Resolution { origin: :nowhere, mention: Mention {} }
}
