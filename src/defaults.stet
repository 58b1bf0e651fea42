// The defaults file. It's written like a configuration, but its headings are patterns that say
// which sections the lines under them apply to.
import ./config { Config, LineId }
import ./pattern { Glob, Pattern }
import ./source { Mistake }

// A section of the defaults file, with the headings that lead to it from the top level.
type Scope { section: LineId, headings: List<Pattern> }

// The scopes are in order of precedence.
pub type Defaults { pub readonly config: Config, scopes: List<Scope> }
  claim every j in 0..@scopes.size {
    every i in 0..j { @scopes[i].is_at_least(@scopes[j]) }
  }

spec fn Scope.is_at_least(self, other: Scope) -> Bool {
  if @headings.size != other.headings.size { return @headings.size > other.headings.size }
  if @literal_size() != other.literal_size() { return @literal_size() > other.literal_size() }
  if @star_count() != other.star_count() { return @star_count() < other.star_count() }
  @section >= other.section
}

spec fn Scope.literal_size(self) -> Int {
  @headings.sum(heading => heading.words.sum(word => word.parts.sum(part => part.char_count())))
}

spec fn Scope.star_count(self) -> Int {
  @headings.sum(heading => heading.words.sum(word => word.parts.size - 1))
}

pub fn Defaults.empty() -> Defaults { Defaults { config: config.empty(""), scopes: [] } }

pub fn parse(file: Str, text: Str) -> Defaults {
  tree = config.parse(file, text, headings: :scopes)
  var scopes = List<Scope>(), pending: List<Scope> = [Scope { section: tree.top(), headings: [] }]
  while pending.pop() is some(scope) {
    for id in tree.lines[scope.section].children {
      line = tree.lines[id]
      if line.is_heading() {
        heading = Pattern { words: line.words.map(word => Glob.parse(word)) }
        pending.push(Scope { section: id, headings: scope.headings + [heading] })
      } else if line.words.any(word => word.has('*')) {
        message = "a wildcard can only be in a heading, and nothing is nested under this line"
        fail Mistake { position: line.position, message }
      }
    }

    scopes.push(scope)
  }

  scopes.sort_by(scope => scope.specificity())
  scopes.reverse()
  Defaults { config: tree, scopes }
}

// A deeper scope wins, then one whose headings spell out more, then one with fewer stars, and then
// a later one.
fn Scope.specificity(self) -> (Int, Int, Int, Int) {
  claim result.0 == @headings.size and result.1 == @literal_size()
  claim result.2 == -@star_count() and result.3 == Int(@section)

  spelled_out =
    @headings.sum(heading => heading.words.sum(word => word.parts.sum(part => part.char_count())))
  stars = @headings.sum(heading => heading.words.sum(word => word.parts.size - 1))
  (@headings.size, spelled_out, -stars, Int(@section))
}

// Returns the sections of the defaults that apply inside these headings, the most specific first.
// The headings begin at the top level.
pub fn Defaults.sections_for(self, headings: [[Text]]) -> List<LineId> {
  claim result == @scopes.filter(scope => scope.applies_in(headings)).map(scope => scope.section)

  @scopes.filter_map(scope => if scope.applies_in(headings) { scope.section } else { none })
}

fn Scope.applies_in(self, headings: [[Text]]) -> Bool {
  claim result
    == (@headings.size <= headings.size
      and every depth, heading in @headings { heading.matches(headings[depth]) })

  if @headings.size > headings.size { return false }
  for depth, heading in @headings {
    if not heading.matches(headings[depth]) { return false }
  }

  true
}
