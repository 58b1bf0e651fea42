// What came of running one rule.
import ./layers { Citation }
import ./network { Place, Setting }
import ./tokens { Span }
import ./values { Value }
import ./vlan_set { VlanSet }

// What an expression stands for.
pub type Meaning = place(Place) | value(Value)

pub fn Meaning.is_set(self) -> Bool { self is :value(:vlans(_)) }

// What was found out about a part of the rule.
pub data Fact { span: Span, finding: Finding }

pub type Finding =
  | meaning(Meaning)  // what it stood for
  | lines_read(Setting, List<Citation>)  // the lines behind a setting that it read as a set
  | mismatch(only_left: VlanSet?, only_right: VlanSet)  // why it's a false comparison of sets

pub data Failure { span: Span, message: Text, facts: List<Fact> }

// An optional selection found nothing. `first_place` is where it first did, if that's one place.
pub data Note { message: Text, times: Size, first_place: Text? }

pub data Outcome {
  checks: Size = 0,  // how many times an assertion was reached
  failures: List<Failure> = [],
  notes: Map<Span, Note> = Map(),
}

// True if every failure and note in an earlier outcome is still in this one.
pub spec fn Outcome.keeps(self, earlier: Outcome) -> Bool {
  earlier.failures.is_prefix_of(@failures)
    and every span, _ in earlier.notes { @notes.has(span) }
    and @notes.size >= earlier.notes.size
}

pub table Verdict | label: Str {
  passed          | "PASS"
  skipped         | "SKIP"
  failed          | "FAIL"
}

pub fn Outcome.verdict(self) -> Verdict {
  // A rule passes just when it checked something, and nothing failed.
  claim (result is :passed) == (@checks > 0 and @failures.size == 0)

  // It's only excused from checking anything if a note says why.
  claim (result is :skipped) == (@checks == 0 and @failures.size == 0 and @notes.size > 0)

  if not @failures.is_empty() { return :failed }
  if @checks > 0 { :passed } else if @notes.is_empty() { :failed } else { :skipped }
}

pub fn exit_code(verdicts: [Verdict]) -> u8 {
  claim (result == 0) == every verdict in verdicts { verdict is not :failed }

  if verdicts.has(:failed) { 1 } else { 0 }
}
