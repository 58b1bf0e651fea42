// What came of running one rule.
import ./network { Place }
import ./tokens { Span }
import ./values { Value }

// What an expression stands for.
pub type Meaning = place(Place) | value(Value)

// What a part of the rule stood for.
pub data Fact { span: Span, meaning: Meaning }

pub data Failure { span: Span, message: Text, facts: List<Fact> }

// `checks` counts the assertions that were reached.
pub data Outcome { checks: Size = 0, failures: List<Failure> = [] }

pub table Verdict | label: Str {
  passed          | "PASS"
  failed          | "FAIL"
}

pub fn Outcome.verdict(self) -> Verdict {
  // A rule passes just when it checked something, and nothing failed.
  claim (result is :passed) == (@checks > 0 and @failures.size == 0)

  if @checks > 0 and @failures.is_empty() { :passed } else { :failed }
}

pub fn exit_code(verdicts: [Verdict]) -> u8 {
  claim (result == 0) == every verdict in verdicts { verdict is not :failed }

  if verdicts.has(:failed) { 1 } else { 0 }
}
