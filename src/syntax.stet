// The tree of a rules file.
import ./tokens { Span }
import ./values { Operator, Value }

pub data Rule { title: Text, span: Span, body: List<Statement> }

pub type Statement = | assertion(Assertion)

pub data Assertion { condition: Condition, message: Text?, span: Span }

pub type Condition =
  | test(Path, Test)
  | comparison(Comparison)
  | opposite(Condition)
  | conjunction(List<Condition>)
  | disjunction(List<Condition>)

// What can follow `is`.
pub type Test = written | negated | inherited | missing | on | off

// It holds if it does for any of `right`, of which only `in` has more than one.
pub data Comparison { left: Expression, operator: Operator, right: List<Expression>, span: Span }

pub type Expression = literal(Value) | path(Path) | sum(List<Term>, Span)

pub data Term { is_subtracted: Bool, expression: Expression }

// The first step of a path names a device.
pub data Path { steps: List<Step>, span: Span }

// What's inside one pair of brackets.
pub data Step { pieces: List<Piece>, is_exact: Bool, span: Span }

pub type Piece = character(Char) | space
