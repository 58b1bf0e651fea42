// The tree of a rules file.
import ./tokens { Span }
import ./values { Operator, Value }

pub data Rule { title: Text, span: Span, body: List<Statement> }

pub type Statement =
  | assertion(Assertion)
  | binding(Expression)
  | branch(Branch)
  | repetition(Selection, List<Statement>)

// It binds the names of its path's wildcards, from left to right, and then its own.
pub data Selection { name: Span, source: Source, filter: Filter?, if_empty: IfEmpty }

// What happens where a wildcard, a set or a filter gives nothing.
pub type IfEmpty =
  | leave_note        // the rule says "optional"
  | fail_with_advice  // it could have said so
  | fail_plainly      // it couldn't, as this is inside `vlans()`

pub data Filter { condition: Condition, span: Span }

pub type Source = path(Path) | list(Items) | set(Expression, Span)
pub type Items = List<Expression> where it.size > 0

pub data Branch { condition: Condition, then: List<Statement>, otherwise: List<Statement> }

pub data Assertion { condition: Condition, message: Text?, span: Span }

pub type Condition =
  | test(Path, Test)
  | comparison(Comparison)
  | for_any(Selection, Condition)
  | for_all(Selection, Condition)
  | opposite(Condition)
  | conjunction(List<Condition>)
  | disjunction(List<Condition>)

// What can follow `is`.
pub type Test = written | negated | inherited | missing | on | off

// It holds if it does for any of `right`, of which only `in` has more than one.
pub data Comparison { left: Expression, operator: Operator, right: Items, span: Span }

pub type Expression =
  | literal(Value)
  | name(Slot)  // one that stands for text, a number or a set
  | path(Path)
  | sum(List<Term>, Span)
  | count(Selection, Span)
  | vlans(Expression, Span)
  | gathered(Path, Span)  // `vlans()` of all that a path's wildcards select

// `names_set` says whether the name in a slot stands for a set.
pub fn Expression.is_set(self, names_set: fn(Slot) -> Bool) -> Bool {
  match self {
    :vlans(_, _) | :gathered(_, _) => true
    :name(slot) => names_set(slot)
    :sum(terms, _) => terms.any(term => term.expression.is_set(names_set))
    :literal(_) | :path(_) | :count(_, _) => false
  }
}

pub data Term { is_subtracted: Bool, expression: Expression }

// How many names were in scope when this one was bound.
pub type Slot = Size

pub data Path { root: Root, steps: List<Step>, span: Span }

pub type Root = device(Step) | name(Slot, Span)

// What's inside one pair of brackets.
pub data Step {
  pieces: List<Piece>,
  wants_off: Bool,  // it begins with "no"
  is_exact: Bool,   // it ends with "$"
  span: Span,
}

// For brackets that name a "no" line as if it were a setting.
pub const negation_advice = "leave out \"no\", and test the setting with \"is negated\""

pub type Piece = character(Char) | space | insertion(Expression) | wildcard(name: Text?)

pub fn Step.is_wild(self) -> Bool { @pieces.any(piece => piece is :wildcard(_)) }

pub fn Path.all_steps(self) -> List<Step> {
  if @root is :device(step) { [step] + @steps } else { @steps }
}
