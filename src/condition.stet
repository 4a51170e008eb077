// A template's `if` or `tolerate`, such as `matrix.os != 'mac' and not (build.outputs.file == '')`.
import scan { Scanner }
import ./operand { Operand, Scope, word_letters }
import ./stage

// Whether two operands are the same text.
pub data Comparison { left: Operand, right: Operand }

type Formula =
  | comparison(position: Size)
  | negation(Formula)
  | all(List<Formula>)
  | any(List<Formula>)

// The comparisons are listed apart from the formula, which can only refer to them. So the list has
// all that the condition mentions.
pub type Condition { pub readonly comparisons: List<Comparison>, formula: Formula }

// The condition of a template that has no `if`.
pub fn Condition.always() -> Condition { Condition { comparisons: [], formula: :all([]) } }

// The condition of a template whose `tolerate` isn't one.
pub fn Condition.always_false() -> Condition { Condition { comparisons: [], formula: :any([]) } }

// Whether this condition can be asked once these templates have settled.
pub fn Condition.is_known_after(self, templates: [Size]) -> Bool {
  @comparisons.all(
    each => each.left.is_known_after(templates) and each.right.is_known_after(templates)
  )
}

pub fn Condition.operands(self) -> List<Operand> {
  @comparisons.map(comparison => comparison.left) + @comparisons.map(comparison => comparison.right)
}

// `is_equal` has the answer to each of the comparisons.
pub fn Condition.holds(self, is_equal: [Bool]) -> Bool {
  require is_equal.size == @comparisons.size
  claim result == @is_true(is_equal)

  @formula.holds(is_equal)
}

fn Formula.holds(self, is_equal: [Bool]) -> Bool {
  claim result == @is_true(is_equal)

  match self {
    :comparison(position) => is_equal[position]
    :negation(inner) => not inner.holds(is_equal)
    :all(parts) => parts.all(part => part.holds(is_equal))
    :any(parts) => parts.any(part => part.holds(is_equal))
  }
}

pub spec fn Condition.is_true(self, is_equal: [Bool]) -> Bool { @formula.is_true(is_equal) }

spec fn Formula.is_true(self, is_equal: [Bool]) -> Bool {
  match self {
    :comparison(position) => is_equal.get(position) == true
    :negation(inner) => not inner.is_true(is_equal)
    :all(parts) => every part in parts { part.is_true(is_equal) }
    :any(parts) => any part in parts { part.is_true(is_equal) }
  }
}

type Parser { input: Scanner, scope: Scope, comparisons: List<Comparison> = [] }

// `not` binds tighter than `and`, and `and` tighter than `or`.
pub fn parse(text: Str, scope: Scope) -> Condition {
  var parser = Parser { input: scan.new(text), scope }
  formula = parser.disjunction() catch TooDeep(_) {
    fail parser.input.error("is nested too deeply")
  }

  if parser.input.skip_to_token() is not none { fail parser.input.error("expected and or or") }
  Condition { comparisons: take parser.comparisons, formula }
}

fn Parser.disjunction(edit self) -> Formula {
  var parts: List<Formula> = [@conjunction()]
  while @input.eat_keyword("or", word_letters) { parts.push(@conjunction()) }
  :any(parts)
}

fn Parser.conjunction(edit self) -> Formula {
  var parts: List<Formula> = [@term()]
  while @input.eat_keyword("and", word_letters) { parts.push(@term()) }
  :all(parts)
}

fn Parser.term(edit self) -> Formula {
  max_depth 1000  // Far more than anyone writes, and well within the stack.

  if @input.eat_keyword("not", word_letters) { return :negation(@term()) }
  if not @input.eat_token("(") { return @comparison() }
  inner = @disjunction()
  @input.expect_token(")")
  inner
}

fn Parser.comparison(edit self) -> Formula {
  start = @input.offset()
  left = operand.eat(edit @input, @scope)
  is_negated = @input.eat_token("!=")
  if not is_negated and not @input.eat_token("==") { fail @input.error("expected == or !=") }
  right = operand.eat(edit @input, @scope)
  if (impossible_value(left, right, @scope) else impossible_value(right, left, @scope))
      is some(why) {
    fail @input.error_at(start, why)
  }

  formula = Formula.comparison(@comparisons.size)
  @comparisons.push(Comparison { left, right })
  if is_negated { :negation(formula) } else { formula }
}

// A misspelled value would silently skip a job, or run one, so it's refused where that can be
// known.
fn impossible_value(subject: Operand, other: Operand, scope: Scope) -> Text? {
  :literal(text) = other else return none
  match subject {
    :setting(axis) if not scope.axes[axis].values.has(text) =>
      "matrix.{scope.axes[axis].name} is never '{text}'"
    :result(_) if stage.Result.from_name(text) is none =>
      "a result is 'passed', 'failed', 'skipped' or 'canceled'"
    else => none
  }
}
