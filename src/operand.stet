// The values that a job's inputs and its condition can name.
import scan { Scanner }
import ./matrix { Axis }
import ./plan

// An axis or a template is given by its position.
pub type Operand =
  | literal(Text)                       // 'text'
  | setting(axis: Size)                 // matrix.os
  | result(template: Size)              // build.result
  | output(template: Size, name: Text)  // build.outputs.file

// The names that an operand may use.
pub data Scope { templates: read Map<Text, Size>, axes: [Axis] }

pub const word_letters = ascii_set_where(c => plan.name_letters.has(c) or c == '.')

// Returns the template that has to settle before this operand has a value.
pub fn Operand.mentioned(self) -> Size? {
  match self {
    :literal(_) | :setting(_) => none
    :result(template) | :output(template, _) => template
  }
}

// Whether this operand has its value once these templates have settled.
pub fn Operand.is_known_after(self, templates: [Size]) -> Bool {
  @mentioned() is not some(template) or templates.has(template)
}

pub fn parse(text: Str, scope: Scope) -> Operand {
  var input = scan.new(text)
  operand = eat(edit input, scope)
  input.expect_end()
  operand
}

pub fn eat(edit input: Scanner, scope: Scope) -> Operand {
  if input.eat_token("'") { return :literal(eat_rest_of_literal(edit input)) }

  start = input.offset()
  match input.eat_word(word_letters).split('.').list() {
    ["matrix", name] => :setting(
      scope.axes.find_where(axis => axis.name == name)
        else fail input.error_at(start, "there's no setting named \"{name}\"")
    )
    [template, "result"] => :result(find_template(template, scope, input, start))
    [template, "outputs", name] if plan.is_name(name) =>
      :output(find_template(template, scope, input, start), name)
    else => fail input.error_at(
      start,
      "expected 'text', matrix.NAME, TEMPLATE.result or TEMPLATE.outputs.NAME",
    )
  }
}

fn find_template(name: Str, scope: Scope, input: Scanner, start: Size) -> Size {
  scope.templates.get(name) else fail input.error_at(start, "there's no template named \"{name}\"")
}

// Two quotes in a row stand for one.
fn eat_rest_of_literal(edit input: Scanner) -> Text {
  var text = ""
  loop {
    text.add(input.eat_until('\''))
    if not input.eat("'") { fail input.error("expected a closing '") }
    if not input.eat("'") { return text }
    text.add("'")
  }
}
