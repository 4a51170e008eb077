// Reads a pipeline's JSON into a Plan. A file with a mistake is refused before any job starts.
import json { Node }
import scan
import ./condition { Condition }
import ./matching { Matching, shared_axes }
import ./matrix { Axis, Choice, Combination, Matrix, Pattern }
import ./operand { Scope }
import ./plan { Input, Plan, Template, When, are_jobs_of }

// A mistake in the file, and where it is, as in "templates.test.exclude[0].os".
pub data Mistake { place: Text, message: Text }

pub Mistake is Shown {
  fn text(self) -> Text {
    if @place.is_empty() { @message } else { "{@place}: {@message}" }
  }
}

const template_fields: List<Str> = [
  "run", "matrix", "include", "exclude", "needs", "when", "if", "tolerate", "fail_fast", "cleanup",
  "inputs", "timeout_seconds", "needs_matching",
]

// The position of each template in the file, by its name.
type Positions = Map<Text, Size>

pub fn parse(source: [u8]) -> Plan fails Mistake {
  read_plan(json.parse(source).root()) catch json.Error(e) {
    fail Mistake { place: place_of(e, source), message: "{e.reason}" }
  }
}

fn place_of(error: json.Error, source: [u8]) -> Text {
  offset = error.offset else return error.path
  position = scan.position(source.utf8_lossy(), offset)
  "line {position.line}, column {position.column}"
}

fn mistake(node: Node, message: Str) -> Mistake { Mistake { place: node.error("").path, message } }

// The template's jobs come from the matrix and the `tolerate` patterns that are read from this
// node.
spec fn has_jobs_of(template: Template, node: Node) -> Bool {
  read_matrix(node) returns matrix
    and read_tolerated(node.at("tolerate"), matrix.all_axes()) returns tolerated
    and are_jobs_of(template.jobs, matrix, tolerated)
}

// Text in `tolerate` excuses no job by itself, and nothing else there gives a condition.
spec fn has_one_way_to_tolerate(template: Template, node: Node) -> Bool {
  if node.at("tolerate").value() is :text(_) {
    every job in template.jobs { not job.is_always_tolerated }
  } else {
    template.tolerate_if == Condition.always_false()
  }
}

// No cleanup job starts at once, and no job waits for a failure that nothing could have.
spec fn has_something_to_follow(template: Template) -> Bool {
  if template.is_cleanup or template.when is :failure { not template.prerequisites.is_empty() }
}

fn read_plan(root: Node) -> Plan {
  claim if succeeds {
    result.templates.size == members_of(root).size and every position, member in members_of(root) {
      has_jobs_of(result.templates[position], member.value)
        and has_one_way_to_tolerate(result.templates[position], member.value)
    }
  }

  claim if succeeds {
    every template in result.templates { has_something_to_follow(template) }
  }

  root.deny_unknown_names(["templates"])
  members = members_of(root)
  if members.is_empty() { fail mistake(root.at("templates"), "can't be empty") }
  var positions = Positions()
  for position, member in members { positions[member.name] = position }

  templates = members.map(member => read_template(member.name, member.value, positions))
  pipeline = Plan.new(templates) catch cycle {
    names = cycle.nodes.map(position => members[position].name)
    fail Mistake {
      place: "templates.{names[0]}",
      message: "waits for itself: {names.join(" -> ")} -> {names[0]}",
    }
  }

  for position, member in members {
    check_matches(
      pipeline.templates[position],
      pipeline.templates,
      member.value.at("needs_matching"),
    )
  }

  pipeline
}

// A job with no match would wait for nothing, and one with no setting to match by for everything.
fn check_matches(template: Template, templates: [Template], node: Node) {
  for source in template.matched {
    if shared_axes(template, templates[source]).is_empty() {
      fail mistake(node, "{template.name} shares no setting with {templates[source].name}")
    }
  }

  unmatched = template.matched.filter_map(source => {
    job = try Matching.new(template, templates[source]).first_unmatched()
    (job, source)
  })

  (job, source) = unmatched.min_by(each => each.0) else return
  fail mistake(
    node,
    "{template.label(template.jobs[job])} has no match in {templates[source].name}",
  )
}

fn members_of(root: Node) -> List<json.Member> { root.at("templates").entries().list() }

fn read_template(name: Str, node: Node, positions: Positions) -> Template {
  claim if succeeds {
    has_jobs_of(result, node)
      and has_one_way_to_tolerate(result, node)
      and has_something_to_follow(result)
  }

  if not plan.is_name(name) {
    fail mistake(node, "a name can only have letters, digits, _ and -")
  }

  if name == "matrix" {
    fail mistake(node, "this name is kept for settings, as in matrix.os")
  }

  node.deny_unknown_names(template_fields)

  matrix = read_matrix(node)
  axes = matrix.all_axes()
  tolerated = read_tolerated(node.at("tolerate"), axes)
  is_cleanup = node.at("cleanup").opt_bool() else false
  fail_fast = node.at("fail_fast").opt_bool() else (not is_cleanup)
  if is_cleanup and fail_fast {
    fail mistake(node.at("fail_fast"), "can't be true for cleanup jobs")
  }

  scope = Scope { templates: positions, axes }
  when = read_when(node.at("when")) else if is_cleanup { When.always } else { When.success }
  condition = read_condition(node.at("if"), when, scope)
  tolerate_if = read_tolerate_if(node.at("tolerate"), when, scope)
  inputs = read_inputs(node.at("inputs"), scope)
  needed = optional_items(node.at("needs")).map(item => read_need(item, positions))
  listed = read_listed(node.at("needs_matching"), needed, positions)
  operands = condition.operands() + tolerate_if.operands() + inputs.map(input => input.value)
  mentioned = operands.filter_map(each => each.mentioned())

  jobs = plan.jobs_of(matrix, tolerated)
  template = Template {
    name,
    command: read_code(node.at("run")),
    axes,
    prerequisites: needed + listed + mentioned,
    matched: if jobs.is_empty() { [] } else { listed },
    jobs,
    inputs,
    when,
    condition,
    tolerate_if,
    fail_fast,
    is_cleanup,
    timeout: node.at("timeout_seconds").opt_int(min: 1).map(n => Duration.from_seconds(n))
      else forever,
  }

  if template.prerequisites.is_empty() {
    if when is :failure {
      fail mistake(node, `has no failure to wait for, so give it "needs"`)
    }

    if is_cleanup {
      fail mistake(node, `would clean up before the work, so give it "needs"`)
    }
  }

  template
}

// No argument or variable can hold a NUL.
fn read_code(node: Node) -> Text {
  text = node.text(min: 1)
  if text.has(0) { fail mistake(node, "can't have a NUL character") }
  text
}

fn read_condition(node: Node, when: When, scope: Scope) -> Condition {
  text = node.opt_text() else return Condition.always()
  parsed = condition.parse(text, scope) catch e {
    fail mistake(node, "at column {e.column}: {e.message}")
  }

  if when is :success and parsed.operands().any(each => each is :result(_)) {
    fail mistake(node, "a result here could only be 'passed', so set \"when\" to failure or always")
  }

  parsed
}

fn read_tolerate_if(node: Node, when: When, scope: Scope) -> Condition {
  if node.value() is :text(_) {
    read_condition(node, when, scope)
  } else {
    Condition.always_false()
  }
}

fn read_inputs(node: Node, scope: Scope) -> List<Input> {
  if not node.has_value() { return [] }
  node.entries().map(member => {
    variable = variable_name(member)
    value = operand.parse(read_code(member.value), scope) catch scan.ParseError(e) {
      fail mistake(member.value, e.message)
    }

    Input { variable, value }
  })
}

fn variable_name(member: json.Member) -> Text {
  name = member.name
  if not plan.is_name(name) or name.has('-') or name[0].is_digit() {
    fail mistake(member.value, "isn't a name that the shell can use for a variable")
  }

  if name.starts_with("MATRIX_") { fail mistake(member.value, "MATRIX_ is kept for settings") }
  name
}

fn read_need(node: Node, positions: Positions) -> Size {
  name = node.text()
  positions.get(name) else fail mistake(node, "there's no template named {json.quote(name)}")
}

// Returns each template of `needs_matching` once.
fn read_listed(node: Node, needed: [Size], positions: Positions) -> List<Size> {
  var listed = List<Size>()
  for item in optional_items(node) {
    source = read_need(item, positions)
    if needed.has(source) {
      fail mistake(item, "{json.quote(item.text())} is in \"needs\" too")
    }

    listed.push_unique(source)
  }

  listed
}

fn read_when(node: Node) -> When? {
  word = try node.opt_text()
  When.from_name(word) else fail mistake(node, "must be success, failure or always")
}

fn read_tolerated(node: Node, axes: [Axis]) -> List<Pattern> {
  match node.value() {
    :missing | :null | :bool(false) => []
    :text(_) => []  // It's a condition, which can't be answered yet.
    :bool(true) => [Pattern { choices: [] }]
    :list(items) => items.map(item => read_pattern(item, axes))
    :number(_) | :object(_) | :raw => fail mistake(node, "must be a Boolean, a list or a condition")
  }
}

// Returns the items of a list that may be left out.
fn optional_items(node: Node) -> List<Node> {
  if node.has_value() { node.items().list() } else { [] }
}

fn read_matrix(template: Node) -> Matrix {
  inclusions = optional_items(template.at("include"))
  var matrix = Matrix {}
  if template.at("matrix").has_value() {
    matrix.axes = template.at("matrix").entries().map(member => Axis {
      name: axis_name(member),
      values: member.value.items().map(item => read_value(item)),
    })
  } else if inclusions.first() is some(first) {
    // The inclusions are all the combinations, so the first of them names the axes.
    matrix.axes = first.entries().map(member => Axis { name: axis_name(member), values: [] })
  }

  matrix.is_list =
    template.at("include").has_value() and matrix.axes.all(axis => axis.values.is_empty())
  matrix.inclusions = inclusions.map(item => read_combination(item, matrix.axes))
  axes = matrix.all_axes()
  matrix.exclusions = optional_items(template.at("exclude")).map(item => read_pattern(item, axes))
  matrix
}

// Each axis becomes a variable, whose name is in capitals, so two mustn't differ only by case.
const axis_letters = ascii_set_where(c => c is 'a'..='z' | '0'..='9' | '_')

fn axis_name(member: json.Member) -> Text {
  if member.name.is_empty() or not member.name.bytes.all(byte => axis_letters.has(byte)) {
    fail mistake(member.value, "a setting's name can only have a to z, digits and _")
  }

  member.name
}

// A number is kept as it's written, so that version 3.10 doesn't turn into 3.1.
fn read_value(node: Node) -> Text {
  value: Text = match node.value() {
    :text(text) | :number(text) => text
    :bool(flag) => "{flag}"
    :missing => fail mistake(node, "is needed")
    :null | :list(_) | :object(_) | :raw =>
      fail mistake(node, "must be text, a number or a Boolean")
  }

  if value.char_list().any(c => c.is_unsafe_to_print()) {
    fail mistake(node, "can't have a control character")
  }

  value
}

fn read_combination(node: Node, axes: [Axis]) -> Combination {
  node.deny_unknown_names(axes.map(axis => axis.name[..]))
  axes.map(axis => read_value(node.at(axis.name)))
}

// A value that the matrix doesn't have is refused, since a misspelled one would match nothing.
fn read_pattern(node: Node, axes: [Axis]) -> Pattern {
  node.deny_unknown_names(axes.map(axis => axis.name[..]))
  var choices = List<Choice>()
  for position, axis in axes {
    given = node.get(axis.name) else continue
    value = read_value(given)
    if not axis.values.has(value) {
      fail mistake(given, "no combination has the value {json.quote(value)}")
    }

    choices.push(Choice { axis: position, value })
  }

  if choices.is_empty() { fail mistake(node, "must name at least one setting") }
  Pattern { choices }
}
