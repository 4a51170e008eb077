// A slow model of the README's rules, which shares no logic with the program. Each generated
// pipeline is written as a file, so the comparison covers reading it too.
import json
import ./pipeline_file
import ./plan { Plan, Template, When }
import ./schedule { JobId, Schedule, Verdict }
import ./stage { Ending, Result, State }

// Settings and outputs have the same two values, so that they're often equal.
type Word = x | y
type Output = a | b
type Axes = plain | empty_list | os | cpu | os_cpu | cpu_os
type Role = ordinary | tolerated | excluded

// One combination, and the value that its job gives each Output.
data Cell { role: Role, outputs: [Word?; 2] }

// A template that's read is only named in the inputs, which take its result and all its outputs.
type Link = unrelated | needed | is_read

// Each u8 picks one of the template's settings, or one of the templates before it.
type Term = word(Word) | setting(u8) | output(u8, Output)

type Question =
  | output_is(u8, Output, Term)
  | output_is_set(u8, Output)
  | result_is(u8, Result)
  | differ(Term, Term)
  | neither(Question, Question)
  | both(Question, Question)

data Shape {
  axes: Axes,
  cells: [Cell; 4],
  links: [Link; 4],      // one for each of the templates before it
  is_listed: [Bool; 4],  // whether each of those is in `needs_matching`, and so not in `needs`
  when: When?,
  condition: Question?,
  tolerate: Question?,  // written in place of the patterns for the cells that are tolerated
  fail_fast: Bool,
  is_cleanup: Bool,
}

data ModelJob { settings: List<(Text, Word)>, cell: Cell }

fn Shape.axis_names(self) -> List<Text> {
  if @axes is :plain | :empty_list { [] } else { @axes.name.split('_').map(name => copy name) }
}

fn Shape.combinations(self) -> List<ModelJob> {
  if @axes is :empty_list { return [] }
  names = @axis_names()
  rows: List<List<Word>> = match names.size {
    0 => [[]]
    1 => [[:x], [:y]]
    else => [[:x, :x], [:x, :y], [:y, :x], [:y, :y]]
  }

  List.filled_by(rows.size, row => ModelJob {
    settings: List.filled_by(names.size, axis => (copy names[axis], rows[row][axis])),
    cell: @cells[row],
  })
}

// No pattern can exclude the job of a template that has no settings.
fn Shape.jobs(self) -> List<ModelJob> {
  @combinations().filter(job => @axes is :plain or job.cell.role is not :excluded)
}

fn Shape.runs_on(self) -> When {
  @when else if @is_cleanup { When.always } else { When.success }
}

// Returns the condition, unless the file would be refused with it.
fn Shape.allowed(self, condition: Question?, position: Size) -> Question? {
  question = try condition
  if position == 0 or (@runs_on() is :success and question.asks_result()) { return none }
  question
}

fn Shape.prerequisites(self, position: Size) -> List<Size> {
  conditions = [@condition, @tolerate]
    .filter_map(condition => @allowed(condition, position))
    .map(question => question.written(self, position))
    .join(" ")
  var found = List<Size>()
  for source, link in @links[..position] {
    if link is not :unrelated or @is_listed[source] or conditions.contains("t{source}.") {
      found.push(source)
    }
  }

  found
}

// A cleanup job, or one that waits for a failure, is refused without a prerequisite. So it's given
// one, unless it comes first, and then it's made an ordinary job.
fn Shape.accepted(self, position: Size) -> Shape {
  var shape = self
  if position == 0 {
    shape.is_cleanup = false
    if @when == When.failure { shape.when = none }
  } else if (@is_cleanup or @when == When.failure) and @prerequisites(position).is_empty() {
    shape.links[0] = :needed
  }

  shape
}

fn ModelJob.agrees_with(self, other: ModelJob) -> Bool {
  not @settings.any(ours => other.settings.any(theirs => ours.0 == theirs.0 and ours.1 != theirs.1))
}

fn Shape.can_list(self, source: Shape) -> Bool {
  @jobs().is_empty()
    or (@axis_names().any(name => source.axis_names().has(name))
      and @jobs().all(job => source.jobs().any(other => job.agrees_with(other))))
}

fn Question.asks_result(self) -> Bool {
  match self {
    :neither(left, right) | :both(left, right) => left.asks_result() or right.asks_result()
    else => self is :result_is(_, _)
  }
}

// ## Writing the file

fn Term.written(self, shape: Shape, position: Size) -> Text {
  names = shape.axis_names()
  match self {
    :word(word) => "'{word.name}'"
    :setting(_) if names.is_empty() => "'x'"
    :setting(pick) => "matrix.{names[Int(pick) % names.size]}"
    :output(pick, output) => "t{Int(pick) % position}.outputs.{output.name}"
  }
}

fn Question.written(self, shape: Shape, position: Size) -> Text {
  match self {
    :output_is(pick, output, term) =>
      "t{Int(pick) % position}.outputs.{output.name} == {term.written(shape, position)}"
    :output_is_set(pick, output) => "'' != t{Int(pick) % position}.outputs.{output.name}"
    :result_is(pick, result) => "t{Int(pick) % position}.result == '{result.name}'"
    :differ(left, right) => "{left.written(shape, position)} != {right.written(shape, position)}"
    :neither(left, right) =>
      "not ({left.written(shape, position)} or {right.written(shape, position)})"
    :both(left, right) => "{left.written(shape, position)} and {right.written(shape, position)}"
  }
}

fn object(fields: [(Text, Text)]) -> Text {
  "\{" + fields.map(((name, value)) => "{json.quote(name)}: {value}").join(", ") + "}"
}

fn Shape.patterns(self, role: Role) -> Text {
  patterns = @combinations()
    .filter(job => job.cell.role == role)
    .map(job => object(job.settings.map(((name, word)) => (copy name, json.quote(word.name)))))
  "[{patterns.join(", ")}]"
}

fn Shape.written_tolerate(self, position: Size) -> Text {
  if @allowed(@tolerate, position) is some(question) {
    return json.quote(question.written(self, position))
  }

  if @axes is :plain { "{@cells[0].role is :tolerated}" } else { @patterns(:tolerated) }
}

fn Shape.written(self, position: Size) -> Text {
  var needs = List<Text>(), listed = List<Text>(), inputs = List<(Text, Text)>()
  for source, link in @links[..position] {
    if @is_listed[source] {
      listed.push("\"t{source}\"")
    } else if link is :needed {
      needs.push("\"t{source}\"")
    }

    if link is not :is_read { continue }
    inputs.push(("result{source}", "\"t{source}.result\""))
    for output in Output.all {
      inputs.push(("{output.name}{source}", "\"t{source}.outputs.{output.name}\""))
    }
  }

  var fields: List<(Text, Text)> = [
    ("run", `"true"`),
    ("needs", "[{needs.join(", ")}]"),
    ("inputs", object(inputs)),
    ("tolerate", @written_tolerate(position)),
  ]
  if @axes is :empty_list {
    fields.push(("include", "[]"))
  } else if @axes is not :plain {
    fields.push(("matrix", object(@axis_names().map(name => (copy name, copy `["x", "y"]`)))))
    fields.push(("exclude", @patterns(:excluded)))
  }

  if not listed.is_empty() { fields.push(("needs_matching", "[{listed.join(", ")}]")) }
  if @when is some(when) { fields.push(("when", json.quote(when.name))) }
  if @allowed(@condition, position) is some(question) {
    fields.push(("if", json.quote(question.written(self, position))))
  }

  if @is_cleanup { fields.push(("cleanup", "true")) }
  if not @fail_fast { fields.push(("fail_fast", "false")) }
  object(fields)
}

// ## The model

// Its templates are in the order of the shapes. With `is_reversed`, the file has them the other way
// round, so that they need those that come after them.
type Model {
  shapes: List<Shape>,
  is_reversed: Bool,
  states: List<List<State>>,
  // The jobs that may fail. Each was asked when its `if` was, and not when it failed.
  excused: List<JobId> = [],
  ended: List<JobId> = [],
  is_canceled: Bool = false,
}

// Turns a position among the shapes into one in the file, or back.
fn Model.place(self, position: Size) -> Size {
  if @is_reversed { @shapes.size - 1 - position } else { position }
}

fn Model.in_file(self, id: JobId) -> JobId { JobId { stage: @place(id.stage), job: id.job } }

fn Model.new(shapes: [Shape], is_reversed: Bool) -> Model {
  accepted = List.filled_by(shapes.size, position => shapes[position].accepted(position))
  states = accepted.map(shape => shape.jobs().map(_ => State.waiting))
  Model { shapes: accepted, is_reversed, states }
}

fn Model.read_plan(self) -> Plan {
  members = List.filled_by(@shapes.size, at => {
    ("t{@place(at)}", @shapes[@place(at)].written(@place(at)))
  })

  templates = pipeline_file.parse(object([("templates", object(members))])).templates

  // A file can't ask cleanup jobs to fail fast, but the schedule mustn't rely on that.
  Plan.new(List.filled_by(templates.size, at => {
    shape = @shapes[@place(at)]
    fail_fast = templates[at].fail_fast or (shape.is_cleanup and shape.fail_fast)
    Template { ..templates[at], fail_fast }
  }))
}

fn Model.prerequisites(self, position: Size) -> List<Size> {
  @shapes[position].prerequisites(position)
}

fn Model.state(self, id: JobId) -> State { @states[id.stage][id.job] }

fn Model.is_done(self, id: JobId) -> Bool {
  @state(id) is not :waiting | :queued | :running | :stopping
}

fn Model.jobs_of(self, stage: Size) -> List<JobId> {
  List.filled_by(@states[stage].size, job => JobId { stage, job })
}

fn Model.matches(self, source: Size, id: JobId) -> List<JobId> {
  @jobs_of(source).filter(other => @job(id).agrees_with(@job(other)))
}

// Returns all the jobs that this one waits for, directly or through others.
fn Model.awaited(self, id: JobId) -> List<JobId> {
  Set.of(@prerequisites(id.stage).flat_map(source => {
    if not @shapes[id.stage].is_listed[source] { return @whole_of(source) }
    @with_awaited(@matches(source, id))
  })).keys()
}

fn Model.with_awaited(self, jobs: [JobId]) -> List<JobId> {
  jobs + jobs.flat_map(id => @awaited(id))
}

// A template with no jobs still waits, and for the whole of those that it lists.
fn Model.whole_of(self, stage: Size) -> List<JobId> {
  if not @states[stage].is_empty() { return @with_awaited(@jobs_of(stage)) }
  @prerequisites(stage).flat_map(source => @whole_of(source))
}

fn Model.result(self, source: Size, reader: JobId) -> Result {
  is_listed = @shapes[reader.stage].is_listed[source]
  jobs = if is_listed { @matches(source, reader) } else { @jobs_of(source) }
  states = jobs.map(id => @state(id))
  if states.has(:failed) { return :failed }
  if states.has(:canceled) { return :canceled }
  if states.has(:passed) or (states.has(:tolerated) and not is_listed) { :passed } else { :skipped }
}

fn Model.job(self, id: JobId) -> ModelJob { @shapes[id.stage].jobs()[id.job] }

fn Model.output(self, source: Size, output: Output, reader: JobId) -> Text {
  own = @job(reader)
  shape = @shapes[reader.stage]
  sees_tolerated = shape.is_cleanup or shape.runs_on() is :failure | :always
  var lines = List<Text>()
  for position, job in @shapes[source].jobs() {
    id = JobId { stage: source, job: position }
    if not own.agrees_with(job) or not @ended.has(id) { continue }
    if not sees_tolerated and @jobs_in([:tolerated]).has(id) { continue }
    if job.cell.outputs[Int(output)] is some(word) { lines.push_unique(word.name) }
  }

  lines.join("\n")
}

fn Model.value(self, term: Term, reader: JobId) -> Text {
  settings = @job(reader).settings
  match term {
    :word(word) => word.name
    :setting(_) if settings.is_empty() => "x"
    :setting(pick) => settings[Int(pick) % settings.size].1.name
    :output(pick, output) => @output(Int(pick) % reader.stage, output, reader)
  }
}

fn Model.answer(self, question: Question, reader: JobId) -> Bool {
  match question {
    :output_is(pick, output, term) => @value(:output(pick, output), reader) == @value(term, reader)
    :output_is_set(pick, output) => not @value(:output(pick, output), reader).is_empty()
    :result_is(pick, result) => @result(Int(pick) % reader.stage, reader) == result
    :differ(left, right) => @value(left, reader) != @value(right, reader)
    :neither(left, right) => not @answer(left, reader) and not @answer(right, reader)
    :both(left, right) => @answer(left, reader) and @answer(right, reader)
  }
}

fn Model.inputs(self, reader: JobId) -> List<(Text, Text)> {
  var inputs = List<(Text, Text)>()
  for source, link in @shapes[reader.stage].links[..reader.stage] {
    if link is not :is_read { continue }
    inputs.push(("result{source}", @result(source, reader).name))
    for output in Output.all {
      inputs.push(("{output.name}{source}", @output(source, output, reader)))
    }
  }

  inputs
}

fn Model.first_state(self, id: JobId) -> State {
  shape = @shapes[id.stage]
  if @is_canceled and not shape.is_cleanup { return :canceled }
  all_passed = @prerequisites(id.stage).all(needed => @result(needed, id) is :passed)
  follows_failure = @awaited(id).any(each => @state(each) is :failed)
  runs = match shape.runs_on() {
    :success => all_passed and not follows_failure
    :failure => follows_failure
    :always => true
  }

  is_met = shape.allowed(shape.condition, id.stage) is not some(question) or @answer(question, id)
  if not (runs and is_met) { return :skipped }
  has_failed_fast = shape.fail_fast and not shape.is_cleanup and @states[id.stage].has(:failed)
  if has_failed_fast { :canceled } else { :queued }
}

fn Model.is_excused(self, id: JobId) -> Bool {
  shape = @shapes[id.stage]
  question = shape.allowed(shape.tolerate, id.stage) else return @job(id).cell.role is :tolerated
  @answer(question, id)
}

// They're in the order of the file.
fn Model.jobs_in(self, wanted: [State]) -> List<JobId> {
  var found = List<JobId>()
  for at in 0..@shapes.size {
    for job, state in @states[@place(at)] {
      if wanted.has(state) { found.push(JobId { stage: @place(at), job }) }
    }
  }

  found
}

fn Model.set(edit self, id: JobId, state: State) { @states[id.stage][id.job] = state }

fn Model.start(edit self) -> JobId? {
  for stage in 0..@shapes.size {
    for id in @jobs_of(stage) {
      if @state(id) is :waiting and @awaited(id).all(each => @is_done(each)) {
        @set(id, @first_state(id))
        if @is_excused(id) { @excused.push(id) }
      }
    }
  }

  id = try @jobs_in([:queued]).first()
  @set(id, :running)
  id
}

fn Model.cancel_template(edit self, position: Size) {
  if @shapes[position].is_cleanup { return }
  for (from, to) in [(State.queued, State.canceled), (:running, :stopping)] {
    for id in @jobs_in([from]) {
      if id.stage == position { @set(id, to) }
    }
  }
}

fn Model.finish(edit self, id: JobId, ending: Ending) {
  @ended.push(id)
  if ending is :succeeded { return @set(id, :passed) }
  if ending is :stopped and @jobs_in([:stopping]).has(id) { return @set(id, :canceled) }
  if @excused.has(id) { return @set(id, :tolerated) }
  @set(id, :failed)
  if @shapes[id.stage].fail_fast { @cancel_template(id.stage) }
}

// ## The comparison

type Step = start | finish(choice: u8, Ending) | cancel

fn Cell.output_map(self) -> Map<Text, Text> {
  var outputs = Map<Text, Text>()
  for output in Output.all {
    if @outputs[Int(output)] is some(word) { outputs[output.name] = word.name }
  }

  outputs
}

fn take_step(edit schedule: Schedule, edit model: Model, step: Step) {
  match step {
    :start => {
      started = model.start()
      expect schedule.next_job() == started.map(id => model.in_file(id))
      if started is some(id) {
        expect schedule.inputs(model.in_file(id)) == model.inputs(id)
        schedule.start(model.in_file(id))
      }
    }
    :finish(choice, ending) => {
      active = model.jobs_in([:running, :stopping])
      if active.is_empty() { return }
      id = active[Int(choice) % active.size]
      schedule.finish(model.in_file(id), ending, model.job(id).cell.output_map())
      model.finish(id, ending)
    }
    :cancel => {
      schedule.cancel()
      model.is_canceled = true
      for position in 0..model.shapes.size { model.cancel_template(position) }
    }
  }

  for position, states in model.states {
    stage = schedule.stages[model.place(position)]
    expect stage.states == states
  }
}

fn compare(take start: Model, endings: [(u8, Ending, Bool)], cancel_at: u8?) {
  var model = start
  var schedule = Schedule.new(model.read_plan())

  // There are at most 20 jobs, and each round ends one if any can run.
  for round in 0..21 {
    (choice, ending, starts_two) = endings.get(round) else (0, :succeeded, true)
    take_step(edit schedule, edit model, :start)
    if starts_two { take_step(edit schedule, edit model, :start) }
    if cancel_at is some(at) and Int(at) % 21 == round {
      take_step(edit schedule, edit model, :cancel)
    }

    take_step(edit schedule, edit model, :finish(choice, ending))
  }

  expect schedule.is_over()
  expected: Verdict = if not model.jobs_in([:failed]).is_empty() {
    :failed
  } else if model.is_canceled {
    :canceled
  } else {
    :passed
  }

  expect schedule.verdict() == expected
}

test "agrees with the model in any order of events, and every job settles" (
  shapes: [Shape; 5],
  is_reversed: Bool,
  endings: List<(u8, Ending, Bool)>,
  cancel_at: u8?,
) {
  unlisted = shapes.map(shape => Shape { ..shape, is_listed: [false; 4] })
  compare(Model.new(unlisted, is_reversed), endings, cancel_at)
}

// Few templates could be listed if they were left to chance, so the first two get the settings for
// it.
test "agrees with the model when jobs wait for their matches" (
  shapes: [Shape; 5],
  is_reversed: Bool,
  endings: List<(u8, Ending, Bool)>,
  cancel_at: u8?,
) {
  var listing = shapes
  listing[0].axes = :os_cpu
  if listing[1].axis_names().is_empty() { listing[1].axes = :os }
  for position in 0..listing.size {
    for source in 0..position {
      if not listing[position].can_list(listing[source]) {
        listing[position].is_listed[source] = false
      }
    }
  }

  compare(Model.new(listing, is_reversed), endings, cancel_at)
}

test "a template can be listed exactly when the model says so" (
  source: Shape,
  lister: Shape,
  is_reversed: Bool,
) {
  model = Model.new([source, Shape { ..lister, is_listed: [true; 4] }], is_reversed)
  if lister.can_list(source) {
    _ = model.read_plan()
  } else {
    expect model.read_plan() fails pipeline_file.Mistake {
      place: "templates.t1.needs_matching",
      ..,
    }
  }
}

// Most generated jobs are skipped, or wait for a whole template. Here each template lists the one
// before it, and has no `if`, so that one platform can get far ahead.
fn chain_of(shapes: [Shape; 5]) -> [Shape; 5] {
  var chain = shapes
  for position, edit shape in chain {
    if shape.axes is not :os_cpu | :cpu_os { shape.axes = :os }
    shape.condition = none
    for edit cell in shape.cells {
      if cell.role is :excluded { cell.role = :ordinary }
    }

    for source in 0..shape.links.size {
      shape.is_listed[source] = source == position - 1
      shape.links[source] = if shape.is_listed[source] { :is_read } else { :unrelated }
    }
  }

  chain
}

test "agrees with the model along a chain of matches" (
  shapes: [Shape; 5],
  is_reversed: Bool,
  endings: [(u8, Ending, Bool); 20],
  cancel_at: u8?,
) {
  set_time_limit(120s)

  // A condition could mention a template further back, and so wait for the whole of it.
  chain = chain_of(shapes).map(shape => Shape { ..shape, tolerate: none })
  compare(Model.new(chain, is_reversed), endings, cancel_at)
}

test "agrees with the model when conditions say which jobs of a chain may fail" (
  shapes: [Shape; 5],
  questions: [Question; 5],
  is_reversed: Bool,
  endings: [(u8, Ending, Bool); 20],
  cancel_at: u8?,
) {
  set_time_limit(120s)
  var chain = chain_of(shapes)
  for position, edit shape in chain { shape.tolerate = questions[position] }
  compare(Model.new(chain, is_reversed), endings, cancel_at)
}
