import ./plan { Job, Template }

fn template(name: Str, prerequisites: List<Size> = [], when: When = :success) -> Template {
  Template { name, command: "true", prerequisites, when }
}

// Runs the jobs one at a time, and returns their states. A job fails if its name begins with "bad".
fn outcomes(templates: List<Template>) -> Text {
  var schedule = Schedule.new(Plan { templates })
  while schedule.start_next() is some(id) {
    is_bad = templates[id.stage].name.starts_with("bad")
    schedule.finish(id, if is_bad { :failed } else { :succeeded })
  }

  states = schedule.stages.flat_map(stage => stage.states.map(state => copy state.name))
  "{states.join(" ")}: {schedule.verdict().name}"
}

test "a job waits for all of its prerequisites, wherever they are in the file" {
  var schedule =
    Schedule.new(Plan { templates: [template("last", [1, 2]), template("a"), template("b")] })
  a = JobId { stage: 1, job: 0 }
  b = JobId { stage: 2, job: 0 }
  expect schedule.start_next() == a
  expect schedule.start_next() == b
  schedule.finish(b, :succeeded)
  expect schedule.start_next() is none
  schedule.finish(a, :succeeded)
  expect schedule.start_next() == JobId { stage: 0, job: 0 }
}

test "a job runs after success, after failure or always" {
  followers = [template("s", [0]), template("f", [0], :failure), template("a", [0], :always)]
  expect outcomes([template("good")] + followers) == "passed passed skipped passed: passed"
  expect outcomes([template("bad")] + followers) == "failed skipped passed passed: failed"
}

test "a failure is remembered past a job that was skipped, or that passed" {
  expect outcomes([template("bad"), template("a", [0]), template("alert", [1], :failure)])
    == "failed skipped passed: failed"
  expect outcomes([template("bad"), template("report", [0], :always), template("deploy", [1])])
    == "failed passed skipped: failed"
}

test "a template with no jobs counts as skipped, and passes a failure on" {
  empty = Template { ..template("empty", [0]), jobs: [] }
  expect outcomes([template("good"), empty, template("deploy", [1])]) == "passed skipped: passed"
  expect outcomes([template("bad"), empty, template("alert", [1], :failure)])
    == "failed passed: failed"
}

test "a sibling that ends by itself as it's canceled keeps its own outcome" {
  (ending, state) =
    each((Ending.succeeded, State.passed), (:failed, :failed), (:stopped, :canceled))
  var schedule =
    Schedule.new(Plan { templates: [Template { ..template("t"), jobs: [Job {}, Job {}] }] })
  first = schedule.start_next() else panic("no first job")
  second = schedule.start_next() else panic("no second job")
  schedule.finish(first, :failed)
  expect schedule.state(second) == :stopping and not schedule.is_over()
  schedule.finish(second, ending)
  expect schedule.state(second) == state and schedule.verdict() == :failed
}

// A slow model of the README's rules, which shares no logic with the schedule.

data Shape {
  tolerated: List<Bool>,  // one for each job
  needs: List<Bool>,      // one for each of the templates before it
  when: When,
  fail_fast: Bool,
  is_cleanup: Bool,
}

type Step = start | finish(choice: u8, Ending) | cancel

// A template has no states until it has been decided which of its jobs run.
type Model { templates: List<Template>, states: List<List<State>?>, is_canceled: Bool = false }

fn Model.has(self, position: Size, wanted: [State]) -> Bool {
  @states[position] is some(states) and states.any(state => wanted.has(state))
}

fn Model.is_done(self, position: Size) -> Bool {
  @states[position] is not none and not @has(position, [:queued, :running, :stopping])
}

fn Model.has_failed_ancestor(self, position: Size) -> Bool {
  @templates[position].prerequisites.any(
    needed => @has(needed, [:failed]) or @has_failed_ancestor(needed)
  )
}

fn Model.first_state(self, position: Size) -> State {
  template = @templates[position]
  if @is_canceled and not template.is_cleanup { return :canceled }
  all_ran = template.prerequisites.all(
    needed => @has(needed, [:passed, :tolerated]) and not @has(needed, [:canceled])
  )
  runs = match template.when {
    :success => all_ran and not @has_failed_ancestor(position)
    :failure => @has_failed_ancestor(position)
    :always => true
  }

  if runs { :queued } else { :skipped }
}

fn Model.jobs_in(self, wanted: [State]) -> List<JobId> {
  var found = List<JobId>()
  for stage, decided in @states {
    states = decided else continue
    for job, state in states {
      if wanted.has(state) { found.push(JobId { stage, job }) }
    }
  }

  found
}

fn Model.set(edit self, id: JobId, state: State) {
  if edit @states[id.stage] is some(states) { states[id.job] = state }
}

fn Model.start(edit self) -> JobId? {
  for _ in @templates {
    for position in 0..@templates.size {
      template = @templates[position]
      if @states[position] is none and template.prerequisites.all(needed => @is_done(needed)) {
        @states[position] = List.filled(template.jobs.size, @first_state(position))
      }
    }
  }

  id = try @jobs_in([:queued]).first()
  @set(id, :running)
  id
}

fn Model.cancel_template(edit self, position: Size) {
  if @templates[position].is_cleanup { return }
  for (from, to) in [(State.queued, State.canceled), (:running, :stopping)] {
    for id in @jobs_in([from]) {
      if id.stage == position { @set(id, to) }
    }
  }
}

fn Model.finish(edit self, id: JobId, ending: Ending) {
  template = @templates[id.stage]
  if ending is :succeeded { return @set(id, :passed) }
  if ending is :stopped and @jobs_in([:stopping]).has(id) { return @set(id, :canceled) }
  if template.jobs[id.job].is_tolerated { return @set(id, :tolerated) }
  @set(id, :failed)
  if template.fail_fast { @cancel_template(id.stage) }
}

// With `is_reversed`, templates need those that come after them in the plan.
fn templates_of(shapes: [Shape], is_reversed: Bool) -> List<Template> {
  var templates = List<Template>()
  for position, shape in shapes {
    var prerequisites = List<Size>()
    for earlier, is_needed in shape.needs.first_items(position) {
      if is_needed {
        prerequisites.push(if is_reversed { shapes.size - 1 - earlier } else { earlier })
      }
    }

    templates.push(Template {
      ..template("t{position}", prerequisites, shape.when),
      jobs: shape.tolerated.first_items(3).map(is_tolerated => Job { is_tolerated }),
      fail_fast: shape.fail_fast,
      is_cleanup: shape.is_cleanup,
    })
  }

  if is_reversed { templates.reversed() } else { templates }
}

fn take_step(edit schedule: Schedule, edit model: Model, step: Step) {
  match step {
    :start => expect schedule.start_next() == model.start()
    :finish(choice, ending) => {
      active = model.jobs_in([:running, :stopping])
      if active.is_empty() { return }
      id = active[Int(choice) % active.size]
      schedule.finish(id, ending)
      model.finish(id, ending)
    }
    :cancel => {
      schedule.cancel()
      model.is_canceled = true
      for position in 0..model.templates.size { model.cancel_template(position) }
    }
  }

  for position, stage in schedule.stages {
    expect stage.states
      == (model.states[position] else List.filled(stage.states.size, State.waiting))
  }
}

test "agrees with the model in any order of events, and every job settles" (
  shapes: [Shape; 5],
  is_reversed: Bool,
  endings: List<(u8, Ending, Bool)>,
  cancel_at: u8?,
) {
  templates = templates_of(shapes, is_reversed)
  var schedule = Schedule.new(Plan { templates })
  var model = Model { templates, states: templates.map(_ => none) }

  // There are at most 15 jobs, and each round ends one if any can run.
  for round in 0..16 {
    (choice, ending, starts_two) = endings.get(round) else (0, :succeeded, true)
    take_step(edit schedule, edit model, :start)
    if starts_two { take_step(edit schedule, edit model, :start) }
    if cancel_at is some(at) and Int(at) % 16 == round {
      take_step(edit schedule, edit model, :cancel)
    }

    take_step(edit schedule, edit model, :finish(choice, ending))
  }

  expect schedule.is_over()
  expected: Verdict = if not model.jobs_in([:failed]).is_empty() {
    :failed
  } else if model.is_canceled {
    :canceled
  } else {
    :passed
  }

  expect schedule.verdict() == expected
}
