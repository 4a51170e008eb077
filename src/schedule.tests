import ./matrix { Axis }
import ./plan { Job, Template }

fn template(name: Str, prerequisites: List<Size> = [], when: When = :success) -> Template {
  Template { name, command: "true", prerequisites, when }
}

fn Schedule.start_next(edit self) -> JobId? {
  id = try @next_job()
  @start(id)
  id
}

// Runs the jobs one at a time, and returns their states. A job fails if its name begins with "bad".
fn outcomes(templates: List<Template>) -> Text {
  var schedule = Schedule.new(Plan.new(templates))
  while schedule.start_next() is some(id) {
    is_bad = templates[id.stage].name.starts_with("bad")
    schedule.finish(id, if is_bad { :failed } else { :succeeded })
  }

  states = schedule.stages.flat_map(stage => stage.states.map(state => copy state.name))
  "{states.join(" ")}: {schedule.verdict().name}"
}

test "a job waits for all of its prerequisites, wherever they are in the file" {
  var schedule = Schedule.new(Plan.new([template("last", [1, 2]), template("a"), template("b")]))
  a = JobId { stage: 1, job: 0 }
  b = JobId { stage: 2, job: 0 }
  expect schedule.start_next() == a
  expect schedule.start_next() == b
  schedule.finish(b, :succeeded)
  expect schedule.start_next() is none
  schedule.finish(a, :succeeded)
  expect schedule.start_next() == JobId { stage: 0, job: 0 }
}

test "a cleanup job can go ahead of the ordinary jobs, which keep their places" {
  tidy = Template { ..template("tidy", [1], :always), is_cleanup: true }
  var schedule = Schedule.new(Plan.new([template("later", [1]), template("work"), tidy]))
  expect schedule.next_job(only_cleanup: true) is none
  schedule.finish(schedule.start_next() else panic("no first job"), :succeeded)
  expect schedule.next_job(only_cleanup: true) == JobId { stage: 2, job: 0 }
  expect schedule.next_job() == JobId { stage: 0, job: 0 }
}

test "a job runs after success, after failure or always" {
  followers = [template("s", [0]), template("f", [0], :failure), template("a", [0], :always)]
  expect outcomes([template("good")] + followers) == "passed passed skipped passed: passed"
  expect outcomes([template("bad")] + followers) == "failed skipped passed passed: failed"
}

test "a failure is remembered past a job that was skipped, or that passed" {
  expect outcomes([template("bad"), template("a", [0]), template("alert", [1], :failure)])
    == "failed skipped passed: failed"
  expect outcomes([template("bad"), template("report", [0], :always), template("deploy", [1])])
    == "failed passed skipped: failed"
}

test "a template with no jobs counts as skipped, and passes a failure on" {
  empty = Template { ..template("empty", [0]), jobs: [] }
  expect outcomes([template("good"), empty, template("deploy", [1])]) == "passed skipped: passed"
  expect outcomes([template("bad"), empty, template("alert", [1], :failure)])
    == "failed passed: failed"
}

test "a sibling that ends by itself as it's canceled keeps its own outcome" {
  (ending, state) =
    each((Ending.succeeded, State.passed), (:failed, :failed), (:stopped, :canceled))
  var schedule = Schedule.new(Plan.new([Template { ..template("t"), jobs: [Job {}, Job {}] }]))
  first = schedule.start_next() else panic("no first job")
  second = schedule.start_next() else panic("no second job")
  schedule.finish(first, :failed)
  expect schedule.state(second) == :stopping and not schedule.is_over()
  schedule.finish(second, ending)
  expect schedule.state(second) == state and schedule.verdict() == :failed
}

test "20,000 builds end one at a time, and each test starts as soon as its matches have" {
  group_size = each(1, 10_000)
  axes: List<Axis> = [Axis { name: "group", values: [] }]
  jobs = List.filled_by(20_000, job => Job { values: ["{job / group_size}"] })
  tests = Template { ..template("test", [1]), matched: [1], axes, jobs }
  var schedule = Schedule.new(Plan.new([tests, Template { ..template("build"), axes, jobs }]))
  for first in 0..jobs.size by group_size {
    for stage in [Size(1), 0] {
      for job in first..first + group_size {
        id = JobId { stage, job }
        expect schedule.start_next() == id
        schedule.finish(id, :succeeded)
      }
    }
  }

  expect schedule.verdict() == :passed
}
