// The progress of one template's jobs, which are each other's siblings.
import ./plan { Job, Template, agree }

pub table State | is_settled: Bool | activity: Activity {
  waiting       | false            | :idle  // for its prerequisites
  queued        | false            | :idle  // for a free slot
  running       | false            | :active
  stopping      | false            | :active  // canceled, but its command hasn't ended yet
  passed        | true             | :ran
  failed        | true             | :ran
  tolerated     | true             | :ran
  skipped       | true             | :idle
  canceled      | true             | :idle
}

// Whether a job has a command that hasn't ended yet, or got its outcome from one that has.
pub type Activity = idle | active | ran

// How a job's command ended.
pub type Ending = succeeded | failed | stopped

// How a whole template went, or a job's matches in it, as the jobs that follow see it.
pub type Result = passed | failed | skipped | canceled

// What became of some of a job's prerequisites.
pub data History {
  all_passed: Bool = true,
  // Whether one of them failed, or a job that they waited for did, however far back.
  has_failure: Bool = false,
}

pub type Stage {
  pub readonly template: Template,
  // One for each of the template's jobs.
  pub readonly states: List<State>,
  // What each job produced. A job that failed keeps its outputs, since a cleanup may need them.
  pub readonly outputs: List<Map<Text, Text>>,
  // For each job that has been decided, whether one that it waited for failed, however far back.
  pub readonly follows_failure: List<Bool>,
  // The jobs that have settled, in the order that they did.
  pub readonly settled: List<Size> = [],
  // Whether the prerequisites that are needed whole have settled, so that jobs can be decided.
  pub readonly is_open: Bool = false,
  // What became of those prerequisites.
  pub readonly history: History = History {},
  // Whether the run was canceled. It stays false for cleanup jobs.
  pub readonly is_canceled: Bool = false,
  // Whether a job has failed under `fail_fast`.
  is_halted: Bool = false,
  unsettled: Size,
  // No job before this position is queued.
  next: Size = 0,
}
  claim @states.size == @template.jobs.size and @outputs.size == @states.size
  claim @follows_failure.size == @states.size
  claim @unsettled == @states.count(state => not state.is_settled)
  claim every job in @settled { job < @states.size and @states[job].is_settled }
  claim every job, state in @states { @settled.has(job) or not state.is_settled }
  claim every state in @states { @is_open or state is :waiting }
  claim @is_open or not @history.has_failure
  claim every job, state in @states { state is not :waiting or not @follows_failure[job] }
  claim not (@is_canceled and @template.is_cleanup)
  claim @is_halted == (@template.fail_fast and not @template.is_cleanup and @states.has(:failed))
  claim @next <= @states.size
  claim every job in 0..@next { @states[job] is not :queued }

  // A job is only canceled with the whole run or by a sibling that counts as failed, and a cleanup
  // job never is.
  claim every state in @states {
    if state is :stopping | :canceled {
      not @template.is_cleanup and (@is_canceled or (@template.fail_fast and @states.has(:failed)))
    }
  }

  // Once the run is canceled, or a sibling has failed under `fail_fast`, no job can start, and
  // those that had are being stopped.
  claim if @is_canceled
      or (@template.fail_fast and not @template.is_cleanup and @states.has(:failed)) {
        every state in @states { state is not :queued | :running }
      }
  // A job only gets outputs when its command ends.
  claim every method except [finish] { identical(@outputs, old @outputs) }
  claim every method { only_advances(old self, self) }

// No job goes back to an earlier state, and one that has settled keeps its outcome and its outputs.
// Once a job is queued, it can't be skipped, and what was decided from never changes.
pub spec fn only_advances(before: Stage, after: Stage) -> Bool {
  identical(after.template, before.template)
    and (not before.is_open or (after.is_open and after.history == before.history))
    and (after.is_canceled or not before.is_canceled)
    and before.settled.is_prefix_of(after.settled)
    and every job, state in before.states {
      (after.states[job] == state or progress(after.states[job]) > progress(state))
        and (not state.is_settled or identical(after.outputs[job], before.outputs[job]))
        and (after.states[job] is not :skipped or state is :waiting | :skipped)
        and (state is :waiting or after.follows_failure[job] == before.follows_failure[job])
    }
}

pub spec fn all_advance(before: [Stage], after: [Stage]) -> Bool {
  after.size == before.size
    and every position, stage in before { only_advances(stage, after[position]) }
}

pub spec fn is_unmoved(before: Stage, after: Stage) -> Bool {
  identical(after.template, before.template)
    and after.is_open == before.is_open
    and after.states == before.states
    and after.history == before.history
    and after.follows_failure == before.follows_failure
    and identical(after.outputs, before.outputs)
}

spec fn progress(state: State) -> Int {
  match state {
    :waiting => 0
    :queued => 1
    :running => 2
    :stopping => 3
    :passed | :failed | :tolerated | :skipped | :canceled => 4
  }
}

pub fn Stage.new(take template: Template) -> Stage {
  claim every given in result.outputs { given.is_empty() }

  count = template.jobs.size
  Stage {
    template,
    states: List.filled(count, State.waiting),
    outputs: List.filled_by(count, _ => Map<Text, Text>()),
    follows_failure: List.filled(count, false),
    unsettled: count,
  }
}

// A template with no jobs has to be opened too, so that it doesn't settle before its prerequisites.
pub fn Stage.is_settled(self) -> Bool {
  claim result == (@is_open and every state in @states { state.is_settled })

  @is_open and @unsettled == 0
}

pub fn Stage.has_failure(self) -> Bool { @states.has(:failed) }

// Whether a template that needs the whole of this one follows a failure.
pub fn Stage.passes_on_failure(self) -> Bool {
  @has_failure() or @history.has_failure or @follows_failure.has(true)
}

pub fn Stage.result(self) -> Result {
  claim if @is_settled() { result == result_of(@states) }

  if @has_failure() { return :failed }
  if @states.has(:canceled) { return :canceled }
  if @states.all(state => state is :skipped) { :skipped } else { :passed }
}

// A tolerated failure counts as passed.
pub spec fn result_of(states: [State]) -> Result {
  if states.has(:failed) { return :failed }
  if states.has(:canceled) { return :canceled }
  if states.has(:passed) or states.has(:tolerated) { :passed } else { :skipped }
}

// Returns the different values of this output, one to a line, from the jobs that agree with the one
// that reads it. They're in the order of the jobs, so it doesn't matter which finished first. What
// a tolerated failure set is only given to jobs that are there to deal with failures.
pub fn Stage.output(self, name: Str, reader: Template, reading_job: Job) -> Text {
  claim result == output_lines(@template, @states, @outputs, name, reader, reading_job).join("\n")

  wanted = @template.agreeing_with(reader, reading_job)
  hides_failures = reader.when is :success and not reader.is_cleanup
  var values = Set<Text>()
  for position, job in @template.jobs {
    invariant values.keys()
      == output_lines(@template, @states, @outputs[..position], name, reader, reading_job)

    if hides_failures and @states[position] is :tolerated { continue }
    if wanted.matches(job.values) and @outputs[position].get(name) is some(value) {
      values.add(value)
    }
  }

  values.keys().join("\n")
}

pub spec fn output_lines(
  source: Template,
  states: [State],
  outputs: [Map<Text, Text>],
  name: Str,
  reader: Template,
  reading_job: Job,
) -> [Text] {
  // No value is lost or repeated, and none comes from a job with other settings.
  claim result.all_distinct(line => line)
  claim every value: Text {
    result.has(value) == any position, given in outputs {
      given.get(name) == value
        and source.jobs.get(position) is some(job)
        and agree(source, job, reader, reading_job)
        and may_read(reader, states.get(position))
    }
  }

  last = outputs.last() else return []
  earlier = output_lines(source, states, outputs[..outputs.size - 1], name, reader, reading_job)
  job = source.jobs.get(outputs.size - 1) else return earlier
  value = last.get(name) else return earlier
  if not may_read(reader, states.get(outputs.size - 1)) { return earlier }
  if agree(source, job, reader, reading_job) and not earlier.has(value) {
    earlier + [value]
  } else {
    earlier
  }
}

// Whether this template's jobs get the outputs of a job that ended in this state.
pub spec fn may_read(reader: Template, state: State?) -> Bool {
  state != State.tolerated or reader.is_cleanup or reader.when is :failure | :always
}

pub fn Stage.open(edit self, history: History) {
  require not @is_open
  claim @is_open and @history == history and @is_canceled == old @is_canceled
  claim @states == old @states

  @is_open = true
  @history = history
}

// Queues a job that should run, and skips one that shouldn't, unless it's canceled.
pub fn Stage.decide(edit self, job: Size, should_run: Bool, follows_failure: Bool) {
  require @is_open and job < @states.size and @states[job] is :waiting
  claim @states == (old @states).with_item_at(job, @states[job])
  claim @states[job] is :queued | :skipped | :canceled
  claim (@states[job] is :skipped) == (not should_run and not @is_canceled)
  claim @follows_failure[job] == follows_failure and @is_canceled == old @is_canceled

  state = first_state(@is_canceled, should_run, @is_halted)
  @states[job] = state
  @follows_failure[job] = follows_failure
  if state.is_settled {
    @settled.push(job)
    @unsettled -= 1
  } else {
    @next = min(@next, job)
  }
}

// Whether a job is skipped doesn't depend on what its siblings have done.
table first_state(is_canceled: Bool, should_run: Bool, is_halted: Bool) -> State {
  true  | _     | _     => :canceled
  false | false | _     => :skipped
  false | true  | true  => :canceled
  false | true  | false => :queued
}

// Returns the position of the first queued job.
pub fn Stage.first_queued(edit self) -> Size? {
  claim is_unmoved(old self, self)
  claim if result is some(job) {
    job < @states.size and @states[job] is :queued
  } else {
    not @states.has(:queued)
  }

  if not @is_open { return none }
  while @next < @states.size {
    if @states[@next] is :queued { return @next }
    @next += 1
  }

  none
}

pub fn Stage.start(edit self, job: Size) {
  require job < @states.size and @states[job] is :queued
  claim @states == (old @states).with_item_at(job, :running)

  @states[job] = :running
}

pub fn Stage.finish(
  edit self,
  job: Size,
  ending: Ending,
  is_tolerated: Bool,
  take outputs: Map<Text, Text>,
) {
  require job < @states.size and @states[job] is :running | :stopping
  claim @states[job].is_settled and (@states[job] is :passed) == (ending is :succeeded)
  claim if ending is :failed { @states[job] is :failed | :tolerated }
  claim if is_tolerated { @states[job] is not :failed } else { @states[job] is not :tolerated }
  claim identical(@outputs, (old @outputs).with_item_at(job, outputs))

  // However a tolerated job ends, its siblings are left as they were.
  claim if is_tolerated {
    every sibling, state in old @states { sibling == job or @states[sibling] == state }
  }

  claim siblings_follow(old self, self, job)

  state = final_state(ending, @states[job], is_tolerated)
  @states[job] = state
  @outputs[job] = outputs
  @settled.push(job)
  @unsettled -= 1
  if state is :failed and @template.fail_fast and not @template.is_cleanup {
    @is_halted = true
    cancel_unsettled(edit @states, edit @settled, edit @unsettled)
  }
}

// When this job fails under `fail_fast`, its queued siblings are canceled and its running ones are
// told to stop. Any other end leaves them alone.
pub spec fn siblings_follow(before: Stage, after: Stage, job: Int) -> Bool {
  cancels = after.states.get(job) == State.failed
    and before.template.fail_fast
    and not before.template.is_cleanup
  after.states.size == before.states.size and every sibling, state in before.states {
    sibling == job
      or after.states[sibling] == match state {
        :queued if cancels => State.canceled
        :running if cancels => State.stopping
        else => state
      }
  }
}

// A command that ended by itself keeps its own outcome, even if it was about to be stopped.
table final_state(ending: Ending, state: State, is_tolerated: Bool) -> State {
  :succeeded | _         | _     => :passed
  :stopped   | :stopping | _     => :canceled
  _          | _         | true  => :tolerated
  _          | _         | false => :failed
}

// Cancels these jobs because the whole run is canceled.
pub fn Stage.cancel(edit self) {
  claim @is_canceled == (not @template.is_cleanup) and @is_open == old @is_open
  claim every job, state in old @states { @states[job].activity == state.activity }

  // A job that's waiting goes on waiting, so that nothing after it can start early.
  claim every job, state in old @states { (@states[job] is :waiting) == (state is :waiting) }

  if @template.is_cleanup { return }
  @is_canceled = true
  if @is_open {
    cancel_unsettled(edit @states, edit @settled, edit @unsettled)
  }
}

fn cancel_unsettled(edit states: List<State>, edit settled: List<Size>, edit unsettled: Size) {
  claim states.size == old states.size and unsettled == states.count(state => not state.is_settled)
  claim every job, state in old states { states[job] == after_cancel(state) }
  claim (old settled).is_prefix_of(settled)
  claim every job: Size {
    settled.has(job) == ((old settled).has(job) or (old states).get(job) == State.queued)
  }

  for job, state in states {
    if state is :queued { settled.push(job) }
  }

  states = states.map(state => after_cancel(state))
  unsettled = states.count(state => not state.is_settled)
}

fn after_cancel(state: State) -> State {
  match state {
    :queued => :canceled
    :running => :stopping
    :waiting | :stopping | :passed | :failed | :tolerated | :skipped | :canceled => state
  }
}
