// Decides which job starts when. It runs nothing itself: it's told how each job ended.
part guarantees, proofs/schedule

import ./condition { Condition }
import ./gate { Gate, holds_back_for_a_match, keeps_tracking, reports_truly }
import ./matching { are_matched }
import ./operand { Operand }
import ./plan { Job, Plan, Template, When, agree, is_by_rank, ranks_above }
import ./rules {
  answers, can_be_decided, has_settled, holds_failure, is_due, matches_have_settled,
  matches_hold_failure, may_fail, meets_when, operand_value, result_for, result_of_matches,
  has_match, waits_for_failure,
}
import ./stage {
  Activity, Ending, History, Stage, State, all_advance, is_unmoved, only_advances, output_lines,
  result_of, siblings_follow,
}

// A job, by the positions of its template in the plan and of its combination in the template.
pub data JobId { stage: Size, job: Size }

pub type Verdict = passed | failed | canceled

pub type Schedule {
  pub readonly stages: List<Stage>,
  pub readonly is_canceled: Bool = false,
  // One for each stage.
  gates: List<Gate>,
  // The positions of the stages, each after its prerequisites.
  order: List<Size>,
  // The plan's ranks, which show that there's no cycle.
  ranks: ProofOnly<List<Int>>,
}
  claim @ranks.size == @stages.size and is_by_rank(@order, @ranks)
  claim every position, stage in @stages {
    ranks_above(@ranks, position, stage.template.prerequisites)
  }

  claim are_opened_by_the_rules(@stages)
  claim are_decided_by_the_rules(@stages)
  claim are_tolerated_by_the_rules(@stages)
  claim are_gates_of(@gates, @stages)
  claim every stage in @stages {
    stage.is_canceled == (@is_canceled and not stage.template.is_cleanup)
  }
  claim every method {
    all_advance(old @stages, @stages) and (@is_canceled or not old @is_canceled)
  }
  claim every method except [cancel] { @is_canceled == old @is_canceled }

spec fn are_opened_by_the_rules(stages: [Stage]) -> Bool {
  every stage in stages {
    if stage.is_open { has_history(stage.template, stage.history, stages) }
  }
}

spec fn can_be_opened(template: Template, stages: [Stage]) -> Bool {
  every needed in template.prerequisites {
    template.matched.has(needed) or has_settled(stages, needed)
  }
}

// The prerequisites that are needed whole have settled, and this is what became of them.
spec fn has_history(template: Template, history: History, stages: [Stage]) -> Bool {
  can_be_opened(template, stages)
    and history.all_passed == template.prerequisites.all(
      needed => template.matched.has(needed) or result_of(stages[needed].states) is :passed
    )
    and history.has_failure == template.prerequisites.any(
      needed => not template.matched.has(needed) and holds_failure(stages[needed])
    )
}

spec fn are_decided_by_the_rules(stages: [Stage]) -> Bool {
  every stage in stages {
    every job, state in stage.states { state is :waiting or follows_the_rules(stage, job, stages) }
  }
}

// No job is queued or skipped, let alone started, until all that it waits for has settled. One
// that's due is never skipped, and one that isn't is never queued.
spec fn follows_the_rules(stage: Stage, job: Int, stages: [Stage]) -> Bool {
  opaque
  state = stage.states.get(job) else return false
  can_be_decided(stage.template, job, stages)
    and stage.follows_failure[job] == waits_for_failure(stage.template, job, stages)
    and if is_due(stage.template, job, stages, stage.follows_failure[job]) {
      state is not :skipped
    } else {
      state is :skipped or (state is :canceled and stage.is_canceled)
    }
}

// A job that may fail never counts as failed, and no other job is excused.
spec fn are_tolerated_by_the_rules(stages: [Stage]) -> Bool {
  every stage in stages {
    every job, state in stage.states {
      if state is :failed | :tolerated {
        (state is :tolerated) == may_fail(stage.template, job, stages)
      }
    }
  }
}

// The gates have cleared each job that's been decided, and have lost sight of none that's waiting.
spec fn are_gates_of(gates: [Gate], stages: [Stage]) -> Bool {
  gates.size == stages.size and every position, stage in stages {
    gates[position].is_for(stage.template, stages)
      and gates[position].tracks(stages)
      and is_gate_of(gates[position], stage)
  }
}

spec fn is_gate_of(gate: Gate, stage: Stage) -> Bool {
  every job, state in stage.states {
    if state is :waiting {
      gate.to_check.has(job) or not gate.has_cleared(job)
    } else {
      gate.has_cleared(job)
    }
  }
}

// Each job that's waiting, and each stage that isn't open, has something to wait for.
spec fn none_is_ready(stages: [Stage]) -> Bool {
  every stage in stages { has_none_ready(stage, stages) }
}

spec fn has_none_ready(stage: Stage, stages: [Stage]) -> Bool {
  if stage.is_open {
    every job, state in stage.states {
      state is not :waiting or not can_be_decided(stage.template, job, stages)
    }
  } else {
    not can_be_opened(stage.template, stages)
  }
}

spec fn changes_only(before: [Stage], after: [Stage], position: Int) -> Bool {
  after.size == before.size
    and every each, stage in before { each == position or identical(after[each], stage) }
}

spec fn none_is_queued(stages: [Stage], only_cleanup: Bool) -> Bool {
  every stage in stages {
    if stage.template.is_cleanup or not only_cleanup { not stage.states.has(:queued) }
  }
}

pub spec fn Schedule.follows(self, plan: Plan) -> Bool {
  @stages.size == plan.templates.size
    and every position, stage in @stages { identical(stage.template, plan.templates[position]) }
}

pub fn Schedule.new(plan: Plan) -> Schedule {
  claim not result.is_canceled and result.follows(plan)
  claim every id: JobId { result.activity(id) is :idle }

  stages = plan.templates.map(template => Stage.new(template))
  gates = plan.templates.map(template => Gate.new(template, stages))
  Schedule { stages, gates, order: plan.order, ranks: plan.ranks }
}

// Returns the job that should start next. It stays queued until it's passed to `start`.
pub fn Schedule.next_job(edit self, only_cleanup: Bool = false) -> JobId? {
  claim if result is some(id) {
    @is_queued(id) and (@stages[id.stage].template.is_cleanup or not only_cleanup)
  }

  claim every id: JobId { @activity(id) == (old self).activity(id) }

  // Nothing that could start is held back.
  claim if result is none {
    none_is_ready(@stages) and none_is_queued(@stages, only_cleanup)
  }

  // A run can't get stuck: with nothing to start and nothing to wait for, every job has settled.
  claim if result is none and not only_cleanup and @is_idle() { @has_ended() }
  claim terminates

  @decide_ready_jobs()
  next = @first_queued(only_cleanup)
  proof never_stuck(self)
  next
}

pub spec fn Schedule.is_queued(self, id: JobId) -> Bool {
  id.stage < @stages.size and @stages[id.stage].states.get(id.job) == State.queued
}

pub fn Schedule.start(edit self, id: JobId) {
  proved require @is_queued(id)
  claim @state(id) is :running
  claim every other: JobId {
    other == id or @activity(other) == (old self).activity(other)
  }

  @stages[id.stage].start(id.job)
  proof decisions_stand(old @stages, @stages, @gates)
}

fn Schedule.decide_ready_jobs(edit self) {
  claim none_is_ready(@stages)
  claim every id: JobId { @activity(id) == (old self).activity(id) }

  // A job that's skipped settles at once, which can only make those of later stages ready.
  for rank in 0..@order.size {
    invariant all_advance(old @stages, @stages)
    invariant every position, stage in @stages {
      @ranks[position] >= rank or has_none_ready(stage, @stages)
    }

    spec before = @stages
    @decide_jobs_of(@order[rank])
    prove every position, stage in @stages {
      if @ranks[position] < rank { has_none_ready(stage, @stages) }
    } by {
      stays_unready(before, @stages, position, @order[rank])
    }
  }
}

// Opens this stage if it's ready, and then decides each of its jobs whose matches have settled.
fn Schedule.decide_jobs_of(edit self, position: Size) {
  proved require position < @stages.size
  claim has_none_ready(@stages[position], @stages) and changes_only(old @stages, @stages, position)
  claim every id: JobId { @activity(id) == (old self).activity(id) }

  if @is_ready(@stages[position]) { @open(position) }
  if not @stages[position].is_open or @stages[position].is_settled() { return }

  @update_gate(position)
  while not @gates[position].to_check.is_empty() {
    invariant all_advance(old @stages, @stages) and changes_only(old @stages, @stages, position)
    decreases @gates[position].to_check.size

    @check_next(position)
  }

  proof has_decided_all(self, position)
}

fn Schedule.update_gate(edit self, position: Size) {
  proved require position < @stages.size
  claim identical(@stages, old @stages) and @gates[position].is_current(@stages)

  @gates[position].update(@stages)
  proof still_guards((old @gates)[position], @gates[position], @stages[position], @stages)
}

fn Schedule.check_next(edit self, position: Size) {
  proved require position < @stages.size and @stages[position].is_open
  proved require @gates[position].is_current(@stages) and not @gates[position].to_check.is_empty()
  claim changes_only(old @stages, @stages, position) and @gates[position].is_current(@stages)
  claim @gates[position].to_check.size < (old @gates)[position].to_check.size
  claim every id: JobId { @activity(id) == (old self).activity(id) }

  to_check = @gates[position].to_check
  id = JobId { stage: position, job: to_check[to_check.size - 1] }
  if @state(id) is :waiting and @gates[position].is_clear(id.job) { @decide(id) }
  @gates[position].mark_checked()
}

fn Schedule.first_queued(edit self, only_cleanup: Bool) -> JobId? {
  claim every id: JobId { @activity(id) == (old self).activity(id) }
  claim every position, stage in @stages { is_unmoved((old @stages)[position], stage) }
  claim if result is some(id) {
    @is_queued(id) and (@stages[id.stage].template.is_cleanup or not only_cleanup)
  } else {
    none_is_queued(@stages, only_cleanup)
  }

  for position in 0..@stages.size {
    if only_cleanup and not @stages[position].template.is_cleanup { continue }
    spec before = @stages
    queued = @stages[position].first_queued()
    proof decisions_stand(before, @stages, @gates)
    if queued is some(job) { return JobId { stage: position, job } }
  }

  none
}

pub fn Schedule.finish(
  edit self,
  id: JobId,
  ending: Ending,
  take outputs: Map<Text, Text> = Map(),
) {
  claim (@state(id) is :passed) == (ending is :succeeded)
  claim @state(id).is_settled
  claim if ending is :failed { @state(id) is :failed | :tolerated }
  claim identical(@stages[id.stage].outputs[id.job], outputs)
  claim every other: JobId {
    other == id or @activity(other) == (old self).activity(other)
  }

  // A job that fails is tolerated exactly when it may fail. If it may, its siblings are left as
  // they were, however it ends.
  spec is_excused = may_fail((old @stages)[id.stage].template, id.job, old @stages)
  claim if ending is :failed { (@state(id) is :tolerated) == is_excused }
  claim if is_excused {
    every sibling, state in (old @stages)[id.stage].states {
      sibling == id.job or @stages[id.stage].states[sibling] == state
    }
  }

  claim siblings_follow((old @stages)[id.stage], @stages[id.stage], id.job)
  claim every position, before in old @stages {
    position == id.stage or identical(@stages[position], before)
  }

  // A job that passes isn't asked, since reading an output can take a while.
  is_tolerated = ending is not :succeeded and @tolerates(id)
  @stages[id.stage].finish(id.job, ending, is_tolerated, outputs)
  proof decisions_stand(old @stages, @stages, @gates)
}

// All that the job waited for has settled, so it sees the values that it did when it was decided.
fn Schedule.tolerates(self, id: JobId) -> Bool {
  require @state(id) is not :waiting
  claim result == may_fail(@stages[id.stage].template, id.job, @stages)

  template = @stages[id.stage].template
  template.jobs[id.job].is_always_tolerated or @meets(template.tolerate_if, id)
}

pub fn Schedule.cancel(edit self) {
  claim @is_canceled
  claim every id: JobId { @activity(id) == (old self).activity(id) }

  @is_canceled = true
  for edit stage in @stages { stage.cancel() }

  // Said before the lemma adds its facts, this is far quicker to prove.
  prove every position, stage in @stages {
    stage.is_canceled == (not stage.template.is_cleanup)
      and stage.is_open == (old @stages)[position].is_open
  }

  proof decisions_stand(old @stages, @stages, @gates)
}

pub fn Schedule.state(self, id: JobId) -> State { @stages[id.stage].states[id.job] }

// Returns the name and the value of each input of a job that has been decided.
pub fn Schedule.inputs(self, id: JobId) -> List<(Text, Text)> {
  require @state(id) is not :waiting
  spec template = @stages[id.stage].template
  claim result.size == template.inputs.size
  claim every position, input in template.inputs {
    result[position].0 == input.variable
      and result[position].1 == operand_value(input.value, template, id.job, @stages)
  }

  @stages[id.stage].template.inputs.map(input => (copy input.variable, @value_of(input.value, id)))
}

fn Schedule.value_of(self, operand: Operand, reader: JobId) -> Text {
  // Conditions and inputs only see other jobs through this function.
  proved require reader.stage < @stages.size and @gates[reader.stage].has_cleared(reader.job)
  proved require operand.is_known_after(@stages[reader.stage].template.prerequisites)
  proved require can_be_decided(@stages[reader.stage].template, reader.job, @stages)

  claim result == operand_value(operand, @stages[reader.stage].template, reader.job, @stages)

  template = @stages[reader.stage].template
  job = template.jobs[reader.job]
  proof reports_truly(@gates[reader.stage], template, reader.job, @stages)
  match operand {
    :literal(text) => text
    :setting(axis) => job.values[axis]
    :result(source) =>
      (@gates[reader.stage].result(reader.job, source) else @stages[source].result()).name
    :output(source, name) => @stages[source].output(name, template, job)
  }
}

pub fn Schedule.is_over(self) -> Bool {
  claim result == @has_ended()

  @stages.all(stage => stage.is_settled())
}

pub spec fn Schedule.has_ended(self) -> Bool {
  every position in 0..@stages.size { has_settled(@stages, position) }
}

pub spec fn Schedule.is_idle(self) -> Bool {
  every id: JobId { @activity(id) is not :active }
}

pub spec fn Schedule.activity(self, id: JobId) -> Activity {
  if id.stage < @stages.size and id.job < @stages[id.stage].states.size {
    @stages[id.stage].states[id.job].activity
  } else {
    :idle
  }
}

pub fn Schedule.verdict(self) -> Verdict {
  require @is_over()
  proved require @has_ended()
  claim (result is :passed)
    == (not @is_canceled and every stage in @stages {
      every state in stage.states { state is :passed | :skipped | :tolerated }
    })

  // Only a job that isn't tolerated can fail the run.
  claim (result is :failed) == any stage in @stages {
    any job, state in stage.states {
      state is :failed and not may_fail(stage.template, job, @stages)
    }
  }

  if @stages.any(stage => stage.has_failure()) { return :failed }
  if @is_canceled { :canceled } else { :passed }
}

fn Schedule.is_ready(self, stage: Stage) -> Bool {
  not stage.is_open
    and stage.template.prerequisites.all(
      needed => not stage.template.needs_whole(needed) or @stages[needed].is_settled()
    )
}

fn Schedule.open(edit self, position: Size) {
  proved require position < @stages.size
  proved require can_be_opened(@stages[position].template, @stages)
  claim every id: JobId { @activity(id) == (old self).activity(id) }
  claim @stages[position].is_open and changes_only(old @stages, @stages, position)

  template = @stages[position].template
  needs = template.prerequisites.filter(needed => template.needs_whole(needed))
  history = History {
    all_passed: needs.all(needed => @stages[needed].result() is :passed),
    has_failure: needs.any(needed => @stages[needed].passes_on_failure()),
  }

  @stages[position].open(history)
  proof decisions_stand(old @stages, @stages, @gates)
}

fn Schedule.decide(edit self, id: JobId) {
  proved require id.stage < @stages.size and @stages[id.stage].is_open
  proved require @gates[id.stage].has_cleared(id.job)
  claim every each: JobId { @activity(each) == (old self).activity(each) }
  claim changes_only(old @stages, @stages, id.stage) and identical(@gates, old @gates)
  claim @state(id) is not :waiting

  stage = @stages[id.stage]
  proof reports_truly(@gates[id.stage], stage.template, id.job, @stages)
  matches = @gates[id.stage].history(id.job)
  all_passed = stage.history.all_passed and matches.all_passed
  follows_failure = stage.history.has_failure or matches.has_failure
  should_run = is_when_met(stage.template.when, all_passed, follows_failure)
    and @meets(stage.template.condition, id)
  prove follows_failure == waits_for_failure(stage.template, id.job, @stages)
  prove is_when_met(stage.template.when, all_passed, follows_failure)
    == meets_when(stage.template, id.job, @stages, follows_failure)
  prove should_run == is_due(stage.template, id.job, @stages, follows_failure)
  @stages[id.stage].decide(id.job, should_run, follows_failure)
  proof decision_stays((old @stages)[id.stage].template, id.job, old @stages, @stages)
  proof decisions_stand(old @stages, @stages, @gates)
}

fn Schedule.meets(self, condition: Condition, id: JobId) -> Bool {
  proved require id.stage < @stages.size and @gates[id.stage].has_cleared(id.job)
  proved require can_be_decided(@stages[id.stage].template, id.job, @stages)
  proved require condition.is_known_after(@stages[id.stage].template.prerequisites)
  claim result == condition.is_true(answers(condition, @stages[id.stage].template, id.job, @stages))

  condition.holds(
    condition.comparisons.map(each => @value_of(each.left, id) == @value_of(each.right, id))
  )
}

table is_when_met(when: When, all_passed: Bool, follows_failure: Bool) -> Bool {
  :success | true | false => true
  :failure | _    | true  => true
  :always  | _    | _     => true
  _        | _    | _     => false
}
