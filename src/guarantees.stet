// What a user can count on, for any schedule that a run can reach. Most of these name a harm that
// mustn't happen without using rules.stet, so they'd catch a mistake in those rules too.
part of schedule

spec fn has_no_condition(template: Template) -> Bool { template.condition == Condition.always() }

// Whatever failed, and whenever the run was canceled.
pub proof fn no_cleanup_is_dropped(schedule: Schedule, position: Size) {
  require schedule.has_ended(), position < schedule.stages.size

  spec stage = schedule.stages[position]

  require stage.template.is_cleanup

  claim every job, state in stage.states {
    (state is :passed | :failed | :tolerated)
      == is_due(stage.template, job, schedule.stages, stage.follows_failure[job])
  }

  claim if stage.template.when is :always and has_no_condition(stage.template) {
    every state in stage.states { state is :passed | :failed | :tolerated }
  }
}

// A run can't pass by skipping its work, and a tolerated failure only holds back a job that it
// leaves with no match that passed.
pub proof fn a_pass_leaves_nothing_out(schedule: Schedule, position: Size) {
  require schedule.has_ended(), position < schedule.stages.size
  require schedule.verdict() is :passed

  spec stage = schedule.stages[position]
  claim every job, state in stage.states {
    (state is :passed | :tolerated) == is_due(stage.template, job, schedule.stages, false)
  }

  claim every job, state in stage.states {
    if stage.template.when is not :failure
        and has_no_condition(stage.template)
        and stage.template.prerequisites.all(needed => {
          if stage.template.matched.has(needed) {
            has_match(stage.template, job, schedule.stages[needed], :passed)
          } else {
            schedule.stages[needed].states.any(each => each is :passed | :tolerated)
          }
        }) {
      state is :passed | :tolerated
    }
  }

  no_failure_is_invented(schedule, position)
}

// One job, or with none, the whole of a template.
pub data Waiter { stage: Size, job: Size? }

spec fn exists(stages: [Stage], waiter: Waiter) -> Bool {
  waiter.stage < stages.size
    and (waiter.job is not some(job) or job < stages[waiter.stage].states.size)
}

// A job waits for its matches, and for the whole of each other prerequisite. The whole of a
// template is its jobs, and what it needs whole, even if it has no jobs.
spec fn waits_for(stages: [Stage], waiter: Waiter, awaited: Waiter) -> Bool {
  if not exists(stages, waiter) or not exists(stages, awaited) { return false }
  template = stages[waiter.stage].template
  is_listed = template.matched.has(awaited.stage)
  other = awaited.job else return template.prerequisites.has(awaited.stage) and not is_listed
  job = waiter.job else return awaited.stage == waiter.stage
  is_listed and are_matched(template, job, stages[awaited.stage].template, other)
}

// Each waits for the next.
spec fn is_chain(stages: [Stage], chain: [Waiter]) -> Bool {
  chain.size >= 2
    and every link in 1..chain.size { waits_for(stages, chain[link - 1], chain[link]) }
}

spec fn state_of(stages: [Stage], waiter: Waiter) -> State? {
  stage = try stages.get(waiter.stage)
  stage.states.get(try waiter.job)
}

spec fn has_been_decided(stages: [Stage], waiter: Waiter) -> Bool {
  stage = stages.get(waiter.stage) else return false
  job = waiter.job else return has_settled(stages, waiter.stage)
  stage.states.get(job) is some(state) and state is not :waiting
}

spec fn is_done(stages: [Stage], waiter: Waiter) -> Bool {
  if waiter.job is none { return has_settled(stages, waiter.stage) }
  state_of(stages, waiter) is some(state) and state.is_settled
}

spec fn has_failed(stages: [Stage], waiter: Waiter) -> Bool {
  state_of(stages, waiter) == State.failed
}

// No job is started, skipped or canceled while one that it waits for, however far back, hasn't
// settled.
pub proof fn nothing_starts_early(schedule: Schedule, chain: [Waiter]) {
  require is_chain(schedule.stages, chain), not is_done(schedule.stages, chain[chain.size - 1])
  claim state_of(schedule.stages, chain[0]) is none | some(:waiting)

  if has_been_decided(schedule.stages, chain[0]) { chain_holds(schedule, chain) }
}

// If the last job of a chain has failed, the first doesn't deploy, and does raise the alarm,
// whatever became of those between them.
pub proof fn no_failure_is_forgotten(schedule: Schedule, chain: [Waiter]) {
  require is_chain(schedule.stages, chain), has_failed(schedule.stages, chain[chain.size - 1])

  spec template = schedule.stages[chain[0].stage].template
  spec state = state_of(schedule.stages, chain[0])
  claim if template.when is :success { state is none | some(:waiting | :skipped | :canceled) }
  claim if template.when is :failure and has_no_condition(template) { state != State.skipped }

  if chain[0].job is some(job) and has_been_decided(schedule.stages, chain[0]) {
    chain_holds(schedule, chain)
    unfold follows_the_rules(schedule.stages[chain[0].stage], job, schedule.stages)
    unfold is_due(template, job, schedule.stages, true)
  }
}

// `awaited` has all that this waiter waits for directly.
spec fn covers(awaited: [Waiter], waiter: Waiter, stages: [Stage]) -> Bool {
  every each: Waiter {
    if waits_for(stages, waiter, each) { awaited.has(each) }
  }
}

// Two runs of one pipeline, in which these jobs went the same way, as did all that they wait for.
spec fn agree_on(awaited: [Waiter], one: [Stage], other: [Stage]) -> Bool {
  one.size == other.size
    and every position, stage in one { identical(stage.template, other[position].template) }
    and every each in awaited {
      exists(one, each)
        and covers(awaited, each, one)
        and state_of(one, each) == state_of(other, each)
        and (each.job is not some(job)
          or identical(one[each.stage].outputs[job], other[each.stage].outputs[job]))
    }
}

// Whether a job is skipped, what it reads, and whether its failure is tolerated, depend on no job
// but those that it waits for.
pub proof fn other_jobs_make_no_difference(
  one: Schedule,
  other: Schedule,
  id: JobId,
  awaited: [Waiter],
) {
  spec waiter = Waiter { stage: id.stage, job: id.job }

  require not one.is_canceled, not other.is_canceled
  require covers(awaited, waiter, one.stages), agree_on(awaited, one.stages, other.stages)
  require has_been_decided(one.stages, waiter), has_been_decided(other.stages, waiter)

  spec template = one.stages[id.stage].template
  claim (one.state(id) is :skipped) == (other.state(id) is :skipped)
  claim not (one.state(id) is :tolerated and other.state(id) is :failed)
  claim every input in template.inputs {
    operand_value(input.value, template, id.job, one.stages)
      == operand_value(input.value, template, id.job, other.stages)
  }

  sees_the_same(one, other, waiter, awaited)
  decides_alike(template, id.job, one.stages, other.stages)
  unfold follows_the_rules(one.stages[id.stage], id.job, one.stages)
  unfold follows_the_rules(other.stages[id.stage], id.job, other.stages)
  prove every input in template.inputs {
    operand_value(input.value, template, id.job, one.stages)
      == operand_value(input.value, template, id.job, other.stages)
  } by {
    reads_the_same(input.value, template, id.job, one.stages, other.stages)
  }
}

// With no condition in `tolerate`, nothing that happens in a run changes which jobs may fail.
pub proof fn only_a_condition_can_change_who_may_fail(schedule: Schedule, position: Size) {
  require position < schedule.stages.size

  spec stage = schedule.stages[position]

  require stage.template.tolerate_if == Condition.always_false()

  claim every job, state in stage.states {
    if stage.template.jobs[job].is_always_tolerated {
      state is not :failed
    } else {
      state is not :tolerated
    }
  }
}

// Tolerated failures alone cancel no job, and set off none that waits for a failure.
pub proof fn tolerated_failures_are_harmless(schedule: Schedule, position: Size) {
  require not schedule.is_canceled, position < schedule.stages.size
  require every each in schedule.stages {
    every job, state in each.states {
      state is not :failed or may_fail(each.template, job, schedule.stages)
    }
  }

  spec stage = schedule.stages[position]
  claim every state in stage.states { state is not :stopping | :canceled }
  claim if stage.template.when is :failure {
    every state in stage.states { state is :waiting | :skipped }
  }

  claim if schedule.has_ended() { schedule.verdict() is :passed }

  no_failure_is_invented(schedule, position)
}

// Each line that an ordinary job whose `when` is `success` reads, in an input or a condition, was
// set by a job that wasn't a tolerated failure.
pub proof fn nothing_broken_is_published(source: Stage, name: Str, reader: Template, job: Job) {
  require not reader.is_cleanup, reader.when is :success
  claim every line in output_lines(
    source.template, source.states, source.outputs, name, reader, job,
  ) {
    any position, given in source.outputs {
      given.get(name) == line and source.states[position] is not :tolerated
    }
  }
}
