// What a user can count on, for any schedule that a run can reach. Most of these name a harm that
// mustn't happen without using rules.stet, so they'd catch a mistake in those rules too.
part of schedule

spec fn has_no_condition(template: Template) -> Bool { template.condition == Condition.always() }

// Whatever failed, and whenever the run was canceled.
pub proof fn no_cleanup_is_dropped(schedule: Schedule, position: Size) {
  require schedule.has_ended(), position < schedule.stages.size

  spec stage = schedule.stages[position]

  require stage.template.is_cleanup

  claim every job, state in stage.states {
    (state is :passed | :failed | :tolerated)
      == is_due(stage.template, job, schedule.stages, stage.follows_failure[job])
  }

  claim if stage.template.when is :always and has_no_condition(stage.template) {
    every state in stage.states { state is :passed | :failed | :tolerated }
  }
}

// A run can't pass by skipping its work, and a tolerated failure holds nothing back.
pub proof fn a_pass_leaves_nothing_out(schedule: Schedule, position: Size) {
  require schedule.has_ended(), position < schedule.stages.size
  require schedule.verdict() is :passed

  spec stage = schedule.stages[position]
  claim every job, state in stage.states {
    (state is :passed | :tolerated) == is_due(stage.template, job, schedule.stages, false)
  }

  claim if stage.template.when is not :failure
      and has_no_condition(stage.template)
      and stage.template.prerequisites.all(
        needed => schedule.stages[needed].states.any(state => state is :passed | :tolerated)
      ) {
    every state in stage.states { state is :passed | :tolerated }
  }

  no_failure_is_invented(schedule, position)
}

// Each template in the chain is a prerequisite of the one before it. If the last has a failure, the
// first doesn't deploy, and does raise the alarm, whatever became of those between them.
pub proof fn no_failure_is_forgotten(schedule: Schedule, chain: [Size]) {
  require leads_to_failure(schedule.stages, chain)

  spec stage = schedule.stages[chain[0]]
  claim if stage.template.when is :success {
    every state in stage.states { state is :waiting | :skipped | :canceled }
  }

  claim if stage.template.when is :failure and has_no_condition(stage.template) {
    not stage.states.has(:skipped)
  }

  if stage.is_open { failure_is_passed_on(schedule, chain) }
}

spec fn leads_to_failure(stages: [Stage], chain: [Size]) -> Bool {
  chain.size >= 2
    and every position in chain { position < stages.size }
    and every link in 1..chain.size {
      stages[chain[link - 1]].template.prerequisites.has(chain[link])
    }
    and stages[chain[chain.size - 1]].states.has(:failed)
}

// Tolerated failures alone cancel no job, and set off none that waits for a failure.
pub proof fn tolerated_failures_are_harmless(schedule: Schedule, position: Size) {
  require not schedule.is_canceled, position < schedule.stages.size
  require every each in schedule.stages {
    every job, state in each.states { state is not :failed or each.template.jobs[job].is_tolerated }
  }

  spec stage = schedule.stages[position]
  claim every state in stage.states { state is not :stopping | :canceled }
  claim if stage.template.when is :failure {
    every state in stage.states { state is :waiting | :skipped }
  }

  claim if schedule.has_ended() { schedule.verdict() is :passed }

  if stage.is_open { no_failure_is_invented(schedule, position) }
}

// Each line that an ordinary job whose `when` is `success` reads, in an input or a condition, was
// set by a job that wasn't a tolerated failure.
pub proof fn nothing_broken_is_published(source: Stage, name: Str, reader: Template, job: Job) {
  require not reader.is_cleanup, reader.when is :success
  claim every line in output_lines(
    source.template, source.states, source.outputs, name, reader, job,
  ) {
    any position, given in source.outputs {
      given.get(name) == line and source.states[position] is not :tolerated
    }
  }
}
