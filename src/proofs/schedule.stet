// The lemmas behind the schedule's claims.
part of schedule

proof fn settled_stages_stay(before: [Stage], after: [Stage]) {
  require all_advance(before, after)
  claim every position, stage in before {
    if has_settled(before, position) { is_unmoved(stage, after[position]) }
  }
}

spec fn is_same_job(one: Stage, other: Stage, job: Int) -> Bool {
  0 <= job < min(one.states.size, other.states.size)
    and one.states[job] == other.states[job]
    and one.follows_failure[job] == other.follows_failure[job]
    and identical(one.outputs[job], other.outputs[job])
}

spec fn has_same_matches(template: Template, job: Int, one: Stage, other: Stage) -> Bool {
  identical(one.template, other.template) and every each in 0..one.states.size {
    if are_matched(template, job, one.template, each) { is_same_job(one, other, each) }
  }
}

// All that this job waits for directly is the same in both.
spec fn looks_the_same(template: Template, job: Int, one: [Stage], other: [Stage]) -> Bool {
  one.size == other.size and every needed in template.prerequisites {
    needed < one.size
      and if template.matched.has(needed) {
        has_same_matches(template, job, one[needed], other[needed])
      } else {
        is_unmoved(one[needed], other[needed])
      }
  }
}

spec fn is_decided_alike(template: Template, job: Int, one: [Stage], other: [Stage]) -> Bool {
  can_be_decided(template, job, one) == can_be_decided(template, job, other)
    and waits_for_failure(template, job, one) == waits_for_failure(template, job, other)
    and is_due(template, job, one, true) == is_due(template, job, other, true)
    and is_due(template, job, one, false) == is_due(template, job, other, false)
    and may_fail(template, job, one) == may_fail(template, job, other)
}

proof fn same_matches_go_alike(template: Template, job: Int, one: Stage, other: Stage) {
  require has_same_matches(template, job, one, other)
  claim matches_have_settled(template, job, one) == matches_have_settled(template, job, other)
  claim matches_hold_failure(template, job, one) == matches_hold_failure(template, job, other)
  claim result_of_matches(template, job, one) == result_of_matches(template, job, other)
}

proof fn same_matches_give_same_lines(
  template: Template,
  job: Int,
  name: Str,
  one: Stage,
  other: Stage,
  count: Int,
) {
  require has_same_matches(template, job, one, other)
  require 0 <= job < template.jobs.size, 0 <= count <= one.states.size
  claim output_lines(
    one.template,
    one.states,
    one.outputs[..count],
    name,
    template,
    template.jobs[job],
  )
    == output_lines(
      other.template,
      other.states,
      other.outputs[..count],
      name,
      template,
      template.jobs[job],
    )
  decreases count

  if count > 0 {
    same_matches_give_same_lines(template, job, name, one, other, count - 1)
  }
}

proof fn reads_the_same(
  operand: Operand,
  template: Template,
  job: Int,
  one: [Stage],
  other: [Stage],
) {
  require looks_the_same(template, job, one, other), operand.is_known_after(template.prerequisites)
  claim operand_value(operand, template, job, one) == operand_value(operand, template, job, other)

  if operand is :result(source) and template.matched.has(source) {
    same_matches_go_alike(template, job, one[source], other[source])
  }

  if operand is :output(source, name)
      and template.matched.has(source)
      and 0 <= job < template.jobs.size {
    same_matches_give_same_lines(
      template,
      job,
      name,
      one[source],
      other[source],
      one[source].states.size,
    )
  }
}

proof fn decides_alike(template: Template, job: Int, one: [Stage], other: [Stage]) {
  require looks_the_same(template, job, one, other)
  claim is_decided_alike(template, job, one, other)

  prove every needed in template.prerequisites {
    if template.matched.has(needed) {
      matches_have_settled(template, job, one[needed])
          == matches_have_settled(template, job, other[needed])
        and matches_hold_failure(template, job, one[needed])
          == matches_hold_failure(template, job, other[needed])
        and result_of_matches(template, job, one[needed])
          == result_of_matches(template, job, other[needed])
    }
  } by {
    same_matches_go_alike(template, job, one[needed], other[needed])
  }

  answers_alike(template.condition, template, job, one, other)
  answers_alike(template.tolerate_if, template, job, one, other)
}

proof fn answers_alike(
  condition: Condition,
  template: Template,
  job: Int,
  one: [Stage],
  other: [Stage],
) {
  require looks_the_same(template, job, one, other),
    condition.is_known_after(template.prerequisites)
  claim answers(condition, template, job, one) == answers(condition, template, job, other)

  prove every each in condition.comparisons {
    operand_value(each.left, template, job, one) == operand_value(each.left, template, job, other)
      and operand_value(each.right, template, job, one)
        == operand_value(each.right, template, job, other)
  } by {
    reads_the_same(each.left, template, job, one, other)   // It only reads what the job waits for.
    reads_the_same(each.right, template, job, one, other)  // Both sides, for the same reason.
  }
}

// Once all that a job waits for has settled, nothing that happens can change whether it's due, or
// whether it may fail.
proof fn decision_stays(template: Template, job: Int, before: [Stage], after: [Stage]) {
  require all_advance(before, after), can_be_decided(template, job, before)
  claim is_decided_alike(template, job, before, after)

  decides_alike(template, job, before, after)
}

proof fn still_follows_the_rules(before: [Stage], after: [Stage], position: Int, job: Int) {
  require all_advance(before, after),
    0 <= position < before.size,
    0 <= job < before[position].states.size
  require before[position].states[job] is not :waiting,
    follows_the_rules(before[position], job, before)
  claim follows_the_rules(after[position], job, after)
  claim may_fail(before[position].template, job, before)
    == may_fail(after[position].template, job, after)

  decision_stays(before[position].template, job, before, after)
}

proof fn history_stays(template: Template, history: History, before: [Stage], after: [Stage]) {
  require all_advance(before, after), has_history(template, history, before)
  claim has_history(template, history, after)

  settled_stages_stay(before, after)
}

// Each decision that had been made stays as right as it was, and so does what the gates have seen.
proof fn decisions_stand(before: [Stage], after: [Stage], gates: [Gate]) {
  require all_advance(before, after), are_gates_of(gates, before)
  require are_opened_by_the_rules(before), are_decided_by_the_rules(before)
  claim every stage in before {
    if stage.is_open { has_history(stage.template, stage.history, after) }
  } by {
    history_stays(stage.template, stage.history, before, after)
  }

  claim every position, stage in before {
    every job, state in stage.states {
      if state is not :waiting {
        follows_the_rules(after[position], job, after)
          and may_fail(stage.template, job, before)
            == may_fail(after[position].template, job, after)
      }
    }
  } by {
    still_follows_the_rules(before, after, position, job)
  }

  claim every position, stage in before {
    gates[position].is_for(stage.template, after) and gates[position].tracks(after)
  } by {
    keeps_tracking(gates[position], stage.template, before, after)
  }
}

proof fn still_guards(before: Gate, after: Gate, stage: Stage, stages: [Stage]) {
  require after.follows_on(before), before.is_for(stage.template, stages), is_gate_of(before, stage)
  claim after.is_for(stage.template, stages) and is_gate_of(after, stage)
}

proof fn has_decided_all(schedule: Schedule, position: Size) {
  require position < schedule.stages.size, schedule.stages[position].is_open
  require schedule.gates[position].is_current(schedule.stages),
    schedule.gates[position].to_check.is_empty()
  claim has_none_ready(schedule.stages[position], schedule.stages)

  stage = schedule.stages[position]
  prove every job, state in stage.states {
    if state is :waiting { not can_be_decided(stage.template, job, schedule.stages) }
  } by {
    holds_back_for_a_match(schedule.gates[position], stage.template, job, schedule.stages)
  }
}

proof fn stays_unready(before: [Stage], after: [Stage], position: Int, changed: Size) {
  require 0 <= position < before.size, changes_only(before, after, changed), position != changed
  require not before[position].template.prerequisites.has(changed),
    has_none_ready(before[position], before)
  claim has_none_ready(after[position], after)
}

spec fn has_nothing_to_do(schedule: Schedule) -> Bool {
  schedule.is_idle()
    and none_is_ready(schedule.stages)
    and every stage in schedule.stages { not stage.states.has(:queued) }
}

proof fn never_stuck(schedule: Schedule) {
  claim if has_nothing_to_do(schedule) { schedule.has_ended() }

  if has_nothing_to_do(schedule) {
    prove every position in 0..schedule.stages.size { has_settled(schedule.stages, position) } by {
      settles(schedule, position)
    }
  }
}

// Its prerequisites rank lower, so they've settled. Then it's open, and has no job left to run.
proof fn settles(schedule: Schedule, position: Int) {
  require has_nothing_to_do(schedule), 0 <= position < schedule.stages.size
  claim has_settled(schedule.stages, position)
  decreases schedule.ranks[position]

  prove every needed in schedule.stages[position].template.prerequisites {
    has_settled(schedule.stages, needed)
  } by {
    settles(schedule, needed)
  }

  prove every job, state in schedule.stages[position].states { state.activity is not :active } by {
    prove schedule.activity(JobId { stage: position, job }) is not :active
  }
}

proof fn no_failure_is_invented(schedule: Schedule, position: Int) {
  require 0 <= position < schedule.stages.size
  require every stage in schedule.stages { not stage.states.has(:failed) }
  claim not holds_failure(schedule.stages[position])
  decreases schedule.ranks[position]

  stage = schedule.stages[position]
  prove every needed in stage.template.prerequisites {
    not holds_failure(schedule.stages[needed])
  } by {
    no_failure_is_invented(schedule, needed)
  }
}

spec fn follows_a_failure(stages: [Stage], waiter: Waiter) -> Bool {
  stage = stages.get(waiter.stage) else return false
  job = waiter.job else return holds_failure(stage)
  stage.follows_failure.get(job) == true
}

proof fn link_holds(schedule: Schedule, waiter: Waiter, awaited: Waiter) {
  require waits_for(schedule.stages, waiter, awaited), has_been_decided(schedule.stages, waiter)
  claim is_done(schedule.stages, awaited)
  claim if has_failed(schedule.stages, awaited) or follows_a_failure(schedule.stages, awaited) {
    follows_a_failure(schedule.stages, waiter)
  }

  if waiter.job is some(job) {
    unfold follows_the_rules(schedule.stages[waiter.stage], job, schedule.stages)
  }
}

proof fn chain_holds(schedule: Schedule, chain: [Waiter]) {
  require is_chain(schedule.stages, chain), has_been_decided(schedule.stages, chain[0])
  claim is_done(schedule.stages, chain[chain.size - 1])
  claim if has_failed(schedule.stages, chain[chain.size - 1]) {
    follows_a_failure(schedule.stages, chain[0])
  }

  link_holds(schedule, chain[0], chain[1])
  if chain.size > 2 { chain_holds(schedule, chain[1..]) }
}

// What it waits for directly ranks lower, so that has been through the same too.
proof fn sees_the_same(one: Schedule, other: Schedule, waiter: Waiter, awaited: [Waiter]) {
  require covers(awaited, waiter, one.stages), agree_on(awaited, one.stages, other.stages)
  require has_been_decided(one.stages, waiter), has_been_decided(other.stages, waiter)

  spec stage = one.stages[waiter.stage]
  claim if waiter.job is some(job) {
    looks_the_same(stage.template, job, one.stages, other.stages)
      and stage.follows_failure[job] == other.stages[waiter.stage].follows_failure[job]
  } else {
    is_unmoved(stage, other.stages[waiter.stage])
  }

  decreases (one.ranks[waiter.stage], if waiter.job is none { 1 } else { 0 })

  prove every each: Waiter {
    if waits_for(one.stages, waiter, each) { has_gone_alike(one.stages, other.stages, each) }
  } by {
    link_holds(one, waiter, each)
    link_holds(other, waiter, each)
    sees_the_same(one, other, each, awaited)
  }

  prove every needed in stage.template.prerequisites {
    if not stage.template.matched.has(needed) {
      is_unmoved(one.stages[needed], other.stages[needed])
    }
  } by {
    prove waits_for(one.stages, waiter, Waiter { stage: needed, job: none })
  }

  if waiter.job is some(job) {
    job_sees_the_same(one, other, JobId { stage: waiter.stage, job })
  } else {
    stage_goes_alike(one, other, waiter.stage)
  }
}

spec fn has_gone_alike(one: [Stage], other: [Stage], waiter: Waiter) -> Bool {
  waiter.stage < min(one.size, other.size)
    and if waiter.job is some(job) {
      is_same_job(one[waiter.stage], other[waiter.stage], job)
    } else {
      is_unmoved(one[waiter.stage], other[waiter.stage])
    }
}

spec fn awaits_the_same(one: [Stage], other: [Stage], waiter: Waiter) -> Bool {
  one.size == other.size
    and every position, stage in one { identical(stage.template, other[position].template) }
    and has_been_decided(one, waiter)
    and has_been_decided(other, waiter)
    and every each: Waiter {
      if waits_for(one, waiter, each) { has_gone_alike(one, other, each) }
    }
    and every needed in one[waiter.stage].template.prerequisites {
      needed < one.size
        and (one[waiter.stage].template.matched.has(needed)
          or is_unmoved(one[needed], other[needed]))
    }
}

proof fn job_sees_the_same(one: Schedule, other: Schedule, id: JobId) {
  spec waiter = Waiter { stage: id.stage, job: id.job }

  require awaits_the_same(one.stages, other.stages, waiter)

  spec stage = one.stages[id.stage]
  claim looks_the_same(stage.template, id.job, one.stages, other.stages)
  claim stage.follows_failure[id.job] == other.stages[id.stage].follows_failure[id.job]

  prove every needed in stage.template.matched {
    every each in 0..one.stages[needed].states.size {
      if are_matched(stage.template, id.job, one.stages[needed].template, each) {
        is_same_job(one.stages[needed], other.stages[needed], each)
      }
    }
  } by {
    prove waits_for(one.stages, waiter, Waiter { stage: needed, job: each })
  }

  decides_alike(stage.template, id.job, one.stages, other.stages)
  unfold follows_the_rules(stage, id.job, one.stages)
  unfold follows_the_rules(other.stages[id.stage], id.job, other.stages)
}

proof fn stage_goes_alike(one: Schedule, other: Schedule, position: Size) {
  spec waiter = Waiter { stage: position, job: none }

  require awaits_the_same(one.stages, other.stages, waiter)

  claim is_unmoved(one.stages[position], other.stages[position])

  prove every job in 0..one.stages[position].states.size {
    is_same_job(one.stages[position], other.stages[position], job)
  } by {
    prove waits_for(one.stages, waiter, Waiter { stage: position, job })
  }

  prove has_history(one.stages[position].template, other.stages[position].history, one.stages)
}
