// The lemmas behind the schedule's claims.
part of schedule

proof fn settled_stages_stay(before: [Stage], after: [Stage]) {
  require all_advance(before, after)
  claim every position, stage in before {
    if has_settled(before, position) { is_unmoved(stage, after[position]) }
  }
}

spec fn is_equally_due(
  template: Template,
  before: [Stage],
  after: [Stage],
  follows_failure: Bool,
) -> Bool {
  every job in 0..template.jobs.size {
    is_due(template, job, after, follows_failure) == is_due(template, job, before, follows_failure)
  }
}

proof fn value_stays(
  operand: Operand,
  template: Template,
  job: Int,
  before: [Stage],
  after: [Stage],
) {
  require all_advance(before, after), operand.is_known_after(template.prerequisites)
  require every needed in template.prerequisites { has_settled(before, needed) }
  claim operand_value(operand, template, job, after)
    == operand_value(operand, template, job, before)

  settled_stages_stay(before, after)
}

// Once a template's prerequisites have settled, nothing that happens can change which jobs are due.
proof fn stays_due(template: Template, before: [Stage], after: [Stage], follows_failure: Bool) {
  require all_advance(before, after)
  require every needed in template.prerequisites { has_settled(before, needed) }
  claim is_equally_due(template, before, after, follows_failure)

  settled_stages_stay(before, after)
  prove every job in 0..template.jobs.size {
    answers(template, job, after) == answers(template, job, before)
  } by {
    prove every each in template.condition.comparisons {
      operand_value(each.left, template, job, after)
          == operand_value(each.left, template, job, before)
        and operand_value(each.right, template, job, after)
          == operand_value(each.right, template, job, before)
    } by {
      value_stays(each.left, template, job, before, after)   // It only reads settled templates.
      value_stays(each.right, template, job, before, after)  // Both sides, for the same reason.
    }
  }
}

// Each decision that had been made stays as right as it was.
proof fn decisions_stand(before: [Stage], after: [Stage]) {
  require all_advance(before, after)
  require are_opened_by_the_rules(before), are_decided_by_the_rules(before)
  claim every stage in before {
    if stage.is_open { has_history(stage.template, stage.history, after) }
  }

  claim every position, stage in before {
    every job, state in stage.states {
      state is :waiting or follows_the_rules(after[position], job, after)
    }
  }

  settled_stages_stay(before, after)
  prove every stage in before {
    if stage.is_open {
      is_equally_due(stage.template, before, after, stage.history.has_failure)
    }
  } by {
    stays_due(stage.template, before, after, stage.history.has_failure)
  }
}

spec fn has_nothing_to_do(schedule: Schedule) -> Bool {
  schedule.is_idle()
    and none_is_ready(schedule.stages)
    and every stage in schedule.stages { not stage.states.has(:queued) }
}

proof fn never_stuck(schedule: Schedule) {
  claim if has_nothing_to_do(schedule) { schedule.has_ended() }

  if has_nothing_to_do(schedule) {
    prove every position in 0..schedule.stages.size { has_settled(schedule.stages, position) } by {
      settles(schedule, position)
    }
  }
}

// Its prerequisites rank lower, so they've settled. Then it's open, and has no job left to run.
proof fn settles(schedule: Schedule, position: Int) {
  require has_nothing_to_do(schedule), 0 <= position < schedule.stages.size
  claim has_settled(schedule.stages, position)
  decreases schedule.ranks[position]

  prove every needed in schedule.stages[position].template.prerequisites {
    has_settled(schedule.stages, needed)
  } by {
    settles(schedule, needed)
  }

  prove every job, state in schedule.stages[position].states { state.activity is not :active } by {
    prove schedule.activity(JobId { stage: position, job }) is not :active
  }
}

proof fn no_failure_is_invented(schedule: Schedule, position: Int) {
  require 0 <= position < schedule.stages.size, schedule.stages[position].is_open
  require every stage in schedule.stages { not stage.states.has(:failed) }
  claim not holds_failure(schedule.stages[position])
  decreases schedule.ranks[position]

  prove every needed in schedule.stages[position].template.prerequisites {
    not holds_failure(schedule.stages[needed])
  } by {
    no_failure_is_invented(schedule, needed)
  }
}

proof fn failure_is_passed_on(schedule: Schedule, chain: [Size]) {
  require leads_to_failure(schedule.stages, chain), schedule.stages[chain[0]].is_open
  claim schedule.stages[chain[0]].history.has_failure

  prove has_settled(schedule.stages, chain[1])

  if chain.size > 2 { failure_is_passed_on(schedule, chain[1..]) }
}
