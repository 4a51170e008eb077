// The README's rules, as terms for the schedule's claims. None of this is built, and it's kept
// apart from the code that it judges, so that one slip can't change both.
import ./condition { Condition }
import ./matching { are_matched }
import ./operand { Operand }
import ./plan { Template }
import ./stage { Result, Stage, State, output_lines, result_of }

pub spec fn has_settled(stages: [Stage], position: Int) -> Bool {
  0 <= position < stages.size
    and stages[position].is_open
    and every state in stages[position].states { state.is_settled }
}

// Whether a job of this stage failed, or one that the stage waited for did.
pub spec fn holds_failure(stage: Stage) -> Bool {
  stage.states.has(:failed) or stage.history.has_failure or stage.follows_failure.has(true)
}

// This and the next three are about the matches that the job at this position in the template has
// in `source`.
pub spec fn matches_have_settled(template: Template, position: Int, source: Stage) -> Bool {
  every other, state in source.states {
    if are_matched(template, position, source.template, other) { state.is_settled }
  }
}

pub spec fn matches_hold_failure(template: Template, position: Int, source: Stage) -> Bool {
  any other, state in source.states {
    are_matched(template, position, source.template, other)
      and (state is :failed or source.follows_failure[other])
  }
}

// A tolerated match counts as skipped.
pub spec fn result_of_matches(template: Template, position: Int, source: Stage) -> Result {
  if has_match(template, position, source, :failed) { return :failed }
  if has_match(template, position, source, :canceled) { return :canceled }
  if has_match(template, position, source, :passed) { :passed } else { :skipped }
}

pub spec fn has_match(template: Template, position: Int, source: Stage, wanted: State) -> Bool {
  any other, state in source.states {
    are_matched(template, position, source.template, other) and state == wanted
  }
}

// Whether all that the job at this position in the template waits for has settled.
pub spec fn can_be_decided(template: Template, position: Int, stages: [Stage]) -> Bool {
  every needed in template.prerequisites {
    needed < stages.size
      and if template.matched.has(needed) {
        matches_have_settled(template, position, stages[needed])
      } else {
        has_settled(stages, needed)
      }
  }
}

// Whether a job that it waits for failed, however far back.
pub spec fn waits_for_failure(template: Template, position: Int, stages: [Stage]) -> Bool {
  any needed in template.prerequisites {
    needed < stages.size
      and if template.matched.has(needed) {
        matches_hold_failure(template, position, stages[needed])
      } else {
        holds_failure(stages[needed])
      }
  }
}

// The result of a prerequisite, as the job at this position in the template sees it.
pub spec fn result_for(template: Template, position: Int, needed: Size, stages: [Stage]) -> Result {
  source = stages.get(needed) else return :skipped
  if template.matched.has(needed) {
    result_of_matches(template, position, source)
  } else {
    result_of(source.states)
  }
}

// Whether the job at this position in the template should run, once it can be decided.
// `follows_failure` says whether a job that it depends on failed, however far back.
pub spec fn is_due(
  template: Template,
  position: Int,
  stages: [Stage],
  follows_failure: Bool,
) -> Bool {
  opaque
  meets_when(template, position, stages, follows_failure)
    and template.condition.is_true(answers(template.condition, template, position, stages))
}

pub spec fn meets_when(
  template: Template,
  position: Int,
  stages: [Stage],
  follows_failure: Bool,
) -> Bool {
  match template.when {
    :success => not follows_failure and every needed in template.prerequisites {
      result_for(template, position, needed, stages) is :passed
    }
    :failure => follows_failure
    :always => true
  }
}

// Whether the job at this position in the template may fail, once it can be decided.
pub spec fn may_fail(template: Template, position: Int, stages: [Stage]) -> Bool {
  opaque
  (template.jobs.get(position) is some(job) and job.is_always_tolerated)
    or template.tolerate_if.is_true(answers(template.tolerate_if, template, position, stages))
}

// For each comparison in one of the template's conditions, whether its sides are the same to this
// job.
pub spec fn answers(
  condition: Condition,
  template: Template,
  position: Int,
  stages: [Stage],
) -> [Bool] {
  condition.comparisons.map(
    each => operand_value(each.left, template, position, stages)
      == operand_value(each.right, template, position, stages)
  )
}

// What an operand stands for, to the job at this position in the template.
pub spec fn operand_value(
  operand: Operand,
  template: Template,
  position: Int,
  stages: [Stage],
) -> [u8] {
  job = template.jobs.get(position) else return []
  match operand {
    :literal(text) => text
    :setting(axis) if axis < job.values.size => job.values[axis]
    :result(source) if source < stages.size => result_for(template, position, source, stages).name
    :output(source, name) if source < stages.size => {
      stage = stages[source]
      output_lines(stage.template, stage.states, stage.outputs, name, template, job).join("\n")
    }
    else => []
  }
}
