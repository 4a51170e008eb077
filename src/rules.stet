// The README's rules, as terms for the schedule's claims. None of this is built, and it's kept
// apart from the code that it judges, so that one slip can't change both.
import ./operand { Operand }
import ./plan { Template }
import ./stage { Stage, output_lines, result_of }

pub spec fn has_settled(stages: [Stage], position: Int) -> Bool {
  0 <= position < stages.size
    and stages[position].is_open
    and every state in stages[position].states { state.is_settled }
}

// Whether a job of this stage failed, or one that the stage waited for did.
pub spec fn holds_failure(stage: Stage) -> Bool {
  stage.states.has(:failed) or stage.history.has_failure or stage.follows_failure.has(true)
}

// Whether the job at this position in the template should run, once its prerequisites have settled.
// `follows_failure` says whether a job that it depends on failed, however far back.
pub spec fn is_due(
  template: Template,
  position: Int,
  stages: [Stage],
  follows_failure: Bool,
) -> Bool {
  opaque
  meets_when(template, stages, follows_failure)
    and template.condition.is_true(answers(template, position, stages))
}

pub spec fn meets_when(template: Template, stages: [Stage], follows_failure: Bool) -> Bool {
  match template.when {
    :success => not follows_failure and every needed in template.prerequisites {
      needed < stages.size and result_of(stages[needed].states) is :passed
    }
    :failure => follows_failure
    :always => true
  }
}

// For each comparison in the template's condition, whether its sides are the same to this job.
pub spec fn answers(template: Template, position: Int, stages: [Stage]) -> [Bool] {
  template.condition.comparisons.map(
    each => operand_value(each.left, template, position, stages)
      == operand_value(each.right, template, position, stages)
  )
}

// What an operand stands for, to the job at this position in the template.
pub spec fn operand_value(
  operand: Operand,
  template: Template,
  position: Int,
  stages: [Stage],
) -> [u8] {
  job = template.jobs.get(position) else return []
  match operand {
    :literal(text) => text
    :setting(axis) if axis < job.values.size => job.values[axis]
    :result(source) if source < stages.size => result_of(stages[source].states).name
    :output(source, name) if source < stages.size => {
      stage = stages[source]
      output_lines(stage.template, stage.states, stage.outputs, name, template, job).join("\n")
    }
    else => []
  }
}
