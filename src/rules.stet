// The README's rules, as terms for the schedule's claims. None of this is built, and it's kept
// apart from the code that it judges, so that one slip can't change both.
import ./operand { Operand }
import ./plan { Template }
import ./stage { Stage, output_lines, result_of }

// What an operand stands for, to the job at this position in the template.
pub spec fn operand_value(
  operand: Operand,
  template: Template,
  position: Int,
  stages: [Stage],
) -> [u8] {
  job = template.jobs.get(position) else return []
  match operand {
    :literal(text) => text
    :setting(axis) if axis < job.values.size => job.values[axis]
    :result(source) if source < stages.size => result_of(stages[source].states).name
    :output(source, name) if source < stages.size =>
      output_lines(stages[source].template, stages[source].outputs, name, template, job).join("\n")
    else => []
  }
}
