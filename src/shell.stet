// Starts a job's command. This is the only module that starts programs.
import exec
import system
import ./plan { Job, Template }

// How long the processes that a command leaves behind have to end by themselves. One of them may be
// a `tee` that's still passing on the command's last lines.
const time_to_drain = 1s

// Values reach the command only as variables, so the shell never reads one as code.
pub fn start(template: Template, job: Job, inputs: [(Text, Text)]) -> exec.StartResult {
  var env = inputs.map(((name, value)) => variable(name, value))
  for position, axis in template.axes {
    env.push(variable("MATRIX_{axis.name.upper_ascii()}", job.values[position]))
  }

  // In a tree, all that the command started ends with it, and the terminal's Ctrl-C doesn't reach
  // it.
  options = exec.Start { output: :pipe, error: :pipe, env, group: :tree(time_to_drain) }
  exec.start(exec.any_program("sh", ["-e", "-c", "--", template.command]), options)
}

// The pipeline's author chooses the names, and may already run any command.
fn variable(name: Str, value: Str) -> exec.Variable {
  exec.Variable { name: system.any_setting(name), value }
}
