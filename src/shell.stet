// Starts a job's command, and tells when it has ended. This is the only module that starts
// programs.
import children { Children }
import exec
import system
import unix
import ./plan { Job, Template }
import ./schedule { JobId }

// How long the processes that a command leaves behind have to end by themselves. One of them may be
// a `tee` that's still passing on the command's last lines.
const time_to_drain = 1s

// Values reach the command only as variables, so the shell never reads one as code.
pub fn start(template: Template, job: Job, inputs: [(Text, Text)]) -> exec.StartResult {
  var env = inputs.map(((name, value)) => variable(name, value))
  for position, axis in template.axes {
    env.push(variable("MATRIX_{axis.name.upper_ascii()}", job.values[position]))
  }

  // In a tree, all that the command started ends with it, and the terminal's Ctrl-C doesn't reach
  // it.
  options = exec.Start { output: :pipe, error: :pipe, env, group: :tree(time_to_drain) }
  exec.start(exec.any_program("sh", ["-e", "-c", "--", template.command]), options)
}

// Looks up commands among the system's processes. That takes open files, which the jobs may have
// used up, so it keeps a pipe's in reserve.
pub type Lookout { reserve: Exec.pipe? }

pub fn Lookout.new() -> Lookout { Lookout { reserve: Exec.pipe() } }

// Whether the job's own command has ended, though what it left behind may not have. Its tree only
// says when they all have, but keeps the command's process ID from being reused until then.
pub fn Lookout.has_ended(edit self, commands: Children<JobId>, id: JobId) -> Bool {
  command = commands.child(id) else return true
  pid = Exec.pid(command)
  if pid <= 0 { return true }

  @reserve = none
  process = Machine.process(pid)
  @reserve = Exec.pipe()
  process is :failed(:missing)
}

// The pipeline's author chooses the names, and may already run any command.
fn variable(name: Str, value: Str) -> exec.Variable {
  exec.Variable { name: system.any_setting(name), value }
}
