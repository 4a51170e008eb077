// Starts a job's command, tells when it has ended, and stops its processes. This is the only module
// that starts programs.
import children { Children }
import exec
import net
import system
import unix
import ./plan { Job, Template }
import ./schedule { JobId }

// Values reach the command only as variables, so the shell never reads one as code.
pub fn start(template: Template, job: Job, inputs: [(Text, Text)]) -> exec.StartResult {
  var env = inputs.map(((name, value)) => variable(name, value))
  for position, axis in template.axes {
    env.push(variable("MATRIX_{axis.name.upper_ascii()}", job.values[position]))
  }

  // A tree holds all that the command started, and the terminal's Ctrl-C doesn't reach it. A time
  // limit here would run on while the runner is suspended, so the runner kills what's left behind.
  options = exec.Start { output: :pipe, error: :pipe, env, group: :tree(forever) }
  exec.start(exec.any_program("sh", ["-e", "-c", "--", template.command]), options)
}

// Asks a job's processes to end, even those that are paused.
pub fn stop(command: exec.ChildId) {
  _ = Exec.signal(command, :term, group: true)
  _ = Exec.signal(command, :cont, group: true)
}

pub fn kill(command: exec.ChildId) { _ = Exec.signal(command, :kill, group: true) }

// Whether any process may still print for the job. A stream is closed once it's read to its end.
pub fn can_print(command: exec.ChildId) -> Bool { pipes_of(command).any(pipe => Net.is_open(pipe)) }

pub fn close_streams(command: exec.ChildId) {
  for pipe in pipes_of(command) { Net.close(pipe) }
}

fn pipes_of(command: exec.ChildId) -> List<net.ConnId> {
  [exec.Stream.output, :error].filter_map(stream => Exec.stream(command, stream))
}

// Looks up commands among the system's processes. That takes open files, which the jobs may have
// used up, so it keeps a pipe's in reserve.
pub type Lookout { reserve: Exec.pipe? }

pub fn Lookout.new() -> Lookout { Lookout { reserve: Exec.pipe() } }

// Whether the job's own command has ended, though what it left behind may not have. Its tree only
// says when they all have, but keeps the command's process ID from being reused until then.
pub fn Lookout.has_ended(edit self, commands: Children<JobId>, id: JobId) -> Bool {
  command = commands.child(id) else return true
  pid = Exec.pid(command)
  if pid <= 0 { return true }

  var process = Machine.process(pid)
  if process is :failed(:too_many) {
    @reserve = none
    process = Machine.process(pid)
    @reserve = Exec.pipe()
  }

  process is :failed(:missing)
}

// The pipeline's author chooses the names, and may already run any command.
fn variable(name: Str, value: Str) -> exec.Variable {
  exec.Variable { name: system.any_setting(name), value }
}
