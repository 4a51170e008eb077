// The event loop. It starts the jobs that the schedule hands it, and tells it how they ended.
import children { Children }
import exec
import sockets { SignalQueue }
import tasks
import unix { SignalKind }
import ./backlog { Backlog }
import ./capture { Capture }
import ./plan { Plan }
import ./schedule { JobId, Schedule }
import ./shell { Lookout }
import ./stage { Ending, all_advance }
import ./turn { Printing, Turn, tick }

// How long a command has between SIGTERM and SIGKILL.
const grace = 5s

// How long the processes that a command leaves behind have to end by themselves. One of them may be
// a `tee` that's still passing on the command's last lines.
const time_to_drain = 1s

// What a job that's ending may still print while the log is full. Its processes are about to be
// killed, so a `tee` that was kept waiting would lose its lines.
const max_last_bytes = 4 << 20

// The jobs are looked at each tick, to find the commands that have ended. If there are hundreds,
// the time between looks is this much for each.
const look_interval_per_job = 500us

pub type JobCount = Int where it >= 1

// Why a command was told to stop. Its job ends that way, however the command then exits.
table StopReason | status: exec.ExitStatus {
  canceled       | :canceled
  timed_out      | :timed_out
}

// After `running`, a job's processes only have seconds left, and no timeout or cancel concerns it.
type Phase =
  | running
  | draining                    // Its command was seen to have ended by itself.
  | cleared(could_print: Bool)  // What that left behind was then killed.
  | stopping(StopReason)

// A job that has been started, and whose processes aren't all gone.
type ActiveJob {
  label: Text,
  capture: Capture,
  started: MonotonicTime,
  phase: Phase = :running,
  // What remains of its timeout, or of the time that its processes have to end.
  time_left: Duration,
  // What it has printed in this turn.
  printed: Printing = Printing {},
  // How much it has printed since it stopped running.
  last_bytes: Size = 0,
  is_paused: Bool = false,
  // Whether its processes were found to be gone when their time was up.
  is_gone: Bool = false,
}

type Runner {
  schedule: Schedule,
  max_running: JobCount,
  commands: Children<JobId>,
  lookout: Lookout,
  log: Backlog,
  turn: Turn,
  next_look: MonotonicTime,
  active: Map<JobId, ActiveJob> = Map(),
  // Whether the next job is waiting for another to end and close its files.
  lacks_files: Bool = false,
  problems: Map<JobId, Text> = Map(),
  signal: SignalKind? = none,
}
  // The runner waits for just those jobs that the schedule has seen start and not end.
  claim every id: JobId { @active.has(id) == (@schedule.activity(id) is :active) }
  claim @active.size <= @max_running
  claim not (@lacks_files and @active.is_empty())
  claim @schedule.is_canceled == (@signal is not none)
  claim every method {
    all_advance(old @schedule.stages, @schedule.stages) and @max_running == old @max_running
  }

pub data Finished {
  schedule: Schedule,
  // What went wrong with each job that failed, in the order that they did.
  problems: Map<JobId, Text>,
  // The signal that canceled the run, if one did.
  signal: SignalKind?,
}

// Runs the plan until every job has settled and the log has been written. A signal other than
// SIGCONT cancels the run, and any later one is ignored.
pub fn run(plan: Plan, max_running: JobCount, signals: SignalQueue) -> Finished {
  claim result.schedule.follows(plan) and result.schedule.has_ended()
  claim result.schedule.is_canceled == (result.signal is not none)

  // Each of these calls is only made by the method whose claims cover it.
  claim never uses shell.start except [Runner.start_next]
  claim never uses Schedule.start except [Runner.start_next]
  claim never uses ActiveJob.stop except [Runner.stop_jobs]
  claim never uses shell.stop except [ActiveJob.stop]
  claim never uses shell.kill except [ActiveJob.kill]
  claim never uses Schedule.finish except [Runner.finish]

  // These would go by the clock, and not by the time that counts against a job.
  claim never uses Children.stop
  claim never uses Children.set_time_limit

  // A print would hold up the run while nobody reads it.
  claim never uses Stderr except [Backlog.write_some]

  // The commands get no input, so they need no room to queue it.
  var runner = Runner {
    schedule: Schedule.new(plan),
    max_running,
    commands: Children<JobId>.new(0),
    lookout: Lookout.new(),
    log: Backlog.new(),
    turn: Turn.new(Clock.monotonic()),
    next_look: Clock.monotonic(),
  }

  loop {
    runner.log.write_some()
    has_started = runner.start_job(signals)
    runner.pace_jobs()
    if runner.active.is_empty() and runner.log.is_empty() { break }
    began = Clock.monotonic()
    wait = if has_started { 0s } else { runner.time_to_next_deadline() }
    (_, received, _) =
      tasks.race(() => runner.commands.wait(), () => signals.next(wait), () => runner.log.wait())
    if received is some(signal) { runner.take_signal(signal) }
    events = runner.take_events()

    // Then the time wasn't spent idle, but on taking up a new job or collecting an old one.
    if has_started or events.any(event => event is :exited(_, _)) {
      runner.turn.add_overhead(began, Clock.monotonic())
    }

    runner.end_turn(signals)
    for event in take events { runner.handle(event) }
    runner.stop_jobs()
  }

  Finished { schedule: take runner.schedule, problems: take runner.problems, signal: runner.signal }
}

// Returns whether it started one. The next waits for another turn, so that the running jobs are
// watched however many are starting.
fn Runner.start_job(edit self, signals: SignalQueue) -> Bool {
  claim if @active.is_empty() and @log.is_empty() { @schedule.has_ended() }

  // None should start after a signal.
  @take_signals(signals)
  @active.size < @max_running and not @lacks_files and @start_next()
}

fn Runner.take_signals(edit self, signals: SignalQueue) {
  while signals.next(wait: 0s) is some(signal) {
    invariant all_advance(old @schedule.stages, @schedule.stages)

    @take_signal(signal)
  }
}

// SIGCONT means that the runner has been suspended.
fn Runner.take_signal(edit self, signal: SignalKind) {
  if signal is :cont { @turn.forget(Clock.monotonic()) } else { @cancel(signal) }
}

fn Runner.take_events(edit self) -> List<children.Event<JobId>> {
  var events = List<children.Event<JobId>>()
  while @commands.next() is some(event) {
    if event is :output(id, bytes) | :error(id, bytes) {
      @turn.add_printed(bytes, edit @active[id].printed)
    }

    events.push(event)
  }

  events
}

// A turn ends as the pipes are read, since that shows who may have been waiting since the last
// time.
fn Runner.end_turn(edit self, signals: SignalQueue) {
  // The clock is read first, so that any suspension before that time is known of.
  now = Clock.monotonic()
  @take_signals(signals)
  for _, edit job in @active {
    job.time_left -= @turn.charge(now, job.started, job.printed)
    job.printed = Printing {}
  }

  @turn = @turn.next(now)
}

fn Runner.cancel(edit self, signal: SignalKind) {
  @log.note("matrix: canceled, but cleanup jobs still run (Ctrl-\\ quits without them)")
  if @signal is not none { return }
  @signal = signal
  @schedule.cancel()
}

// Stops the commands of the jobs that are canceled or late, and kills what has had its time to end.
// A command that has ended by itself keeps its outcome, and what it left behind gets time to drain.
fn Runner.stop_jobs(edit self) {
  claim before ActiveJob.stop(_, _, id, _) { last Lookout.has_ended(_, _, id) returned false }
  claim before ActiveJob.stop(job, _, id, reason) {
    if reason is :canceled {
      (old @schedule).state(id) is :stopping
        and not (old @schedule).stages[id.stage].template.is_cleanup
    } else {
      job.time_left <= 0s
    }
  }

  now = Clock.monotonic()
  should_look = now >= @next_look
  if should_look {
    @next_look = now + max(tick, look_interval_per_job * @active.size)
  }

  for id, edit job in @active {
    is_running = job.phase is :running
    is_canceled = is_running and @schedule.state(id) is :stopping
    is_due = is_canceled or job.time_left <= 0s
    if not is_due and not (is_running and should_look) { continue }
    if not is_running {
      job.kill(@commands, id, edit @log)
    } else if @lookout.has_ended(@commands, id) {
      job.phase = :draining
      job.time_left = time_to_drain
    } else if is_due {
      job.stop(@commands, id, if is_canceled { :canceled } else { :timed_out })
    }
  }
}

// Reads no more from the jobs while the log is full, so that those that print have to wait.
fn Runner.pace_jobs(edit self) {
  for id, edit job in @active {
    must_wait = @log.is_full() and (job.phase is :running or job.last_bytes > max_last_bytes)
    if must_wait == job.is_paused { continue }
    job.is_paused = must_wait
    for stream in children.Stream.all { @commands.pause(id, stream, must_wait) }
  }
}

fn Runner.time_to_next_deadline(self) -> Duration {
  var time = forever
  for _, job in @active { time = min(time, min(job.time_left, tick)) }
  time
}

// Returns false if no job can start now.
fn Runner.start_next(edit self) -> Bool {
  proved require @active.size < @max_running
  claim if not result and @active.is_empty() and @log.is_empty() { @schedule.has_ended() }

  // A command that may have run is always counted as a job that has started, so it can't run again.
  claim @active.size == old @active.size + Int(result)
  claim shell.start.calls.size <= 1
  claim if result {
    shell.start called
  } else {
    shell.start never called or shell.start returned :failed(:too_many)
  }

  // No job loses its turn because other jobs are using the files that it needs.
  claim if result and shell.start returned :failed(:too_many) { (old @active).is_empty() }

  // A timeout given here would also count the time that's taken by what the command leaves behind.
  claim before Children<JobId>.add(_, _, _, timeout, _) { timeout == forever }

  asked = Clock.monotonic()
  next = @schedule.next_job(only_cleanup: @log.is_overflowing())
  inputs = if next is some(id) { @schedule.inputs(id) } else { [] }
  answered = Clock.monotonic()
  @turn.add_conditions(asked, answered)

  id = next else return false
  template = @schedule.stages[id.stage].template
  job = template.jobs[id.job]
  started = shell.start(template, job, inputs)
  now = Clock.monotonic()
  @turn.add_overhead(answered, now)

  // The command hasn't run, so it can wait for another job to end and close its files.
  @lacks_files = started is :failed(:too_many) and not @active.is_empty()
  if @lacks_files { return false }

  @schedule.start(id)
  label = template.label(job)
  @log.note("[{label}] started")

  // Once a job's processes are gone, all that they printed is in its pipes, and is still read. Only
  // an outsider could print more.
  if not @commands.add(id, started, forever, exec.StopOptions { grace, read_after: 0s }) {
    panic("the schedule never starts a job twice")
  }

  @active[id] = ActiveJob {
    label,
    capture: Capture.new(),
    started: now,
    time_left: template.timeout,
  }

  true
}

fn Runner.handle(edit self, take event: children.Event<JobId>) {
  match take event {
    :output(id, bytes) => @active[id].read(:output, bytes, edit @log)
    :error(id, bytes) => @active[id].read(:error, bytes, edit @log)
    :exited(id, result) => @finish(id, result)
    :writable(_) => panic("no command is sent input")
  }
}

fn Runner.finish(edit self, id: JobId, ended: exec.RunResult) {
  spec phase = (old @active)[id].phase
  spec has_succeeded = ended.status is :exited(0) and phase is not :stopping(_)
  claim if @schedule.state(id) is :passed { has_succeeded }
  claim has_succeeded
    or ended.status is :canceled
    or phase is :stopping(:canceled)
    or @schedule.state(id) is :failed | :tolerated

  // Unless the job ran its whole course, other jobs only get what its whole lines had set.
  spec was_cut_off = if phase is :cleared(could_print) { could_print } else { not ended.complete }
  claim (has_succeeded and not was_cut_off)
    or identical(@schedule.stages[id.stage].outputs[id.job], (old @active)[id].capture.outputs)

  var job = @active.swap_remove(id) else panic("only an active job ends")
  @lacks_files = false
  status = if job.phase is :stopping(reason) { reason.status } else { ended.status }
  show(edit @log, job.label, job.capture.end(was_cut_short(job.phase, ended)))

  asked = Clock.monotonic()
  @schedule.finish(id, ending_of(status, job.capture.has_bad_output), job.capture.outputs)
  @turn.add_conditions(asked, Clock.monotonic())

  state = @schedule.state(id)
  if state is :failed | :tolerated {
    problem: Text = if status is :exited(0) {
      "expected ::output NAME=VALUE"
    } else {
      describe(status)
    }

    @log.note("[{job.label}] {state.name}: {problem}")
    @problems[id] = problem
  } else {
    @log.note("[{job.label}] {state.name}")
  }
}

// Any exit code but 0 may mean that one of the command's programs was killed.
fn was_cut_short(phase: Phase, ended: exec.RunResult) -> Bool {
  ended.status is not :exited(0) or match phase {
    :running | :draining => not ended.complete
    :cleared(could_print) => could_print
    :stopping(_) => true
  }
}

table ending_of(status: exec.ExitStatus, has_bad_output: Bool) -> Ending {
  :exited(0) | false => :succeeded
  :canceled  | _     => :stopped
  _          | _     => :failed
}

fn describe(status: exec.ExitStatus) -> Text {
  match status {
    :exited(code) => "exit code {code}"
    :killed(signal) => "killed by signal {signal}"
    :timed_out => "took too long"
    :canceled => "stopped"
    :needs_terminal => "needed the terminal"
    :not_runnable => "sh can't be run"
    :failed(cause) => "couldn't run sh: {cause}"
    :too_large => panic("a command's output has no limit")
  }
}

fn ActiveJob.read(edit self, stream: capture.Stream, take bytes: List<u8>, edit log: Backlog) {
  if @phase is not :running { @last_bytes += bytes.size }
  lines = @capture.add(stream, bytes)
  show(edit log, @label, lines)
}

fn ActiveJob.stop(edit self, commands: Children<JobId>, id: JobId, reason: StopReason) {
  if commands.child(id) is some(command) { shell.stop(command) }
  @phase = :stopping(reason)
  @time_left = grace
}

fn ActiveJob.kill(edit self, commands: Children<JobId>, id: JobId, edit log: Backlog) {
  // No process is killed before it has had its time to end.
  proved require @phase is not :running and @time_left <= 0s

  @time_left = tick
  command = commands.child(id) else return

  // After stopping a job that needed the terminal, Children would wait for an outsider to let go.
  if @is_gone { shell.close_streams(command) }
  @is_gone = Exec.has_ended(command)
  if @is_gone { return }

  if @phase is :draining {
    @phase = :cleared(shell.can_print(command))
    log.note("[{@label}] killed the leftover processes that were still running")
  }

  shell.kill(command)
}

// Whole lines are shown, so that those of jobs that run together don't get mixed up.
fn show(edit log: Backlog, label: Str, lines: [List<u8>]) { log.add("[{label}] | ", lines) }
