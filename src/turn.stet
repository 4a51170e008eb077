// Times one turn of the runner's loop, and says how much of it counts against each job. A job isn't
// charged for time in which the runner couldn't watch it, or kept it waiting to print.

// The runner waits no longer than this in a turn, so little is lost when one is forgotten.
pub const tick = 100ms

// A pipe that has no more than this in it can't be full, even if the system is short of pipes.
const pipe_room = 4096

// A line takes the runner about as long as this many bytes do.
const line_work = 50

// What one job has printed in a turn, and how much work that is for the runner.
pub data Printing { size: Size = 0, work: Size = 0 }

pub type Turn {
  began: MonotonicTime,
  // How much of it went to starting and settling jobs.
  overhead: Duration = 0s,
  // The work of all that the jobs have printed in it.
  work: Size = 0,
}
  claim @overhead >= 0s

pub fn Turn.new(now: MonotonicTime) -> Turn { Turn { began: now } }

// Returns the turn that follows this one, if this one ends at that time.
pub fn Turn.next(self, ended: MonotonicTime) -> Turn { Turn.new(max(@began, ended)) }

// Leaves out all that has passed of this turn, since the runner wasn't watching for some of it.
pub fn Turn.forget(edit self, now: MonotonicTime) {
  @began = now
  @overhead = 0s
}

pub fn Turn.add_overhead(edit self, from: MonotonicTime, to: MonotonicTime) {
  @overhead += max(to - from, 0s)
}

// The runner watches its jobs between conditions, so only a long one is a gap.
pub fn Turn.add_conditions(edit self, from: MonotonicTime, to: MonotonicTime) {
  if to - from > tick { @forget(to) } else { @add_overhead(from, to) }
}

pub fn Turn.add_printed(edit self, bytes: [u8], edit printed: Printing) {
  work = bytes.size + line_work * bytes.count(byte => byte == '\n')
  @work += work
  printed.size += bytes.size
  printed.work += work
}

// Returns the time that counts against a job that printed this in the turn. If that could have
// filled a pipe, the job may have been waiting all along. Then it only pays for its share of the
// printing, so that one that prints forever still runs out of time.
pub fn Turn.charge(
  self,
  now: MonotonicTime,
  started: MonotonicTime,
  printed: Printing,
) -> Duration {
  require printed.size <= printed.work <= @work

  // No job is charged for time that's been forgotten, or that came before it started.
  claim 0s <= result <= max(now - max(@began, started), 0s)

  // One that can't have been waiting is charged for all the rest.
  claim if printed.size <= pipe_room { result >= now - max(@began, started) }

  // One that may have been isn't charged for starting or settling others, or for what they printed.
  claim if printed.size > pipe_room {
    result.micros() * @work <= max(now - @began - @overhead, 0s).micros() * printed.work
  }

  elapsed = max(now - max(@began, started), 0s)
  if printed.size <= pipe_room { return elapsed }
  printing = max(now - @began - @overhead, 0s)

  // Its own share is brief, unless the runner was stuck, as on a log that blocks.
  min(printing * printed.work / @work, min(elapsed, tick))
}
