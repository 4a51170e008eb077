// Finds the jobs of one template whose matches have settled, and keeps how those went. It only
// looks at a job again when something that it waits for has settled, so its work grows with the
// number of jobs, and not with the number of pairs.
import ./matching { Matching }
import ./plan { Template }
import ./stage { History, Result, Stage }

pub type Gate {
  // One for each template that's matched.
  watches: List<Watch>,
  // The jobs that may have become clear since they were last looked at.
  pub readonly to_check: List<Size>,
}

// Follows the jobs of one matched template, the source, as they settle.
type Watch {
  source: Size,
  matching: Matching,
  // One for each of the matching's groups.
  progress: List<Progress>,
  // How many of the source's settled jobs have been taken into account.
  seen: Size = 0,
}

// How many of a group's matches, from the first on, have been seen to settle. Once they all have,
// the rest says how they went.
data Progress { settled: Size = 0, result: Result = :skipped, has_failure: Bool = false }

pub fn Gate.new(template: Template, templates: [Template]) -> Gate {
  Gate {
    watches: template.matched.map(
      source => Watch.new(source, Matching.new(template, templates[source]))
    ),
    to_check: List.filled_by(template.jobs.size, job => job),
  }
}

fn Watch.new(source: Size, take matching: Matching) -> Watch {
  Watch { source, progress: List.filled(matching.jobs.members.size, Progress {}), matching }
}

// Takes in the jobs that have settled since the last call.
pub fn Gate.update(edit self, stages: [Stage]) {
  for edit watch in @watches {
    while watch.seen < stages[watch.source].settled.size {
      watch.see_next(stages[watch.source], edit @to_check)
    }
  }
}

// If that job was the last of its group to settle, the jobs that it's a match for are to be
// checked.
fn Watch.see_next(edit self, source: Stage, edit to_check: List<Size>) {
  group = @matching.matches.group_of[source.settled[@seen]]
  @seen += 1
  if @has_settled(group) { return }
  @progress[group] = progress_of(@matching.matches.members[group], @progress[group].settled, source)
  if @has_settled(group) { to_check.extend(@matching.jobs.members[group]) }
}

// The first `known` of the matches are already known to have settled.
fn progress_of(matches: [Size], known: Size, source: Stage) -> Progress {
  for settled in known..matches.size {
    if not source.states[matches[settled]].is_settled { return Progress { settled } }
  }

  Progress {
    settled: matches.size,
    result: result_among(matches, source),
    has_failure: matches.any(job => source.states[job] is :failed or source.follows_failure[job]),
  }
}

fn result_among(matches: [Size], source: Stage) -> Result {
  if matches.any(job => source.states[job] is :failed) { return :failed }
  if matches.any(job => source.states[job] is :canceled) { return :canceled }
  if matches.any(job => source.states[job] is :passed) { :passed } else { :skipped }
}

fn Watch.has_settled(self, group: Size) -> Bool {
  @progress[group].settled == @matching.matches.members[group].size
}

fn Watch.progress_for(self, job: Size) -> Progress { @progress[@matching.jobs.group_of[job]] }

// Takes the last job off `to_check`.
pub fn Gate.mark_checked(edit self) { _ = @to_check.pop() }

// Whether all of this job's matches had settled by the last update.
pub fn Gate.is_clear(self, job: Size) -> Bool {
  @watches.all(watch => watch.has_settled(watch.matching.jobs.group_of[job]))
}

// Returns what became of the matches of a job that's clear.
pub fn Gate.history(self, job: Size) -> History {
  History {
    all_passed: @watches.all(watch => watch.progress_for(job).result is :passed),
    has_failure: @watches.any(watch => watch.progress_for(job).has_failure),
  }
}

// Returns the result of a clear job's matches in this template, or none if it isn't matched.
pub fn Gate.result(self, job: Size, source: Size) -> Result? {
  @watches.first_where(watch => watch.source == source).map(watch => watch.progress_for(job).result)
}
