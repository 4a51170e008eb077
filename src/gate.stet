// Finds the jobs of one template whose matches have settled, and keeps how those went. It only
// looks at a job again when something that it waits for has settled, so its work grows with the
// number of jobs, and not with the number of pairs.
part proofs/gate

import ./matching { Matching, are_matched }
import ./plan { Template }
import ./rules { has_match, matches_have_settled, matches_hold_failure, result_of_matches }
import ./stage { History, Result, Stage, State, all_advance, only_advances }

pub type Gate {
  // One for each template that's matched.
  watches: List<Watch>,
  // The jobs that may have become clear since they were last looked at.
  pub readonly to_check: List<Size>,
}

// Follows the jobs of one matched template, the source, as they settle.
type Watch {
  source: Size,
  matching: Matching,
  // One for each of the matching's groups.
  progress: List<Progress>,
  // How many of the source's settled jobs have been taken into account.
  seen: Size = 0,
}
  claim @progress.size == @matching.jobs.members.size

// How many of a group's matches, from the first on, have been seen to settle. Once they all have,
// the rest says how they went.
data Progress { settled: Size = 0, result: Result = :skipped, has_failure: Bool = false }

// The gate pairs this template's jobs with their matches.
pub spec fn Gate.is_for(self, template: Template, stages: [Stage]) -> Bool {
  @watches.size == template.matched.size and every position, watch in @watches {
    watch.source == template.matched[position]
      and watch.source < stages.size
      and watch.matching.pairs(template, stages[watch.source].template)
  }
}

// All that the gate has seen is true of these stages, though more may have happened since.
pub spec fn Gate.tracks(self, stages: [Stage]) -> Bool {
  every watch in @watches {
    watch.source < stages.size and watch.tracks(stages[watch.source])
  }
}

// It has seen every job that has settled.
pub spec fn Gate.is_current(self, stages: [Stage]) -> Bool {
  every watch in @watches {
    watch.source < stages.size and watch.seen >= stages[watch.source].settled.size
  }
}

// The pairs are the same, and no job has become clear without being put down to be checked.
pub spec fn Gate.follows_on(self, before: Gate) -> Bool {
  @watches.size == before.watches.size
    and every job in before.to_check { @to_check.has(job) }
    and every position, watch in @watches { watch.follows_on(before.watches[position], @to_check) }
}

pub spec fn Gate.has_cleared(self, job: Int) -> Bool {
  every watch in @watches { watch.has_cleared(job) }
}

pub fn Gate.new(template: Template, stages: [Stage]) -> Gate {
  claim result.is_for(template, stages) and result.tracks(stages)
  claim every job in 0..template.jobs.size { result.to_check.has(job) }

  Gate {
    watches: template.matched.map(source => Watch.new(template, source, stages[source])),
    to_check: List.filled_by(template.jobs.size, job => job),
  }
}

fn Watch.new(template: Template, source: Size, stage: Stage) -> Watch {
  claim result.source == source and result.tracks(stage)
  claim result.matching.pairs(template, stage.template)

  matching = Matching.new(template, stage.template)
  Watch { source, progress: List.filled(matching.jobs.members.size, Progress {}), matching }
}

// Takes in the jobs that have settled since the last call.
pub fn Gate.update(edit self, stages: [Stage]) {
  proved require @tracks(stages)
  claim @tracks(stages) and @is_current(stages) and @follows_on(old self)

  for position in 0..@watches.size {
    source = @watches[position].source
    @watches[position].update(stages[source], edit @to_check)
  }
}

fn Watch.update(edit self, source: Stage, edit to_check: List<Size>) {
  proved require @tracks(source)
  claim @tracks(source) and @seen >= source.settled.size and @follows_on(old self, to_check)
  claim every job in old to_check { to_check.has(job) }

  while @seen < source.settled.size {
    decreases source.settled.size - @seen

    @see_next(source, edit to_check)
  }
}

// If that job was the last of its group to settle, the jobs that it's a match for are to be
// checked.
fn Watch.see_next(edit self, source: Stage, edit to_check: List<Size>) {
  proved require @tracks(source) and @seen < source.settled.size
  claim @tracks(source) and @seen == old @seen + 1 and @follows_on(old self, to_check)
  claim every job in old to_check { to_check.has(job) }

  group = @matching.matches.group_of[source.settled[@seen]]
  @seen += 1
  if @has_settled(group) { return }
  @progress[group] = progress_of(@matching.matches.members[group], @progress[group].settled, source)
  if @has_settled(group) { to_check.extend(@matching.jobs.members[group]) }
}

// The first `known` of the matches are already known to have settled.
fn progress_of(matches: [Size], known: Size, source: Stage) -> Progress {
  proved require known <= matches.size and every job in matches { job < source.states.size }
  proved require every at in 0..known { source.states[matches[at]].is_settled }
  claim result.is_true_of(matches, source, source.settled.size)

  for settled in known..matches.size {
    if not source.states[matches[settled]].is_settled { return Progress { settled } }
  }

  Progress {
    settled: matches.size,
    result: result_among(matches, source),
    has_failure: matches.any(job => source.states[job] is :failed or source.follows_failure[job]),
  }
}

fn result_among(matches: [Size], source: Stage) -> Result {
  if matches.any(job => source.states[job] is :failed) { return :failed }
  if matches.any(job => source.states[job] is :canceled) { return :canceled }
  if matches.any(job => source.states[job] is :passed) { :passed } else { :skipped }
}

fn Watch.has_settled(self, group: Size) -> Bool {
  @progress[group].settled == @matching.matches.members[group].size
}

fn Watch.progress_for(self, job: Size) -> Progress { @progress[@matching.jobs.group_of[job]] }

// Takes the last job off `to_check`.
pub fn Gate.mark_checked(edit self) { _ = @to_check.pop() }

// Whether all of this job's matches had settled by the last update.
pub fn Gate.is_clear(self, job: Size) -> Bool {
  claim result == @has_cleared(job)

  @watches.all(watch => watch.has_settled(watch.matching.jobs.group_of[job]))
}

// Returns what became of the matches of a job that's clear.
pub fn Gate.history(self, job: Size) -> History {
  History {
    all_passed: @watches.all(watch => watch.progress_for(job).result is :passed),
    has_failure: @watches.any(watch => watch.progress_for(job).has_failure),
  }
}

// Returns the result of a clear job's matches in this template, or none if it isn't matched.
pub fn Gate.result(self, job: Size, source: Size) -> Result? {
  @watches.first_where(watch => watch.source == source).map(watch => watch.progress_for(job).result)
}
