// The terms and lemmas behind the gate's claims.
part of gate

spec fn Watch.tracks(self, source: Stage) -> Bool {
  @matching.matches.group_of.size == source.states.size
    and @seen <= source.settled.size
    and every group, progress in @progress {
      progress.is_true_of(@matching.matches.members[group], source, @seen)
    }
}

// The match that's still awaited isn't among the first `seen` jobs to settle, so it won't be
// missed.
spec fn Progress.is_true_of(self, matches: [Size], source: Stage, seen: Int) -> Bool {
  @settled <= matches.size
    and every job in matches { job < source.states.size }
    and every at in 0..@settled { source.states[matches[at]].is_settled }
    and if @settled < matches.size {
      every at, job in source.settled { at >= seen or job != matches[@settled] }
    } else {
      @sums_up(matches, source)
    }
}

spec fn Progress.sums_up(self, matches: [Size], source: Stage) -> Bool {
  has_failed = is_among(:failed, matches, source)
  was_canceled = is_among(:canceled, matches, source)
  has_passed = is_among(:passed, matches, source)
  @has_failure == (has_failed or any job in matches { source.follows_failure.get(job) == true })
    and match @result {
      :failed => has_failed
      :canceled => not has_failed and was_canceled
      :passed => not has_failed and not was_canceled and has_passed
      :skipped => not has_failed and not was_canceled and not has_passed
    }
}

spec fn is_among(state: State, matches: [Size], source: Stage) -> Bool {
  any job in matches { source.states.get(job) == state }
}

spec fn Watch.has_cleared(self, job: Int) -> Bool {
  @matching.jobs.group_of.get(job) is some(group)
    and @progress[group].settled == @matching.matches.members[group].size
}

spec fn Watch.follows_on(self, before: Watch, to_check: [Size]) -> Bool {
  @source == before.source and identical(@matching, before.matching) and every job: Size {
    @has_cleared(job) == before.has_cleared(job) or (@has_cleared(job) and to_check.has(job))
  }
}

// What a gate has seen stays true, since a settled job never changes.
pub proof fn keeps_tracking(gate: Gate, template: Template, before: [Stage], after: [Stage]) {
  require gate.is_for(template, before), gate.tracks(before), all_advance(before, after)
  claim gate.is_for(template, after) and gate.tracks(after)

  prove every watch in gate.watches { watch.tracks(after[watch.source]) } by {
    keeps_watching(watch, before[watch.source], after[watch.source])
  }
}

proof fn keeps_watching(watch: Watch, before: Stage, after: Stage) {
  require watch.tracks(before), only_advances(before, after)
  claim watch.tracks(after)

  prove every group, progress in watch.progress {
    progress.is_true_of(watch.matching.matches.members[group], after, watch.seen)
  } by {
    stays_true(progress, watch.matching.matches.members[group], before, after, watch.seen)
  }
}

proof fn stays_true(progress: Progress, matches: [Size], before: Stage, after: Stage, seen: Int) {
  require progress.is_true_of(matches, before, seen), only_advances(before, after)
  require seen <= before.settled.size
  claim progress.is_true_of(matches, after, seen)
}

// A gate that's up to date only holds back a job that has a match to wait for.
pub proof fn holds_back_for_a_match(gate: Gate, template: Template, job: Int, stages: [Stage]) {
  require gate.is_for(template, stages), gate.tracks(stages), gate.is_current(stages)
  require 0 <= job < template.jobs.size, not gate.has_cleared(job)
  claim any source in template.matched {
    source < stages.size and not matches_have_settled(template, job, stages[source])
  }

  prove every watch in gate.watches {
    if not watch.has_cleared(job) {
      not matches_have_settled(template, job, stages[watch.source])
    }
  } by {
    misses_nothing(watch, template, job, stages[watch.source])
  }
}

proof fn misses_nothing(watch: Watch, template: Template, job: Int, source: Stage) {
  require watch.matching.pairs(template, source.template), watch.tracks(source)
  require watch.seen >= source.settled.size
  require 0 <= job < template.jobs.size, not watch.has_cleared(job)
  claim not matches_have_settled(template, job, source)

  group = watch.matching.jobs.group_of[job]
  awaited = watch.matching.matches.members[group][watch.progress[group].settled]
  prove are_matched(template, job, source.template, awaited)
}

proof fn sees_truly(watch: Watch, template: Template, job: Size, source: Stage) {
  require watch.matching.pairs(template, source.template), watch.tracks(source)
  require watch.has_cleared(job)
  claim matches_have_settled(template, job, source)
  claim watch.progress_for(job).result == result_of_matches(template, job, source)
  claim watch.progress_for(job).has_failure == matches_hold_failure(template, job, source)

  group = watch.matching.jobs.group_of[job]
  matches = watch.matching.matches.members[group]
  prove watch.progress[group].is_true_of(matches, source, watch.seen)
}

// What a gate says of a job that's clear is what the rules say.
pub proof fn reports_truly(gate: Gate, template: Template, job: Size, stages: [Stage]) {
  require gate.is_for(template, stages), gate.tracks(stages), gate.has_cleared(job)
  claim every source in template.matched {
    source < stages.size and matches_have_settled(template, job, stages[source])
  }

  claim if gate.history(job) returns history {
    history.all_passed == template.matched.all(
      source => result_of_matches(template, job, stages[source]) is :passed
    )
      and history.has_failure
        == template.matched.any(source => matches_hold_failure(template, job, stages[source]))
  }

  claim every source: Size {
    if gate.result(job, source) returns found {
      if template.matched.has(source) {
        found == result_of_matches(template, job, stages[source])
      } else {
        found is none
      }
    }
  }

  prove every watch in gate.watches {
    matches_have_settled(template, job, stages[watch.source])
      and watch.progress_for(job).result == result_of_matches(template, job, stages[watch.source])
      and watch.progress_for(job).has_failure
        == matches_hold_failure(template, job, stages[watch.source])
  } by {
    sees_truly(watch, template, job, stages[watch.source])
  }
}
