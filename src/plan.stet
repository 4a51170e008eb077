// What a pipeline asks for, once its file has been read and its matrices expanded.
import graph { Graph }
import ./condition { Condition }
import ./matrix { Axis, Choice, Combination, Matrix, Pattern, is_match, survives }
import ./operand { Operand }

pub type Plan {
  pub readonly templates: List<Template>,
  // The positions of the templates, from the lowest rank to the highest.
  pub readonly order: List<Size>,
  pub readonly ranks: ProofOnly<List<Int>>,
}
  // Each template ranks above its prerequisites, so none waits for itself.
  claim @ranks.size == @templates.size and is_by_rank(@order, @ranks)
  claim every position, template in @templates {
    ranks_above(@ranks, position, template.prerequisites)
  }

pub spec fn ranks_above(ranks: [Int], position: Int, others: [Size]) -> Bool {
  0 <= position < ranks.size
    and ranks[position] >= 0
    and every other in others { other < ranks.size and ranks[other] < ranks[position] }
}

pub spec fn is_by_rank(order: [Size], ranks: [Int]) -> Bool {
  order.size == ranks.size
    and every rank, position in order { position < ranks.size and ranks[position] == rank }
    and every position, rank in ranks { 0 <= rank < order.size and order[rank] == position }
}

pub fn Plan.new(take templates: List<Template>) -> Plan fails graph.Cycle {
  claim if succeeds { identical(result.templates, templates) }

  var edges = List<(Int, Int)>()
  for position, template in templates {
    invariant every done in 0..position {
      every needed in templates[done].prerequisites { edges.has((done, needed)) }
    }

    edges += template.prerequisites.map(needed => (Int(position), Int(needed)))
  }

  needs = Graph.from_edges(templates.size, edges) else panic("each prerequisite is in the plan")
  order = needs.reverse_toposort()
  spec ranks = range_list(0, templates.size).map(position => rank_in(order, position))

  proof has_each_once(order)
  prove every edge in edges { rank_in(order, edge.1) < rank_in(order, edge.0) }
  Plan { templates, order: order.map(position => Size(position)), ranks: proof_only(ranks) }
}

spec fn rank_in(order: [u32], position: Int) -> Int {
  order.find_where(each => each == position) else order.size
}

// An order that has room for no more than the positions, and has them all, has none of them twice.
proof fn has_each_once(order: [u32]) {
  require every position in 0..order.size {
    rank_in(order, position) < order.size and order[rank_in(order, position)] == position
  }

  claim every rank, position in order { rank_in(order, position) == rank }

  ranks = range_list(0, order.size).map(position => rank_in(order, position))
  pigeonhole_in_range(ranks, rank => rank, 0, order.size)
}

pub data Template {
  name: Text,
  command: Text,
  // Each has all of its values, including those that only an inclusion gives.
  axes: List<Axis> = [],
  jobs: List<Job> = [Job {}],
  // The positions in the plan of the templates that have to settle first: those that it needs,
  // those that it matches and those that it mentions.
  prerequisites: List<Size> = [],
  // The prerequisites in which each job waits only for its matches.
  matched: List<Size> = [],
  when: When = :success,
  // Asked for each job, once `when` is met.
  condition: Condition = Condition.always(),
  // Asked for each job that fails. If it holds, the failure is tolerated.
  tolerate_if: Condition = Condition.always_false(),
  inputs: List<Input> = [],
  // Whether a job that fails cancels its siblings.
  fail_fast: Bool = true,
  // Nothing cancels a cleanup job, whatever `fail_fast` says.
  is_cleanup: Bool = false,
  // How long each job may run.
  timeout: Duration = forever,
}
  // The prerequisites include every template that's mentioned.
  where condition.is_known_after(prerequisites)
    and tolerate_if.is_known_after(prerequisites)
    and inputs.all(input => input.value.is_known_after(prerequisites))
    // A template with no jobs waits for the whole of each prerequisite.
    and matched.all(source => prerequisites.has(source))
    and (matched.is_empty() or not jobs.is_empty())
    // No two axes have the same name, and each job has a value for each.
    and Set.of(axes.map(axis => copy axis.name)).size == axes.size
    and jobs.all(job => job.values.size == axes.size)

// Whether the jobs wait for the whole of this prerequisite, and not just for their matches in it.
pub fn Template.needs_whole(self, prerequisite: Size) -> Bool { not @matched.has(prerequisite) }

// A variable that each of a template's jobs is given.
pub data Input { variable: Text, value: Operand }

// What has to have become of a template's prerequisites for its jobs to run.
pub type When = success | failure | always

pub data Job { values: Combination = [], is_always_tolerated: Bool = false }

pub fn jobs_of(matrix: Matrix, tolerated: [Pattern]) -> List<Job> {
  claim are_jobs_of(result, matrix, tolerated)

  matrix.expand().map(values => Job {
    values,
    is_always_tolerated: tolerated.any(pattern => pattern.matches(values)),
  })
}

// Each combination that survives is exactly one job, and nothing else is one. A job is always
// tolerated exactly when one of the patterns matches it.
pub spec fn are_jobs_of(jobs: [Job], matrix: Matrix, tolerated: [Pattern]) -> Bool {
  jobs.all_distinct(job => job.values)
    and every combination: Combination {
      survives(matrix, combination) == any job in jobs { job.values == combination }
    }
    and every job in jobs {
      job.is_always_tolerated == any pattern in tolerated { is_match(pattern, job.values) }
    }
}

// Returns the job's settings, as in ["os=linux", "python=3.12"].
pub fn Template.settings(self, job: Job) -> List<Text> {
  List.filled_by(@axes.size, axis => "{@axes[axis].name}={job.values[axis]}")
}

// Returns the name that the job is shown by, as in "test (os=linux, python=3.12)".
pub fn Template.label(self, job: Job) -> Text {
  if @axes.is_empty() { @name } else { "{@name} ({@settings(job).join(", ")})" }
}

// Picks out this template's jobs that agree with another template's job on each axis that both
// have.
pub fn Template.agreeing_with(self, other: Template, job: Job) -> Pattern {
  claim every own in @jobs { is_match(result, own.values) == agree(self, own, other, job) }

  var choices = List<Choice>()
  for position, axis in @axes {
    shared = other.axes.find_where(each => each.name == axis.name) else continue
    choices.push(Choice { axis: position, value: job.values[shared] })
  }

  Pattern { choices }
}

// Whether two jobs have the same value for each setting that both have.
pub spec fn agree(template: Template, job: Job, other: Template, other_job: Job) -> Bool {
  every i, axis in template.axes {
    every j, other_axis in other.axes {
      if axis.name == other_axis.name { job.values.get(i) == other_job.values.get(j) }
    }
  }
}

pub const name_letters = ascii_set_where(c => c.is_letter() or c.is_digit() or c is '_' | '-')

pub fn is_name(text: Str) -> Bool {
  not text.is_empty() and text.bytes.all(byte => name_letters.has(byte))
}
