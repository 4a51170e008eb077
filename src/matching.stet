// Pairs a template's jobs with their matches in a template of its `needs_matching`.
part proofs/matching

import ./matrix { Combination }
import ./plan { Template, agree }

// Puts each job of a template in one group. Both are given by their positions.
pub type Partition { pub readonly group_of: List<Size>, pub readonly members: List<List<Size>> }
  claim every job, group in @group_of { group < @members.size and @members[group].has(job) }
  claim every group, jobs in @members {
    every job in jobs { job < @group_of.size and @group_of[job] == group }
  }

fn Partition.new(take group_of: List<Size>, group_count: Size) -> Partition {
  proved require every group in group_of { group < group_count }
  claim result.group_of == group_of and result.members.size == group_count

  var members = List.filled(group_count, List<Size>())
  for job, group in group_of { members[group].push(job) }
  Partition { group_of, members }
}

// The jobs of one group all have the same matches, which are in the group of that number too. So
// this grows with the number of jobs, and not with the number of pairs.
pub type Matching { pub readonly jobs: Partition, pub readonly matches: Partition }
  claim @jobs.members.size == @matches.members.size

pub fn Matching.new(template: Template, source: Template) -> Matching {
  claim result.pairs(template, source)

  shared = shared_axes(template, source)
  keys = template.jobs.map(job => shared.map(axes => job.values[axes.0]))
    + source.jobs.map(job => shared.map(axes => job.values[axes.1]))
  groups = group_numbers(keys)
  count = template.jobs.size
  prove every job in 0..count {
    every other in 0..source.jobs.size {
      (groups[job] == groups[count + other]) == are_matched(template, job, source, other)
    }
  } by {
    keys_decide(template, job, source, other, shared, keys[job], keys[count + other])
  }

  Matching {
    jobs: Partition.new(groups[..count], groups.size),
    matches: Partition.new(groups[count..], groups.size),
  }
}

pub spec fn Matching.pairs(self, template: Template, source: Template) -> Bool {
  @jobs.group_of.size == template.jobs.size
    and @matches.group_of.size == source.jobs.size
    and every job, group in @jobs.group_of {
      every other, its_group in @matches.group_of {
        (group == its_group) == are_matched(template, job, source, other)
      }
    }
}

// Whether the source's job at `other` is a match for the template's at `position`.
pub spec fn are_matched(template: Template, position: Int, source: Template, other: Int) -> Bool {
  opaque
  template.jobs.get(position) is some(job)
    and source.jobs.get(other) is some(other_job)
    and agree(source, other_job, template, job)
}

// Returns the position of the first job that has no match.
pub fn Matching.first_unmatched(self) -> Size? {
  @jobs.group_of.find_where(group => @matches.members[group].is_empty())
}

// For each setting that both templates have, returns its position in the one and in the other.
pub fn shared_axes(template: Template, source: Template) -> List<(Size, Size)> {
  claim are_shared(result, template, source)

  var shared = List<(Size, Size)>()
  for position, axis in template.axes {
    for other, other_axis in source.axes {
      if axis.name == other_axis.name { shared.push((position, other)) }
    }
  }

  shared
}

// Numbers each key by the position where it first appears.
fn group_numbers(keys: [Combination]) -> List<Size> {
  claim result.size == keys.size and every number in result { number < keys.size }
  claim every i, key in keys {
    every j, other in keys { (result[i] == result[j]) == (key == other) }
  }

  var firsts = Map<Combination, Size>(), numbers = List<Size>()
  for position, key in keys {
    invariant numbers.size == position
    invariant every each, first in firsts { first < position and keys[first] == each }
    invariant every done, number in numbers { firsts.get(keys[done]) == number }

    numbers.push(firsts.get_or_insert(key, position))
  }

  numbers
}
