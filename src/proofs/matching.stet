// The terms and lemmas behind the matching's claims.
part of matching

spec fn are_shared(shared: [(Size, Size)], template: Template, source: Template) -> Bool {
  shared.all(
    axes => axes.0 < template.axes.size
      and axes.1 < source.axes.size
      and template.axes[axes.0].name == source.axes[axes.1].name
  )
    and every position, axis in template.axes {
      every other, other_axis in source.axes {
        if axis.name == other_axis.name { shared.has((position, other)) }
      }
    }
}

// Two jobs are matched exactly when they have the same values for the shared settings.
proof fn keys_decide(
  template: Template,
  job: Int,
  source: Template,
  other: Int,
  shared: [(Size, Size)],
  key: [Text],
  other_key: [Text],
) {
  require are_shared(shared, template, source),
    0 <= job < template.jobs.size,
    0 <= other < source.jobs.size
  require key == shared.map(axes => template.jobs[job].values[axes.0])
  require other_key == shared.map(axes => source.jobs[other].values[axes.1])
  claim (key == other_key) == are_matched(template, job, source, other)

  unfold are_matched(template, job, source, other)
}
