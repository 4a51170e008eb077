// Lays out what's printed on standard output.
import unicode
import ./plan { Plan }
import ./schedule { JobId, Schedule }
import ./stage { Stage, State }

pub fn job_list(plan: Plan) -> Text {
  var text = ""
  for template in plan.templates {
    for job in template.jobs { text.add("{template.label(job)}\n") }
  }

  text
}

// Returns a grid for each template, what went wrong with each job that failed, and the verdict.
pub fn outcomes(schedule: Schedule, problems: Map<JobId, Text>) -> Text {
  proved require schedule.has_ended()

  // Neighbors that take a line each share a table, so that their outcomes line up.
  var sections = List<Text>(), lines = List<List<Text>>()
  for position, stage in schedule.stages {
    if is_one_line(stage) {
      lines.push([
        stage.template.name,
        stage.states.first().map(state => word(state)) else "no jobs",
      ])
      if schedule.stages.get(position + 1) is some(next) and is_one_line(next) { continue }
      sections.push(unicode.format_table(lines, []))
      lines.clear()
    } else {
      sections.push(unicode.format_table(grid(stage), []))
    }
  }

  sections.push(failures(schedule, problems) + verdict_line(schedule))
  sections.join("\n")
}

fn is_one_line(stage: Stage) -> Bool { stage.template.axes.is_empty() or stage.states.is_empty() }

fn word(state: State) -> Text {
  if state is :failed { "FAILED" } else { state.name }
}

// A grid that's emptier than this is harder to read than a row for each job, and far larger.
const max_cells_per_job = 10

fn grid(stage: Stage) -> List<List<Text>> {
  if stage.template.axes.size == 1 { return column_grid(stage) }
  crossed_grid(stage) else column_grid(stage)
}

fn row_title(settings: [Text]) -> Text { "  {settings.join(" ")}" }

fn column_grid(stage: Stage) -> List<List<Text>> {
  template = stage.template
  var table: List<List<Text>> = [[template.name]]
  for position, job in template.jobs {
    table.push([row_title(template.settings(job)), word(stage.states[position])])
  }

  table
}

// The last axis gives the columns, and the others the rows. A combination that's no job shows as
// "-". Returns none if there would be too many of those.
fn crossed_grid(stage: Stage) -> List<List<Text>>? {
  template = stage.template
  last = template.axes.size - 1
  var rows = Map<List<Text>, Map<Text, State>>()
  for position, job in template.jobs {
    edit row = rows.get_or_insert(template.settings(job)[..last], Map())
    row[job.values[last]] = stage.states[position]
  }

  columns = template.axes[last]
  if rows.size * columns.values.size > max_cells_per_job * template.jobs.size { return none }

  var table: List<List<Text>> = [[template.name]]
  for value in columns.values { table[0].push("{columns.name}={value}") }
  for settings, states in rows {
    cells = columns.values.map(value => states.get(value).map(state => word(state)) else "-")
    table.push([row_title(settings)] + cells)
  }

  table
}

fn failures(schedule: Schedule, problems: Map<JobId, Text>) -> Text {
  var text = ""
  for id, problem in problems {
    stage = schedule.stages[id.stage]
    label = stage.template.label(stage.template.jobs[id.job])
    text.add("{word(stage.states[id.job])} {label}: {problem}\n")
  }

  text
}

fn verdict_line(schedule: Schedule) -> Text {
  proved require schedule.has_ended()

  counts = State.all.filter_map(state => {
    count = schedule.stages.sum(stage => stage.states.count(each => each == state))
    if count > 0 { "{count} {state.name}" } else { none }
  })

  summary = if counts.is_empty() { "no jobs" } else { counts.join(", ") }
  "Verdict: {schedule.verdict().name} ({summary})\n"
}
