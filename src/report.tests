import ./pipeline_file

type Value = Int where 0 <= it < 40

data Entry { os: Value, v: Value, passes: Bool }

fn report_of(entries: [Entry]) -> Text {
  inclusions = entries.map(entry => `{"os": ` + "{entry.os}, \"v\": {entry.v}}").join(", ")
  source = `{"templates": {"t": {"run": "a", "fail_fast": false, "include": [` + inclusions + "]}}}"
  var schedule = Schedule.new(pipeline_file.parse(source))
  while schedule.next_job() is some(id) {
    schedule.start(id)
    schedule.finish(id, if entries[id.job].passes { :succeeded } else { :failed })
  }

  outcomes(schedule, Map())
}

// Reads the first grid as a person would. Each cell is given with the settings of its row and
// column.
fn cells_in(report: Str) -> List<Text> {
  lines = report.cut_text("\n\n").0.lines()
  columns = lines[0].words().list()[1..].map(title => " {title}")
  var cells = List<Text>()
  for line in lines[1..] {
    row = line.words().filter(each => each.has('=')).join(" ")
    for position, cell in line.words().filter(each => not each.has('=')) {
      cells.push("{row}{columns.get(position) else ""} {cell}")
    }
  }

  cells
}

test "a grid shows each job's outcome once, and its size is in proportion to the jobs" (
  first: Entry,
  more: List<Entry>,
) {
  entries = Map.of([first] + more, entry => ((entry.os, entry.v), entry)).values()
  cells = cells_in(report_of(entries))
  expected = entries.map(
    entry => "os={entry.os} v={entry.v} {if entry.passes { "passed" } else { "FAILED" }}"
  )
  expect cells.filter(cell => not cell.ends_with("-")).sorted() == expected.sorted()
  expect cells.size <= 10 * entries.size
}
