fn platforms_and_versions() -> List<Axis> {
  [Axis { name: "os", values: ["linux", "mac"] }, Axis { name: "python", values: ["2", "3"] }]
}

fn shown(matrix: Matrix) -> Text { matrix.expand().map(values => values.join("/")).join(" ") }

test "the last axis varies fastest" {
  expect shown(Matrix { axes: platforms_and_versions() }) == "linux/2 linux/3 mac/2 mac/3"
}

test "no axes give one job, and an axis with no values gives none" {
  expect Matrix {}.expand().size == 1
  expect Matrix { axes: [Axis { name: "os", values: [] }] }.expand().is_empty()
}

test "a repeated value or inclusion adds no second job" {
  axes: List<Axis> = [Axis { name: "os", values: ["mac", "mac"] }]
  expect shown(Matrix { axes, inclusions: [["bsd"], ["mac"], ["bsd"]] }) == "mac bsd"
}

test "an exclusion removes all that it matches, even an inclusion" {
  matrix = Matrix {
    axes: platforms_and_versions(),
    inclusions: [["mac", "4"], ["linux", "4"]],
    exclusions: [Pattern { choices: [Choice { axis: 0, value: "mac" }] }],
  }

  expect shown(matrix) == "linux/2 linux/3 linux/4"
}

type Value = a | b | c

test "agrees with asking about each possible combination" (
  rows: List<Value>,
  columns: List<Value>,
  included: List<(Value, Value)>,
  excluded: List<(Value?, Value?)>,
) {
  var matrix = Matrix {
    axes: [
      Axis { name: "row", values: rows.map(value => copy value.name) },
      Axis { name: "column", values: columns.map(value => copy value.name) },
    ],
  }

  for (row, column) in included { matrix.inclusions.push([row.name, column.name]) }
  for (row, column) in excluded {
    var choices = List<Choice>()
    if row is some(value) { choices.push(Choice { axis: 0, value: value.name }) }
    if column is some(value) { choices.push(Choice { axis: 1, value: value.name }) }
    matrix.exclusions.push(Pattern { choices })
  }

  var expected = List<Text>()
  for row in Value.all {
    for column in Value.all {
      is_listed = (rows.has(row) and columns.has(column)) or included.has((row, column))
      is_excluded = excluded.any(((x, y)) => (x else row) == row and (y else column) == column)
      if is_listed and not is_excluded { expected.push("{row.name}{column.name}") }
    }
  }

  expect matrix.expand().map(values => values.join("")).sorted() == expected
}
