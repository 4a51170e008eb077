fn parsed(text: Str) -> Operand {
  templates = Map<Text, Size>.of_pairs([("unit-test", 4)])
  parse(text, Scope { templates, axes: [Axis { name: "os", values: [] }] })
}

fn refusal(text: Str) -> Text {
  _ = parsed(text) catch e { return e.message }
  "accepted"
}

test "each kind of operand is read" {
  expect parsed(" 'it''s ' ") == :literal("it's ")
  expect parsed("''") == :literal("")
  expect parsed("matrix.os") == :setting(0)
  expect parsed("unit-test.result") == :result(4)
  expect parsed("unit-test.outputs.count") == :output(4, "count")
}

test "a name that stands for nothing is refused" {
  expect refusal("matrix.cpu") == `there's no setting named "cpu"`
  expect refusal("build.result") == `there's no template named "build"`
  expect refusal("'open") == "expected a closing '"
  expect refusal(each("", "linux", "unit-test.outputs.", "unit-test.outputs.a.b"))
    .starts_with("expected 'text'")
}
