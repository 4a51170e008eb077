import ./matrix { Axis }

fn parsed(text: Str) -> Condition {
  templates = Map<Text, Size>.of_pairs([("build", 0), ("not", 1)])
  parse(text, Scope { templates, axes: [Axis { name: "os", values: ["mac"] }] })
}

// Evaluates a condition whose operands are all literals.
fn truth(text: Str) -> Bool {
  condition = parsed(text)
  condition.holds(condition.comparisons.map(comparison => comparison.left == comparison.right))
}

fn refusal(text: Str) -> Text {
  _ = parsed(text) catch e { return e.message }
  "accepted"
}

test "not binds tighter than and, and that tighter than or" (a: Bool, b: Bool, c: Bool) {
  (x, y, z) = ("'{a}' == 'true'", "'{b}'!='false'", "'true'=='{c}'")
  expect truth("{x} or {y} and {z}") == (a or (b and c))
  expect truth("{x} and {y} or {z}") == ((a and b) or c)
  expect truth("({x} or {y})and {z}") == ((a or b) and c)
  expect truth("not {x} and {y}") == ((not a) and b)
  expect truth("not({x} and not not {y}) or {z}") == (not (a and b) or c)
}

test "every operand is listed, however deep it is" {
  operands = parsed("not.result == 'failed' or not (matrix.os != build.outputs.os)").operands()
  expect operands == [:result(1), :setting(0), :literal("failed"), :output(0, "os")]
}

test "a condition that makes no sense is refused" {
  expect refusal("matrix.os") == "expected == or !="
  expect refusal("'a' == 'a' && 'b' == 'b'") == "expected and or or"
  expect refusal("('a' == 'a'").starts_with("expected")
  expect refusal("'max' != matrix.os") == "matrix.os is never 'max'"
  expect refusal("build.result == 'failure'").starts_with("a result is")
  expect refusal(each("(", "not ").repeat(100_000)) == "is nested too deeply"
  expect truth("(".repeat(999) + "'a' == 'a'" + ")".repeat(999))
}

test "a damaged condition is read or refused, and never panics" (position: u8, new_char: Char?) {
  var chars =
    "not (matrix.os == 'mac' or build.outputs.v != 'é''') and not.result == 'passed'".char_list()
  index = Int(position) % chars.size
  if new_char is some(c) { chars[index] = c } else { chars.truncate(index) }
  _ = refusal(chars.map(c => "{c}").join(""))
}
