// Reads a pipeline whose one template, t, has these fields besides its command.
fn template_with(fields: Str) -> Template {
  parse(`{"templates": {"t": {"run": "true", ` + fields + "}}}").templates[0]
}

fn labels(fields: Str) -> Text {
  template = template_with(fields)
  template.jobs.map(job => template.label(job)).join("; ")
}

fn refusal(source: Str) -> Text {
  _ = parse(source) catch e { return "{e}" }
  "accepted"
}

fn field_refusal(fields: Str) -> Text {
  _ = template_with(fields) catch e { return "{e}".trim_prefix("templates.t.") }
  "accepted"
}

test "values are kept as they're written" {
  expect labels(`"matrix": {"v": [3.10, "x y", true]}`) == "t (v=3.10); t (v=x y); t (v=true)"
}

test "inclusions and exclusions name their settings in any order" {
  expect labels(
    `"matrix": {"os": ["a", "b"], "v": [1, 2]}, "include": [{"v": 3, "os": "c"}], `
      + `"exclude": [{"v": "1", "os": "b"}, {"v": 2}]`
  ) == "t (os=a, v=1); t (os=c, v=3)"
}

test "inclusions need no matrix" {
  expect labels(`"include": [{"os": "a"}, {"os": "b"}]`) == "t (os=a); t (os=b)"
}

type Package = a | b | c

test "a template that lists its packages has one job for each, and no other" (
  in_matrix: List<Package>?,
  included: List<Package>,
) {
  quoted = in_matrix.map(packages => packages.map(each => json.quote(each.name)).join(", "))
  matrix: Text = if quoted is some(values) {
    `"matrix": {"pkg": [` + values + "]}, "
  } else if included.is_empty() {
    each("", `"matrix": null, `, `"matrix": {}, `)
  } else {
    each("", `"matrix": null, `)
  }

  inclusions = included.map(each => `{"pkg": ` + json.quote(each.name) + "}").join(", ")
  packages = Set.of((in_matrix else []) + included).keys()
  expect labels(matrix + `"include": [` + inclusions + "]")
    == packages.map(each => "t (pkg={each.name})").join("; ")
}

test "a template with no settings and no list is one job" {
  expect labels(each(`"matrix": {}`, `"include": null`, `"matrix": {}, "include": null`)) == "t"
}

test "a file that isn't a pipeline is refused" {
  expect refusal(`{`) == "line 1, column 2: must be JSON, but ends too soon"
  expect refusal(`{}`) == "templates: is needed"
  expect refusal(`{"templates": {}}`) == "templates: can't be empty"
  expect refusal(`{"templates": {"t": {}}}`) == "templates.t.run: is needed"
  expect refusal(`{"templates": {"t": {"run": "a\u0000"}}}`)
    == "templates.t.run: can't have a NUL character"
  expect refusal(`{"templates": {"t": {"run": "a"}, "t": {"run": "b"}}}`)
    == "has a duplicate key in an object"
  expect refusal(`{"templates": {"a b": {"run": "a"}}}`)
    == "templates.a b: a name can only have letters, digits, _ and -"
  expect refusal(`{"templates": {"matrix": {"run": "a"}}}`)
    == "templates.matrix: this name is kept for settings, as in matrix.os"
  expect field_refusal(`"exlude": []`) == "exlude: isn't allowed here. Did you mean exclude?"
}

test "a mistake in a matrix is refused" {
  expect field_refusal(`"matrix": {"OS": ["a"]}`)
    == "matrix.OS: a setting's name can only have a to z, digits and _"
  expect field_refusal(`"matrix": {"os": [null]}`)
    == "matrix.os[0]: must be text, a number or a Boolean"
  expect field_refusal(`"matrix": {"os": ["a\n"]}`)
    == "matrix.os[0]: can't have a control character"

  os = `"matrix": {"os": ["linux"]}, `
  expect field_refusal(os + `"include": [{}]`) == "include[0].os: is needed"
  expect field_refusal(os + `"include": [{"os": "a", "cpu": "b"}]`)
    == "include[0].cpu: isn't allowed here"
  expect field_refusal(os + `"exclude": [{"cpu": "b"}]`) == "exclude[0].cpu: isn't allowed here"
  expect field_refusal(os + `"exclude": [{}]`) == "exclude[0]: must name at least one setting"
  expect field_refusal(os + `"exclude": [{"os": "linus"}]`)
    == `exclude[0].os: no combination has the value "linus"`
}

test "a template may need one that comes later in the file" {
  source =
    `{"templates": {"a": {"run": "a", "needs": ["b"], "when": "failure"}, "b": {"run": "b"}}}`
  templates = parse(source).templates
  expect templates[0].prerequisites == [1] and templates[0].when == :failure
  expect templates[1].prerequisites.is_empty() and templates[1].when == :success
}

test "prerequisites that could never settle are refused" {
  expect field_refusal(`"needs": ["x"]`) == `needs[0]: there's no template named "x"`
  expect field_refusal(`"needs": ["t"]`) == "templates.t: waits for itself: t -> t"
  expect refusal(
    `{"templates": {"a": {"run": "a", "needs": ["b"]}, "b": {"run": "b", "needs": ["a"]}}}`
  ) == "templates.a: waits for itself: a -> b -> a"
  expect field_refusal(`"when": "never"`) == "when: must be success, failure or always"
}

test "all of a template's jobs can be tolerated, or just some" {
  (value, expected) = each(("true", "a b"), ("false", ""), (`[{"os": "b"}]`, "b"))
  template = template_with(`"matrix": {"os": ["a", "b"]}, "tolerate": ` + value)
  expect template.jobs.filter(job => job.is_always_tolerated).map(job => job.values[0]).join(" ")
    == expected
  expect field_refusal(`"tolerate": ` + each("1", "\{}"))
    == "tolerate: must be a Boolean, a list or a condition"
  expect field_refusal(`"tolerate": "yes"`).starts_with("tolerate: at column 1: expected 'text'")
}

test "a job is tolerated if it has all the settings of any one pattern, even an included job" {
  template = template_with(
    `"matrix": {"os": ["a", "b"], "v": [1, 2]}, "include": [{"os": "c", "v": 2}], `
      + `"tolerate": [{"v": 2, "os": "a"}, {"os": "c"}]`
  )
  expect template.jobs.filter(job => job.is_always_tolerated).map(job => job.values.join(""))
    == ["a2", "c2"]
}

test "a cleanup job always runs unless it says otherwise, and can't fail fast" {
  (field, when) = each(("", When.always), (`, "when": "failure"`, :failure))
  tidy = `{"run": "t", "needs": ["a"], "cleanup": true` + field + "}"
  expect parse(`{"templates": {"a": {"run": "a"}, "t": ` + tidy + "}}").templates[1].when == when
  expect field_refusal(`"cleanup": true, "fail_fast": true`)
    == "fail_fast: can't be true for cleanup jobs"
}

test "a template is refused exactly when it has to follow another, and names none" {
  is_cleanup = each(false, true)
  when = each("null", `"success"`, `"failure"`, `"always"`)
  (link, names_another) = each(
    (`"needs": null`, false),
    (`"needs": []`, false),
    (`"if": "'a' == 'a'"`, false),
    (`"matrix": {"a": [1]}, "inputs": {"V": "matrix.a"}`, false),
    (`"include": []`, false),
    (`"needs": ["a"]`, true),
    (`"needs_matching": []`, false),
    (`"include": [], "needs_matching": ["a"]`, true),
    (`"needs": [], "if": "a.outputs.v == ''"`, true),
    (`"inputs": {"V": "a.result"}`, true),
    (`"tolerate": "'a' == 'a'"`, false),
    (`"tolerate": "a.outputs.v == ''"`, true),
  )

  fields = "\"cleanup\": {is_cleanup}, \"when\": {when}, {link}"
  answer = refusal(`{"templates": {"a": {"run": "a"}, "t": {"run": "t", ` + fields + "}}}")
  if names_another or not (is_cleanup or when == `"failure"`) {
    expect answer == "accepted"
  } else {
    expect answer.starts_with("templates.t: ") and answer.ends_with(`so give it "needs"`)
  }
}

test "a template that an input mentions becomes a prerequisite" {
  source = `{"templates": {"a": {"run": "a", "inputs": {"V": "b.outputs.v"}}, "b": {"run": "b"}}}`
  template = parse(source).templates[0]
  expect template.inputs == [Input { variable: "V", value: :output(1, "v") }]
  expect template.prerequisites == [1]
  expect field_refusal(`"inputs": {"V": "t.result"}`) == "templates.t: waits for itself: t -> t"
}

test "a mistake in an input is refused" {
  expect field_refusal(`"inputs": {"V": "x.result"}`) == `inputs.V: there's no template named "x"`
  expect field_refusal(`"inputs": {"MATRIX_OS": "'a'"}`)
    == "inputs.MATRIX_OS: MATRIX_ is kept for settings"
  name = each("", "1A", "A-B", "A=B")
  expect field_refusal(`"inputs": {"` + name + `": "'a'"}`).ends_with("can use for a variable")
}

test "a mistake in a condition is refused" {
  expect field_refusal(`"if": "'a' = 'b'"`) == "if: at column 5: expected == or !="
  expect field_refusal(`"if": "t.outputs.a == ''"`) == "templates.t: waits for itself: t -> t"
  expect field_refusal(`"if": "t.result == 'failed'"`)
    == `if: a result here could only be 'passed', so set "when" to failure or always`
}

test "a condition in tolerate is refused exactly as it would be in if" {
  text = json.quote(
    each(
      "",
      "true",
      "'a' = 'b'",
      "'a' == 'a",
      "matrix.os == 'x'",
      "matrix.os == 'w'",
      "matrix.cpu == 'x'",
      "c.outputs.v == ''",
      "t.outputs.v == ''",
      "a.outputs.v == ''",
      "a.result == 'failed'",
      "a.result == 'tolerated'",
    )
  )
  fields = each(`"matrix": {"os": ["x"]}, `, `"include": [], `) + each(
    "",
    `"when": "always", `,
    `"when": "failure", `,
    `"cleanup": true, `,
    `"cleanup": true, "when": "success", `,
  )
  expect refusal(after_builds(fields + `"tolerate": ` + text))
    == refusal(after_builds(fields + `"if": ` + text)).replace("t.if: ", "t.tolerate: ")
}

// Template t has these fields. It comes after a, which runs on x and y, b, which runs on y and z,
// and two that have no jobs or no settings.
fn after_builds(fields: Str) -> Text {
  templates = [
    `"a": {"run": "a", "matrix": {"os": ["x", "y"]}}`,
    `"b": {"run": "b", "matrix": {"os": ["y", "z"]}}`,
    `"empty": {"run": "e", "matrix": {"os": []}}, "plain": {"run": "p"}`,
    `"t": {"run": "t", ` + fields + "}",
  ]

  `{"templates": {` + templates.join(", ") + "}}"
}

fn matching_refusal(os: Str, listed: Str) -> Text {
  refusal(after_builds(`"matrix": {"v": [1, 2], "os": ` + os + `}, "needs_matching": ` + listed))
    .trim_prefix("templates.t.")
}

test "a listed template is a prerequisite, and is matched once however often it's named" {
  fields = `"matrix": {"os": ["y"]}, "cleanup": true, "needs_matching": ["b", "a", "b"]`
  template = parse(after_builds(fields)).templates[4]
  expect template.matched == [1, 0] and template.prerequisites == [1, 0]
  expect template_with(`"needs_matching": ` + each("[]", "null")).prerequisites.is_empty()
}

test "a listed template has to exist, and can't be needed too or wait for this one" {
  expect matching_refusal(`["x"]`, `["c"]`) == `needs_matching[0]: there's no template named "c"`
  expect matching_refusal(`["x"]`, `"a"`) == "needs_matching: must be a list"
  os = each(`["x"]`, "[]")
  expect matching_refusal(os, `["t"]`) == "templates.t: waits for itself: t -> t"
  expect matching_refusal(os, `["b", "a"], "needs": ["a"]`)
    == `needs_matching[1]: "a" is in "needs" too`
  expect refusal(
    `{"templates": {"a": {"run": "a", "needs": ["b"]}, "b": {"run": "b", "needs_matching": ["a"]}}}`
  ) == "templates.a: waits for itself: a -> b -> a"
}

test "a listed template has to share a setting" {
  expect matching_refusal(`["x"]`, `["a", "plain"]`)
    == "needs_matching: t shares no setting with plain"
  expect refusal(after_builds(each("", `"matrix": {"cpu": ["x"]}, `) + `"needs_matching": ["a"]`))
    == "templates.t.needs_matching: t shares no setting with a"
}

test "the first job that has no match is named" {
  expect matching_refusal(`["y"]`, `["a", "b"]`) == "accepted"
  expect matching_refusal(`["y", "z", "w"]`, `["a"]`)
    == "needs_matching: t (v=1, os=z) has no match in a"
  expect matching_refusal(`["y", "x", "z"]`, `["a", "b"]`)
    == "needs_matching: t (v=1, os=x) has no match in b"
  expect matching_refusal(`["x"]`, `["empty"]`)
    == "needs_matching: t (v=1, os=x) has no match in empty"
  expect matching_refusal(`["x", "z"]`, `["a"], "exclude": [{"os": "z"}]`) == "accepted"
}

test "a template with no jobs needs the whole of what it lists" {
  no_jobs = each(`"include": []`, `"matrix": {"os": ["w"]}, "exclude": [{"os": "w"}]`)
  template = parse(after_builds(no_jobs + `, "needs_matching": ["a", "plain"]`)).templates[4]
  expect template.prerequisites == [0, 3] and template.matched.is_empty()
}
