// These tests run the real main on a simulated machine.
import exec { Script }
import unix { SignalKind }
import server/scenarios { CommandResult, run_command, start_command, wait }

with scenarios

// Says what the shell does when it's given this command.
fn script(command: Str, plays: Script) { Exec.register("sh", plays, [command]) }

// Runs a scene on a machine whose file p.json has these templates. The commands "pass" and "fail"
// take a second, and "slow" takes a minute.
fn with_pipeline(templates: Str, scene: fn()) {
  source = `{"templates": {` + templates + "}}"
  scenarios.run(main, autostart: false, files: [("p.json", source.bytes)], () => {
    script("pass", Script { steps: [:sleep(1s)] })
    script("fail", Script { steps: [:sleep(1s)], code: 7 })
    script("slow", Script { steps: [:sleep(1m)] })
    scene()
  })
}

test "the jobs are listed" {
  with_pipeline(`"lint": {"run": "a"}, "test": {"run": "b", "matrix": {"os": ["x", "y"]}}`, () => {
    expect run_command("--list p.json")
      == CommandResult { stdout: "lint\ntest (os=x)\ntest (os=y)\n" }
    expect Exec.calls.is_empty()
  })
}

test "a missing or mistaken pipeline exits with 2" {
  with_pipeline(`"lint": {}`, () => {
    expect run_command("x")
      == CommandResult { exit_code: 2, stderr: "matrix: \"x\": no such file or folder\n" }
    expect run_command("p.json")
      == CommandResult { exit_code: 2, stderr: "matrix: templates.lint.run: is needed\n" }
  })
}

test "a run with no slots is refused, and one with no jobs passes" {
  with_pipeline(`"t": {"run": "pass", "matrix": {"os": []}}`, () => {
    expect run_command("-j 0 p.json").exit_code == 2
    expect run_command("p.json")
      == CommandResult { stdout: "t  no jobs\n\nVerdict: passed (no jobs)\n" }
  })
}

// Returns the variables that each command was given, in the order that they started.
fn variables() -> List<Text> {
  Exec.start_settings.map(start => start.env.map(each => "{each.name}={each.value}").join(" "))
}

test "each job gets its settings as variables" {
  with_pipeline(`"t": {"run": "pass", "matrix": {"os": ["x", "$(y)"], "c_std": [11]}}`, () => {
    expect run_command("p.json").exit_code == 0
    expect variables() == ["MATRIX_OS=x MATRIX_C_STD=11", "MATRIX_OS=$(y) MATRIX_C_STD=11"]
    expect Exec.calls.all(words => words == ["sh", "-e", "-c", "--", "pass"])
  })
}

test "jobs run together, up to the limit" {
  with_pipeline(`"t": {"run": "slow", "matrix": {"n": [1, 2, 3, 4, 5]}}`, () => {
    (jobs, minutes) = each((1, 5), (2, 3), (5, 1))
    began = Clock.monotonic()
    expect run_command("--jobs {jobs} p.json").exit_code == 0
    expect (Clock.monotonic() - began).seconds() / 60 == minutes
  })
}

test "a job starts as soon as its own prerequisites have finished" {
  templates = `"a": {"run": "slow"}, "b": {"run": "pass"}, "c": {"run": "fail", "needs": ["b"]}`
  with_pipeline(templates, () => {
    result = run_command("-j 9 p.json")
    expect result.exit_code == 1
      and result.stdout.ends_with("Verdict: failed (2 passed, 1 failed)\n")
    expect result.stderr.lines() == [
      "[a] started",
      "[b] started",
      "[b] passed",
      "[c] started",
      "[c] failed: exit code 7",
      "[a] passed",
    ]
  })
}

test "the lines of jobs that print at the same time stay whole" {
  with_pipeline(`"a": {"run": "halves"}, "b": {"run": "warns"}`, () => {
    script("halves", Script { steps: [:stdout("one "), :sleep(2s), :stdout("line\nno end")] })
    script("warns", Script { steps: [:sleep(1s), :stderr("careful\n")] })
    expect run_command("-j 2 p.json").stderr.lines().filter(line => line.contains("|"))
      == ["[b] | careful", "[a] | one line", "[a] | no end"]
  })
}

test "a job's blank lines and colors are shown, but it can't take over the terminal" {
  with_pipeline(`"a": {"run": "paints"}`, () => {
    script("paints", Script { steps: [:stdout("\n\u{1b}[31mred\u{1b}[2J\n\n")] })
    expect run_command("p.json").stderr
      == "[a] started\n[a] | \n[a] | \u{1b}[31mred\\x1b[2J\n[a] | \n[a] passed\n"
  })
}

test "the log is still written if standard error can't be opened again" {
  with_pipeline(`"a": {"run": "pass"}`, () => {
    Exec.standard_stream.answer_next(:failed(:denied))
    expect run_command("p.json").stderr == "[a] started\n[a] passed\n"
  })
}

test "a job fails if it takes too long, or can't be started" {
  with_pipeline(`"a": {"run": "slow", "timeout_seconds": 5}, "b": {"run": "broken"}`, () => {
    script("broken", Script { runnable: false })
    result = run_command("p.json")
    expect result.exit_code == 1
    expect result.stderr.contains("[a] failed: took too long")
    expect result.stderr.contains("[b] failed: sh can't be run")
  })
}

test "SIGCONT neither cancels the run nor spares a job that takes too long" {
  with_pipeline(`"a": {"run": "slow", "timeout_seconds": 5}, "b": {"run": "slow"}`, () => {
    process = start_command("-j 2 p.json")
    wait(2s)
    process.signal(:cont)
    wait(3.5s)
    expect process.stderr().ends_with("[a] failed: took too long\n")
    expect process.wait_for_exit(1m) == 1 and states_in(process.stdout()) == "FAILED passed"
  })
}

test "a job that's short of files fails if there's no other to wait for" {
  with_pipeline(`"a": {"run": "slow"}, "b": {"run": "pass", "matrix": {"n": [1, 2]}}`, () => {
    Exec.spawn.answer_next(:failed(:too_many))
    result = run_command("-j 9 p.json")
    expect result.stdout.contains("FAILED a: couldn't run sh: too many files are open")
    expect states_in(result.stdout) == "FAILED passed passed"
  })
}

test "a job that's waiting for files can be canceled, unless it's a cleanup job" {
  (is_cleanup, states) = each((false, "passed canceled canceled"), (true, "passed canceled passed"))
  templates = [
    `"a": {"run": "pass"}, "b": {"run": "slow"}`,
    `"c": {"run": "pass", "needs": ["a"], "cleanup": ` + "{is_cleanup}}",
  ]

  with_pipeline(templates.join(", "), () => {
    process = start_command("-j 9 p.json")
    wait(500ms)
    Exec.spawn.answer_next(:failed(:too_many))
    wait(10s)
    expect not process.stderr().contains("[c]")
    process.signal(:int)
    expect process.wait_for_exit(1m) == 130
    expect states_in(process.stdout()) == states
  })
}

test "the outcomes are printed as grids" {
  templates = [
    `"lint": {"run": "pass"}`,
    `"unused": {"run": "pass", "matrix": {"os": []}}`,
    `"package": {"run": "fail", "needs": ["test"]}`,
    `"test": {"run": "pass", "matrix": {"os": ["linux", "mac"], "cc": ["gcc"], "v": [1, 2]}, `
      + `"exclude": [{"os": "linux", "v": 1}], "include": [{"os": "bsd", "cc": "cc", "v": 1}]}`,
    `"publish": {"run": "pass", "needs": ["package"], "matrix": {"to": ["pypi", "mirror"]}}`,
  ]

  with_pipeline(templates.join(", "), () => {
    expect run_command("p.json").stdout == """
      lint     passed
      unused   no jobs
      package  FAILED

      test               v=1     v=2
        os=linux cc=gcc  -       passed
        os=mac cc=gcc    passed  passed
        os=bsd cc=cc     passed  -

      publish
        to=pypi    skipped
        to=mirror  skipped

      FAILED package: exit code 7
      Verdict: failed (5 passed, 1 failed, 2 skipped)

      """
  })
}

// Runs three siblings, two at a time, of which the first fails while the second is running. Another
// template needs them, and they may need one that has no jobs.
fn expect_siblings(fields: Str, exit_code: Int, states: Str) {
  siblings = `"t": {"run": "slow", "matrix": {"n": [1, 2, 3]}` + fields + "}"
  others = `"next": {"run": "pass", "needs": ["t"]}, "nothing": {"run": "pass", "include": []}`
  with_pipeline("{siblings}, {others}", () => {
    Exec.register_once("sh", Script { steps: [:sleep(1s)], code: 7 })
    result = run_command("-j 2 p.json")
    expect result.exit_code == exit_code
    expect states_in(result.stdout) == states
    expect Exec.signals.has(:term) == states.contains("canceled")
  })
}

// Returns the outcomes in the grids of a report.
fn states_in(report: Str) -> Text {
  words = ["passed", "FAILED", "tolerated", "skipped", "canceled"]
  rows = report.lines().filter(line => not line.contains(": "))
  rows.flat_map(row => row.words().filter(word => words.has(word))).join(" ")
}

test "a failure cancels its siblings" { expect_siblings("", 1, "FAILED canceled canceled skipped") }

test "without fail_fast, the siblings go on" {
  expect_siblings(`, "fail_fast": false`, 1, "FAILED passed passed skipped")
}

test "a tolerated failure cancels nothing, and the run passes" {
  expect_siblings(`, "tolerate": [{"n": 1}]`, 0, "tolerated passed passed passed")
}

test "tolerating one job doesn't excuse another" {
  expect_siblings(`, "tolerate": [{"n": 2}]`, 1, "FAILED canceled canceled skipped")
}

test "a failure leaves other templates alone" {
  with_pipeline(`"a": {"run": "fail"}, "b": {"run": "slow"}`, () => {
    expect states_in(run_command("-j 2 p.json").stdout) == "FAILED passed"
  })
}

test "a signal cancels all but the cleanup jobs" {
  (signal, exit_code) = each((SignalKind.int, 130), (:term, 143), (:hup, 129))
  templates = [
    `"test": {"run": "slow", "matrix": {"n": [1, 2, 3]}}`,
    `"report": {"run": "pass", "needs": ["test"], "when": "always"}`,
    `"tidy": {"run": "slow", "needs": ["report"], "cleanup": true}`,
  ]

  with_pipeline(templates.join(", "), () => {
    process = start_command("-j 2 p.json")
    wait(10s)
    process.signal(signal)
    expect process.wait_for_exit(70s) == exit_code
    expect states_in(process.stdout()) == "canceled canceled canceled canceled passed"
    expect process.stdout().ends_with("Verdict: canceled (1 passed, 4 canceled)\n")
    expect Exec.calls.size == 3
  })
}

test "a cleanup job that's running survives any number of signals" {
  templates = `"a": {"run": "pass"}, "tidy": {"run": "slow", "needs": ["a"], "cleanup": true}`
  with_pipeline(templates, () => {
    process = start_command("p.json")
    for signal in [SignalKind.int, :int, :term, :hup] {
      wait(10s)
      process.signal(signal)
    }

    expect process.wait_for_exit(1m) == 130
    expect states_in(process.stdout()) == "passed passed" and Exec.signals.is_empty()
  })
}

test "whenever a signal comes, no ordinary job starts after it, and each cleanup job runs once" {
  templates = [
    `"test": {"run": "pass", "matrix": {"n": [1, 2, 3]}}`,
    `"flaky": {"run": "fail", "tolerate": true}`,
    `"tidy": {"run": "tidy", "matrix": {"vm": [1, 2]}, "needs": ["test", "flaky"], "cleanup": true}`,
    `"last": {"run": "tidy", "cleanup": true, "if": "tidy.result == 'passed'"}`,
  ]

  with_pipeline(templates.join(", "), () => {
    script("tidy", Script { steps: [:sleep(3s)] })
    process = start_command("-j {each(1, 2, 9)} p.json")

    // Jobs end on whole seconds, so some of these signals come just as several do.
    wait(500ms * each(1..=13))
    started = Exec.calls.size
    process.signal(:int)
    expect process.wait_for_exit(1m) == 130
    expect Exec.calls[started..].all(words => words.has("tidy"))
    expect Exec.calls.count(words => words.has("tidy")) == 3
    expect variables().last_items(3) == ["MATRIX_VM=1", "MATRIX_VM=2", ""]
    expect states_in(process.stdout()).ends_with("passed passed passed")
    expect process.stdout().contains("Verdict: canceled")
  })
}

test "a failure sets off a cleanup job that waits for one, but a cancel alone doesn't" {
  (command, states, verdict) = each(
    ("fail", "FAILED canceled passed", "failed"),
    ("pass", "passed canceled skipped", "canceled"),
  )
  templates = [
    `"a": {"run": "` + command + `"}, "b": {"run": "slow"}`,
    `"undo": {"run": "pass", "needs": ["a", "b"], "cleanup": true, "when": "failure"}`,
  ]

  with_pipeline(templates.join(", "), () => {
    process = start_command("-j 2 p.json")
    wait(10s)
    process.signal(:term)
    expect process.wait_for_exit(10s) == 143
    expect states_in(process.stdout()) == states
    expect process.stdout().contains("Verdict: {verdict}")
  })
}

test "a tolerated job is excused however it fails" {
  failure = each(
    Script { steps: [:sleep(1h)] },
    Script { runnable: false },
    Script { steps: [:stdout("::output typo\n")] },
  )
  templates = [
    `"t": {"run": "pass", "matrix": {"n": [1, 2]}, "tolerate": [{"n": 1}], "timeout_seconds": 5}`,
    `"next": {"run": "pass", "needs": ["t"]}`,
  ]

  with_pipeline(templates.join(", "), () => {
    Exec.register_once("sh", failure)
    result = run_command("-j {each(1, 2)} p.json")
    expect result.exit_code == 0 and states_in(result.stdout) == "tolerated passed passed"
  })
}

test "a job that ignores SIGTERM is killed before its cleanup starts" {
  templates = `"a": {"run": "stuck"}, "tidy": {"run": "pass", "needs": ["a"], "cleanup": true}`
  with_pipeline(templates, () => {
    script("stuck", Script { steps: [:sleep(1h)], ignores_signals: true })
    process = start_command("-j 2 p.json")
    wait(1s)
    process.signal(:term)
    wait(4s)
    expect Exec.calls.size == 1
    expect process.wait_for_exit(5s) == 143
    expect states_in(process.stdout()) == "canceled passed" and Exec.signals.has(:kill)
  })
}

test "a cleanup job that fails fails the run, but its siblings go on" {
  expect_siblings(`, "cleanup": true, "needs": ["nothing"]`, 1, "FAILED passed passed skipped")
}

test "a job reads the outputs of the jobs that share its settings" {
  templates = [
    `"build": {"run": "build", "matrix": {"os": ["x", "y"]}}`,
    `"test": {"run": "pass", "matrix": {"v": [1], "os": ["y", "x", "z"]}, `
      + `"inputs": {"F": "build.outputs.file"}}`,
    `"ship": {"run": "pass", "inputs": {"F": "build.outputs.file", "V": "build.outputs.version"}}`,
  ]

  with_pipeline(templates.join(", "), () => {
    for (file, time) in [("x.zip", 9s), ("y.zip", 1s)] {
      printed = "::output file={file}\n::output version=2\n"
      Exec.register_once("sh", Script { steps: [:sleep(time), :stdout(printed)] })
    }

    expect run_command("-j 9 p.json").exit_code == 0
    expect variables()[2..] == [
      "F=y.zip MATRIX_V=1 MATRIX_OS=y",
      "F=x.zip MATRIX_V=1 MATRIX_OS=x",
      "F= MATRIX_V=1 MATRIX_OS=z",
      "F=x.zip\ny.zip V=2",
    ]
  })
}

test "a cleanup job gets what a canceled job had produced" {
  templates = [
    `"vm": {"run": "create"}`,
    `"tidy": {"run": "pass", "cleanup": true, "inputs": {"ID": "vm.outputs.id", "R": "vm.result"}}`,
  ]

  with_pipeline(templates.join(", "), () => {
    script("create", Script { steps: [:stdout("::output id=i-42\n"), :sleep(1h)] })
    process = start_command("p.json")
    wait(1s)
    process.signal(:int)
    expect process.wait_for_exit(1m) == 130
    expect variables() == ["", "ID=i-42 R=canceled"]
  })
}

test "a cleanup job isn't given the first half of a path" {
  templates = [
    `"work": {"run": "create", "timeout_seconds": 5}`,
    `"tidy": {"run": "pass", "cleanup": true, "inputs": {"DIR": "work.outputs.dir"}}`,
  ]

  with_pipeline(templates.join(", "), () => {
    script("create", Script {
      steps: [:stdout("::output dir=/work"), :sleep(1h), :stdout("/42\n")],
    })

    result = run_command("p.json")
    expect result.exit_code == 1 and result.stderr.contains("[work] | ::output dir=/work\n")
    expect variables() == ["", "DIR="]
  })
}

type Interruption = timeout | sibling | signal | killed_program

test "wherever and however a job is cut short, its outputs are those that it had printed whole" {
  lines = [
    ("::output a=12\n", "A=12 B="),
    ("::output b=é\r\n", "A=12 B=é"),
    ("::output a=34\n", "A=34 B=é"),
  ]
  whole = each(0..lines.size)
  half = lines[whole].0.first_bytes(each(0..lines[whole].0.size))
  printed = lines[..whole].map(line => copy line.0).join("") + half
  interruption = each(Interruption.all)
  templates = [
    `"t": {"run": "slow", "matrix": {"n": [1, 2]}, "timeout_seconds": 5}`,
    `"tidy": {"run": "pass", "cleanup": true, "inputs": {"A": "t.outputs.a", "B": "t.outputs.b"}}`,
  ]

  with_pipeline(templates.join(", "), () => {
    // This is the code that sh exits with when the program that it ran is killed.
    time = if interruption is :killed_program { 1s } else { 1h }
    Exec.register_once("sh", Script { steps: [:stdout(printed), :sleep(time)], code: 137 })
    if interruption is :sibling {
      Exec.register_once("sh", Script { steps: [:sleep(1s)], code: 7 })
    }

    process = start_command("-j 2 p.json")
    wait(2s)
    if interruption is :signal { process.signal(:int) }
    expect process.wait_for_exit(1m) == if interruption is :signal { 130 } else { 1 }
    expect variables()[2] == if whole == 0 { "A= B=" } else { lines[whole - 1].1 }
  })
}

test "a job that ends by itself needn't end its last line, unless it fails" {
  templates = [
    `"vm": {"run": "create"}`,
    `"tidy": {"run": "pass", "cleanup": true, "inputs": {"ID": "vm.outputs.id"}}`,
  ]

  with_pipeline(templates.join(", "), () => {
    code = each(0, 1, 124, 128, 255)
    script("create", Script { steps: [:stdout("::output id=i-42")], code })
    expect run_command("p.json").exit_code == min(code, 1)
    expect variables() == ["", if code == 0 { "ID=i-42" } else { "ID=" }]
  })
}

test "a malformed output fails its job" {
  with_pipeline(`"a": {"run": "typo"}`, () => {
    script("typo", Script { steps: [:stdout("::output version 2\n")] })
    expect run_command("p.json").stdout.contains("FAILED a: expected ::output NAME=VALUE\n")
  })
}

test "a condition waits for the job that it mentions, and is asked for each combination" {
  templates = [
    `"test": {"run": "pass", "matrix": {"os": ["x", "y", "z"]}, `
      + `"if": "matrix.os == diff.outputs.changed or matrix.os == 'z'"}`,
    `"diff": {"run": "diff"}`,
  ]

  with_pipeline(templates.join(", "), () => {
    script("diff", Script {
      steps: [:stdout("::output changed=x\n"), :sleep(1m), :stdout("::output changed=y\n")],
    })

    result = run_command("-j 9 p.json")
    expect result.exit_code == 0 and states_in(result.stdout) == "skipped passed passed passed"
  })
}

test "a condition can ask which job failed" {
  templates = [
    `"a": {"run": "fail"}, "b": {"run": "fail", "tolerate": true}`,
    `"after_a": {"run": "pass", "when": "always", "if": "a.result == 'failed'"}`,
    `"after_b": {"run": "pass", "when": "always", "if": "b.result == 'failed'"}`,
  ]

  with_pipeline(templates.join(", "), () => {
    expect states_in(run_command("p.json").stdout) == "FAILED tolerated passed skipped"
  })
}

test "whichever children crash or hang, the cleanup runs last, and the verdict fits the grid" {
  templates = [
    `"test": {"run": "pass", "matrix": {"n": [1, 2, 3]}, "tolerate": [{"n": 1}], "timeout_seconds": 2}`,
    `"tidy": {"run": "slow", "needs": ["test"], "cleanup": true, "timeout_seconds": 4}`,
  ]

  with_pipeline(templates.join(", "), () => {
    // Each tick of the runner is another place for a fault, so these are kept short.
    script("pass", Script { steps: [:sleep(200ms)] })
    script("slow", Script { steps: [:sleep(400ms)] })
    result = simulate(() => run_command("-j 2 p.json"))

    // Standard error can fail too, so the log isn't relied on. A start that failed is still a call.
    tidied_last = Exec.spawn.calls.last() is some(call) and call.args.run.words().has("slow")
    match result.exit_code {
      2 => expect Exec.spawn.calls.is_empty()  // The disk failed as the pipeline was read.
      3 => expect tidied_last  // Standard output failed.
      137 => expect tidied_last or result.stdout.is_empty()  // The runner itself was killed.
      143 => expect tidied_last or Exec.spawn.calls.is_empty()  // SIGTERM may come before any job.
      else => {
        states = states_in(result.stdout).words().list()
        expect tidied_last and states.size == 4
        expect states[0] != "FAILED" and states[3] is "passed" | "FAILED"
        expect states[..3].has("FAILED") or not states.has("canceled")
        expect result.exit_code == if states.has("FAILED") { 1 } else { 0 }
      }
    }
  })
}

test "an empty list of inclusions runs nothing, and what needs it is skipped" {
  templates = [
    `"pack": {"include": [], "run": "fail"}, "ship": {"needs": ["pack"], "run": "fail"}`,
    `"lint": {"matrix": {"v": ["1"]}, "include": [], "run": "pass"}`,
  ]

  with_pipeline(templates.join(", "), () => {
    result = run_command("--jobs 4 p.json")
    expect result.exit_code == 0 and variables() == ["MATRIX_V=1"]
    expect result.stdout == """
      pack  no jobs
      ship  skipped

      lint
        v=1  passed

      Verdict: passed (1 passed, 1 skipped)

      """
  })
}

test "a cleanup job or an alert with no prerequisites is refused" {
  (name, fields) = each(("tidy", `"cleanup": true`), ("alert", `"when": "failure", "needs": []`))
  with_pipeline(`"work": {"run": "fail"}, "` + name + `": {"run": "pass", ` + fields + "}", () => {
    result = run_command("{each("--jobs 4", "--list")} p.json")
    expect result.exit_code == 2 and result.stdout.is_empty() and Exec.calls.is_empty()
    expect result.stderr.starts_with("matrix: templates.{name}: ")
    expect result.stderr.ends_with("so give it \"needs\"\n")
  })
}

// Runs these templates after two builds that each name their file. The second is a tolerated
// failure.
fn run_after_builds(templates: [Text], check: fn(CommandResult)) {
  build = `"build": {"matrix": {"os": ["linux", "win"]}, "tolerate": [{"os": "win"}], "run": "b"}`
  with_pipeline("{build}, {templates.join(", ")}", () => {
    Exec.register_once("sh", Script { steps: [:stdout("::output file=linux.zip\n")] })
    Exec.register_once("sh", Script { steps: [:stdout("::output file=win.zip\n")], code: 1 })
    check(run_command("--jobs 4 p.json"))
  })
}

test "a broken build isn't published, but it's summed up and cleared away" {
  reads = `"inputs": {"F": "build.outputs.file"}, "run": "pass"}`
  templates = [
    `"publish": {` + reads,
    `"summary": {"when": "always", ` + reads,
    `"tidy": {"cleanup": true, "when": "success", ` + reads,
  ]

  run_after_builds(templates, result => {
    expect variables()[2..] == ["F=linux.zip", "F=linux.zip\nwin.zip", "F=linux.zip\nwin.zip"]
    expect result.exit_code == 0
    expect states_in(result.stdout) == "passed tolerated passed passed passed"
  })
}

test "a broken build's output doesn't meet a condition" {
  sign =
    `"sign": {"matrix": {"os": ["linux", "win"]}, "if": "build.outputs.file != ''", "run": "pass"}`
  run_after_builds([sign], result => {
    expect result.exit_code == 0 and states_in(result.stdout) == "passed tolerated passed skipped"
  })
}

test "a job with no match is refused before anything runs" {
  (build, message) = each(
    (
      `"os": ["linux", "mac", "win"]}, "exclude": [{"os": "mac"}]`,
      "test (os=mac, py=1) has no match in build",
    ),
    (`"platform": ["linux", "mac", "win"]}`, "test shares no setting with build"),
  )
  templates = [
    `"build": {"run": "pass", "matrix": {` + build + "}",
    `"test": {"matrix": {"os": ["linux", "mac", "win"], "py": [1, 2]}, `
      + `"needs_matching": ["build"], "run": "pass"}`,
  ]

  with_pipeline(templates.join(", "), () => {
    expect run_command("{each("--jobs 4", "--list")} p.json") == CommandResult {
      exit_code: 2,
      stderr: "matrix: templates.test.needs_matching: {message}\n",
    }

    expect Exec.calls.is_empty()
  })
}

// Writes a template whose command is its name.
fn per_platform(name: Str, platforms: [Str], fields: Str = "") -> Text {
  values = platforms.map(os => "\"{os}\"").join(", ")
  "\"{name}\": \{\"run\": \"{name}\", \"matrix\": \{\"os\": [{values}]}{fields}}"
}

// Has this command take these numbers of seconds, and exit with these codes, the next few times
// that it's run. After that it passes in a second.
fn plays(command: Str, runs: [(Int, u8)]) {
  script(command, Script { steps: [:sleep(1s)] })
  for (seconds, code) in runs {
    Exec.register_once("sh", Script { steps: [:sleep(1s * seconds)], code }, [command])
  }
}

const tests_of_builds = `"test": {"run": "test", "needs_matching": ["build"], `
  + `"matrix": {"os": ["linux", "mac", "win"], "py": [1, 2]}`

test "a broken build skips only its own tests, and counts for what needs them all" {
  templates = [
    per_platform("build", ["linux", "mac", "win"], `, "fail_fast": false`),
    tests_of_builds + "}",
    `"publish": {"needs": ["test"], "run": "pass"}`,
    `"alert": {"needs": ["test"], "when": "failure", "run": "pass"}`,
  ]

  with_pipeline(templates.join(", "), () => {
    plays("build", [(1, 0), (1, 0), (1, 1)])
    plays("test", [])
    result = run_command("--jobs 4 p.json")
    expect result.exit_code == 1
    expect result.stdout == """
      build
        os=linux  passed
        os=mac    passed
        os=win    FAILED

      test        py=1     py=2
        os=linux  passed   passed
        os=mac    passed   passed
        os=win    skipped  skipped

      publish  skipped
      alert    passed

      FAILED build (os=win): exit code 1
      Verdict: failed (7 passed, 1 failed, 3 skipped)

      """
  })
}

fn starts_in(log: Str) -> List<Text> {
  log.lines().filter_map(line => line.strip_suffix("] started").map(label => copy label[1..]))
}

test "a platform goes on to its end while another is building, once what it needs whole has settled" {
  reads = `, "needs": ["version"], "needs_matching": ["build"], "if": "build.outputs.file != ''", `
    + `"inputs": {"FILE": "build.outputs.file"}`
  templates = [
    `"version": {"run": "version"}`,
    per_platform("build", ["mac", "linux"]),
    per_platform("test", ["mac", "linux"], reads),
    per_platform("tidy", ["mac", "linux"], `, "needs_matching": ["test"], "cleanup": true`),
  ]

  with_pipeline(templates.join(", "), () => {
    for (os, time) in [("mac", 1m), ("linux", 1s)] {
      builds = Script { steps: [:stdout("::output file=app-{os}\n"), :sleep(time)] }
      Exec.register_once("sh", builds, ["build"])
    }

    plays("version", [(10, 0)])
    plays("test", [])
    plays("tidy", [])
    process = start_command("--jobs 4 p.json")
    wait(5s)
    expect Exec.calls.size == 3
    wait(25s)
    expect variables()[3..] == ["FILE=app-linux MATRIX_OS=linux", "MATRIX_OS=linux"]
    expect process.wait_for_exit(1m) == 0
    expect variables()[5..] == ["FILE=app-mac MATRIX_OS=mac", "MATRIX_OS=mac"]
    expect process.stdout().ends_with("Verdict: passed (7 passed)\n")
  })
}

test "among the jobs that can start, the order is that of the file" {
  templates = [
    per_platform("test", ["mac", "linux"], `, "needs_matching": ["build"]`),
    per_platform("build", ["linux", "mac"]),
  ]

  with_pipeline(templates.join(", "), () => {
    plays("build", [])
    plays("test", [])
    expect starts_in(run_command("--jobs 1 p.json").stderr)
      == ["build (os=linux)", "test (os=linux)", "build (os=mac)", "test (os=mac)"]
  })
}

test "a tolerated match counts as skipped" {
  templates = [
    per_platform("build", ["linux", "mac", "win"], `, "tolerate": [{"os": "win"}]`),
    tests_of_builds + `, "tolerate": [{"py": 2}]}`,
    per_platform("pack", ["linux", "mac", "win"], `, "needs_matching": ["test"]`),
    `"publish": {"needs": ["pack"], "run": "pass"}`,
  ]

  with_pipeline(templates.join(", "), () => {
    plays("build", [(1, 0), (1, 0), (1, 1)])
    plays("test", [(1, 0), (1, 0), (1, 0), (1, 1)])
    plays("pack", [])
    result = run_command("--jobs 1 p.json")
    expect result.exit_code == 0
    expect states_in(result.stdout)
      == "passed passed tolerated "
        + "passed passed passed tolerated skipped skipped passed passed skipped passed"
  })
}

test "a broken build sets off only its own alert, and is passed on by a template with no jobs" {
  templates = [
    per_platform("build", ["linux", "win"], `, "fail_fast": false`),
    per_platform("test", ["linux", "win"], `, "needs_matching": ["build"]`),
    per_platform("alert", ["linux", "win"], `, "needs_matching": ["test"], "when": "failure"`),
    `"extra": {"include": [], "needs_matching": ["build"], "run": "fail"}`,
    `"page": {"needs": ["extra"], "when": "failure", "run": "pass"}`,
  ]

  with_pipeline(templates.join(", "), () => {
    plays("build", [(1, 0), (1, 1)])
    plays("test", [])
    plays("alert", [])
    result = run_command("--jobs 4 p.json")
    expect result.exit_code == 1
    expect states_in(result.stdout) == "passed FAILED passed skipped skipped passed passed"
  })
}

test "a sibling that's waiting when a job fails never starts, and nothing after it starts early" {
  fields = `, "needs_matching": ["build"], "if": "matrix.os != 'win'"`
  templates = [
    per_platform("build", ["linux", "mac", "win"]),
    per_platform("test", ["linux", "mac", "win"], fields),
    `"tidy": {"needs": ["test"], "cleanup": true, "run": "pass"}`,
  ]

  with_pipeline(templates.join(", "), () => {
    plays("build", [(1, 0), (20, 0), (30, 0)])
    plays("test", [(1, 1)])
    result = run_command("--jobs 4 p.json")
    expect result.exit_code == 1
    expect states_in(result.stdout) == "passed passed passed FAILED canceled skipped passed"
    expect result.stderr.ends_with("[build (os=win)] passed\n[tidy] started\n[tidy] passed\n")
  })
}

test "a job reads the result of its matches" {
  platforms = ["linux", "bsd", "mac", "win"]
  fields = `, "needs_matching": ["build"], "when": "always", "inputs": {"GOT": "build.result"}`
  templates = [
    per_platform("build", platforms, `, "tolerate": [{"os": "bsd"}]`),
    per_platform("note", platforms, fields),
  ]

  with_pipeline(templates.join(", "), () => {
    plays("build", [(1, 0), (1, 1), (1, 1)])
    plays("note", [])
    expect run_command("--jobs 1 p.json").exit_code == 1
    expect variables()[3..] == [
      "GOT=passed MATRIX_OS=linux",
      "GOT=skipped MATRIX_OS=bsd",
      "GOT=failed MATRIX_OS=mac",
      "GOT=canceled MATRIX_OS=win",
    ]
  })
}

test "after a signal, each platform is cleaned up as soon as its own build has stopped" {
  templates = [
    per_platform("build", ["mac", "linux"]),
    per_platform("test", ["mac", "linux"], `, "needs_matching": ["build"]`),
    per_platform("tidy", ["mac", "linux"], `, "needs_matching": ["test"], "cleanup": true`),
  ]

  with_pipeline(templates.join(", "), () => {
    Exec.register_once("sh", Script { steps: [:sleep(1h)], ignores_signals: true })
    plays("build", [(60, 0)])
    plays("tidy", [])
    process = start_command("--jobs 4 p.json")
    wait(1s)
    process.signal(:int)
    wait(4s)
    expect starts_in(process.stderr())[2..] == ["tidy (os=linux)"]
    expect process.wait_for_exit(5s) == 130
    expect states_in(process.stdout()) == "canceled canceled canceled canceled passed passed"
  })
}

test "the newest Python may fail on a nightly build, but no other may, and none on a stable one" {
  (channel, broken, exit_code, states, counts) = each(
    (
      "nightly",
      "3.14",
      0,
      "passed tolerated passed passed skipped",
      "3 passed, 1 tolerated, 1 skipped",
    ),
    (
      "stable",
      "3.14",
      1,
      "passed FAILED canceled skipped passed",
      "2 passed, 1 failed, 1 skipped, 1 canceled",
    ),
    ("nightly", "3.13", 1, "passed passed FAILED skipped passed", "3 passed, 1 failed, 1 skipped"),
  )
  templates = [
    `"version": {"run": "version"}`,
    `"test": {"matrix": {"py": ["3.14", "3.13"]}, "needs": ["version"], "run": "test", `
      + `"tolerate": "matrix.py == '3.14' and version.outputs.channel != 'stable'"}`,
    `"publish": {"needs": ["test"], "run": "pass"}`,
    `"alert": {"needs": ["test"], "when": "failure", "run": "pass"}`,
  ]

  with_pipeline(templates.join(", "), () => {
    script("version", Script { steps: [:stdout("::output channel={channel}\n")] })
    plays("test", [(1, u8(broken == "3.14")), (2, u8(broken == "3.13"))])
    result = run_command("--jobs {each(1, 2)} p.json")
    expect result.exit_code == exit_code and states_in(result.stdout) == states
    (word, verdict) = if exit_code == 0 { ("tolerated", "passed") } else { ("FAILED", "failed") }
    expect result.stdout.ends_with(
      "\n\n{word} test (py={broken}): exit code 1\nVerdict: {verdict} ({counts})\n"
    )
  })
}

test "a condition in tolerate reads the job's matches, and a job that it excuses counts as skipped" {
  platforms = ["linux", "bsd", "win"]
  fields =
    `, "needs_matching": ["probe"], "fail_fast": false, "tolerate": "probe.outputs.tier != '1'"`
  templates = [
    per_platform("probe", platforms),
    per_platform("build", platforms, fields),
    per_platform("alert", platforms, `, "needs_matching": ["build"], "when": "failure"`),
    per_platform("package", platforms, `, "needs_matching": ["build"]`),
  ]

  with_pipeline(templates.join(", "), () => {
    // With enough slots, bsd's build fails while the probe of win is still running.
    for (tier, time) in [(1, 1s), (2, 2s), (1, 1m)] {
      probes = Script { steps: [:stdout("::output tier={tier}\n"), :sleep(time)] }
      Exec.register_once("sh", probes, ["probe"])
    }

    plays("build", [(1, 0), (1, 1), (1, 1)])
    plays("alert", [])
    plays("package", [])
    result = run_command("--jobs {each(1, 4)} p.json")
    expect result.exit_code == 1
    expect states_in(result.stdout)
      == "passed passed passed passed tolerated FAILED skipped skipped passed passed skipped skipped"
  })
}

test "a condition excuses a job however it fails, and then only a cleanup job gets its output" {
  sets_file = "::output file=docs.zip\n"
  (failure, problem, file) = each(
    (Script { steps: [:stdout(sets_file), :sleep(8s)] }, "took too long", "docs.zip"),
    (
      Script { steps: [:stdout(sets_file), :stdout("::output typo\n")] },
      "expected ::output NAME=VALUE",
      "docs.zip",
    ),
    (Script { runnable: false }, "sh can't be run", ""),
  )
  reads = `"needs": ["docs"], "inputs": {"FILE": "docs.outputs.file"}, "run": "pass"}`
  templates = [
    `"version": {"run": "pass"}`,
    `"docs": {"needs": ["version"], "tolerate": "version.outputs.strict == ''", `
      + `"timeout_seconds": 1, "run": "docs"}`,
    `"publish": {` + reads,
    `"tidy": {"cleanup": true, ` + reads,
  ]

  with_pipeline(templates.join(", "), () => {
    script("docs", failure)
    result = run_command("--jobs 1 p.json")
    expect result.exit_code == 0 and states_in(result.stdout) == "passed tolerated passed passed"
    expect result.stdout.contains("tolerated docs: {problem}\n")
    expect variables().last_items(2) == ["FILE=", "FILE={file}"]
  })
}

test "a cleanup job may fail where there was nothing to undo" {
  fields =
    `, "needs_matching": ["deploy"], "cleanup": true, "tolerate": "deploy.result == 'skipped'"`
  templates = [
    per_platform("deploy", ["linux", "win"], `, "if": "matrix.os == 'win'"`),
    per_platform("undo", ["linux", "win"], fields),
  ]

  with_pipeline(templates.join(", "), () => {
    plays("deploy", [])
    plays("undo", [(1, 4), (1, 4)])
    result = run_command("--jobs 1 p.json")
    expect result.exit_code == 1 and states_in(result.stdout) == "skipped passed tolerated FAILED"
  })
}

test "after a signal, a cleanup job's condition is still asked, and a stopped job isn't excused" {
  templates = [
    `"deploy": {"run": "slow", "tolerate": "'a' == 'a'"}`,
    `"undo": {"run": "fail", "cleanup": true, "tolerate": "deploy.result == 'canceled'"}`,
  ]

  with_pipeline(templates.join(", "), () => {
    process = start_command("p.json")
    wait(1s)
    process.signal(:int)
    expect process.wait_for_exit(1m) == 130
    expect process.stdout().ends_with("Verdict: canceled (1 tolerated, 1 canceled)\n")
  })
}

test "a template that only tolerate mentions is a prerequisite, whatever the answer" {
  (code, states) = each((u8(0), "passed passed"), (1, "skipped FAILED"))
  tolerate = "version.outputs.channel {each("==", "!=")} 'stable'"
  templates = [
    `"test": {"run": "pass", "tolerate": "` + tolerate + `"}`,
    `"version": {"run": "version"}`,
  ]

  with_pipeline(templates.join(", "), () => {
    plays("version", [(10, code)])
    result = run_command("--jobs 4 p.json")
    expect states_in(result.stdout) == states and starts_in(result.stderr)[0] == "version"
  })
}

test "a mistake in tolerate's condition is refused before anything runs" {
  (condition, message) = each(
    ("matrix.py == '3.15'", "at column 1: matrix.py is never '3.15'"),
    (
      "version.result == 'passed'",
      `a result here could only be 'passed', so set "when" to failure or always`,
    ),
  )
  templates = [
    `"version": {"run": "pass"}`,
    `"test": {"matrix": {"py": ["3.13", "3.14"]}, "needs": ["version"], "run": "pass", `
      + `"tolerate": "`
      + condition
      + `"}`,
  ]

  with_pipeline(templates.join(", "), () => {
    expect run_command("{each("--jobs 1", "--list")} p.json")
      == CommandResult { exit_code: 2, stderr: "matrix: templates.test.tolerate: {message}\n" }
    expect Exec.calls.is_empty()
  })
}
