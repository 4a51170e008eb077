// These tests run the real main on a simulated machine.
import server/scenarios { CommandResult, run_command }

// Runs a scene on a machine whose file p.json has these templates.
fn with_pipeline(templates: Str, scene: fn()) {
  source = `{"templates": {` + templates + "}}"
  scenarios.run(main, autostart: false, files: [("p.json", source.bytes)], scene)
}

test "the jobs are listed" with scenarios {
  with_pipeline(`"lint": {"run": "a"}, "test": {"run": "b", "matrix": {"os": ["x", "y"]}}`, () => {
    expect run_command("p.json") == CommandResult { stdout: "lint\ntest (os=x)\ntest (os=y)\n" }
  })
}

test "a missing or mistaken pipeline exits with 2" with scenarios {
  with_pipeline(`"lint": {}`, () => {
    expect run_command("x")
      == CommandResult { exit_code: 2, stderr: "matrix: \"x\": no such file or folder\n" }
    expect run_command("p.json")
      == CommandResult { exit_code: 2, stderr: "matrix: templates.lint.run: is needed\n" }
  })
}
