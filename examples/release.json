{
  "templates": {
    "version": {
      "run": "echo '::output number=1.4.0'; echo '::output channel=stable'"
    },
    "build": {
      "matrix": { "os": ["linux", "mac", "windows"] },
      "run": "echo \"::output file=app-$MATRIX_OS.zip\""
    },
    "test": {
      "matrix": { "os": ["linux", "mac"], "python": ["3.12", "3.13", "3.14"] },
      "include": [{ "os": "windows", "python": "3.13" }],
      "exclude": [{ "os": "mac", "python": "3.12" }],
      "needs_matching": ["build"],
      "inputs": { "FILE": "build.outputs.file" },
      "tolerate": [{ "python": "3.14" }],
      "run": "echo testing $FILE; sleep 1; test $MATRIX_OS-$MATRIX_PYTHON != mac-3.14"
    },
    "publish": {
      "needs": ["test"],
      "if": "version.outputs.channel == 'stable'",
      "inputs": { "VERSION": "version.outputs.number" },
      "run": "echo publishing $VERSION"
    },
    "alert": { "needs": ["publish"], "when": "failure", "run": "echo something broke" },
    "tidy": { "needs": ["publish"], "cleanup": true, "run": "echo tidying up" }
  }
}
