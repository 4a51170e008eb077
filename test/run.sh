#!/bin/sh
# Tests the output and exit codes of the built program, $PROGRAM. It runs in an empty folder.
set -eu

# Runs a command, saves what it prints in the files out and err, and checks its exit code.
expect_exit() {
  expected_code=$1
  shift
  code=0
  "$@" > out 2> err || code=$?
  if [ "$code" != "$expected_code" ]; then
    echo "$*: expected exit code $expected_code, but got $code: $(cat err)"
    exit 1
  fi
}

expect_text() {
  grep -qF -- "$2" "$1" || { echo "expected '$2' in $1, but got: $(cat "$1")"; exit 1; }
}

echo '{"templates": {"test": {"run": "true", "matrix": {"os": ["a", "b"]}}}}' > list.json
expect_exit 0 "$PROGRAM" --list list.json
expect_text out 'test (os=b)'

# Each job waits for the other's file, so they only pass if they really run together.
cat > together.json <<'END'
{"templates": {"meet": {
  "matrix": {"side": ["left", "right"]},
  "timeout_seconds": 30,
  "run": "touch $MATRIX_SIDE; until [ -e left ] && [ -e right ]; do sleep 0.05; done; echo met"
}}}
END
expect_exit 0 "$PROGRAM" --jobs 2 together.json
expect_text err '[meet (side=right)] | met'

# An output arrives as it was printed, and is never run as code.
cat > outputs.json <<'END'
{"templates": {
  "make": {"run": "echo '::output text=$(touch injected); \"é\"'"},
  "use": {"inputs": {"TEXT": "make.outputs.text"}, "run": "echo \"got $TEXT\""}
}}
END
expect_exit 0 "$PROGRAM" outputs.json
expect_text err '[use] | got $(touch injected); "é"'
[ ! -e injected ]

# A script that copies what it prints to a log ends before its tee has passed that on.
cat > logged.sh <<'END'
exec > >(sleep 0.1; tee build.log)
echo '::output version=2'
END
cat > logged.json <<'END'
{"templates": {
  "make": {"run": "bash logged.sh"},
  "use": {"inputs": {"VERSION": "make.outputs.version"}, "run": "echo \"got $VERSION\""}
}}
END
expect_exit 0 "$PROGRAM" logged.json
expect_text err '[use] | got 2'

# The first line that fails ends the job.
echo '{"templates": {"stop": {"run": "false; touch reached"}}}' > stop.json
expect_exit 1 "$PROGRAM" stop.json
[ ! -e reached ]

# A job gets no standard input, and what it leaves running is gone before the next job starts.
cat > alone.json <<'END'
{"templates": {
  "first": {"run": "test -z \"$(cat)\"; sleep 30 & echo $! > pid"},
  "next": {"needs": ["first"], "run": "if kill -0 $(cat pid); then exit 1; fi"}
}}
END
expect_exit 0 "$PROGRAM" alone.json < alone.json

# A tolerated job that kills its whole process group doesn't take its sibling with it.
cat > group.json <<'END'
{"templates": {"t": {
  "matrix": {"n": [1, 2]},
  "tolerate": [{"n": 2}],
  "run": "if [ $MATRIX_N = 2 ]; then kill -9 0; fi; sleep 1"
}}}
END
expect_exit 0 "$PROGRAM" --jobs 2 group.json
expect_text out 'Verdict: passed (1 passed, 1 tolerated)'

# An input that's too long for a variable fails the job that was to get it.
cat > long.json <<'END'
{"templates": {
  "make": {"run": "printf '::output text=%03000000d' 0"},
  "use": {"inputs": {"TEXT": "make.outputs.text"}, "run": "true"}
}}
END
expect_exit 1 "$PROGRAM" long.json
expect_text out "FAILED use: couldn't run sh"

# Tolerated jobs that use up the runner's open files don't keep a cleanup job from running.
cat > crowded.json <<'END'
{"templates": {
  "try": {"matrix": {"a": [1, 2, 3, 4, 5], "b": [1, 2, 3, 4, 5]}, "tolerate": true, "run": "sleep 0.1"},
  "nothing": {"include": [], "run": "true"},
  "tidy": {"cleanup": true, "needs": ["nothing"], "run": "true"}
}}
END
(ulimit -n 64; expect_exit 0 "$PROGRAM" --jobs 30 crowded.json)
expect_text out 'Verdict: passed (26 passed)'

expect_exit 0 "$PROGRAM" --jobs 8 "$(dirname "$0")/../examples/release.json"
expect_text err '[publish] | publishing 1.4.0'
expect_text err '[test (os=windows, python=3.13)] | testing app-windows.zip'
expect_text out 'Verdict: passed (11 passed, 1 tolerated, 1 skipped)'

expect_exit 2 "$PROGRAM" missing
expect_text err 'no such file or folder'

expect_exit 0 "$PROGRAM" --help
expect_text out usage
