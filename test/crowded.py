#!/usr/bin/env python3
"""Runs the built program, $PROGRAM, with more slots than its limit on open files has room for."""
import json
import os
import resource
import subprocess
from pathlib import Path

Path("p.json").write_text(json.dumps({"templates": {
    "work": {"matrix": {"n": list(range(30))}, "run": "echo work $MATRIX_N >> ran; echo ::output n=$MATRIX_N"},
    "tidy": {
        "matrix": {"n": list(range(30))},
        "cleanup": True,
        "inputs": {"N": "work.outputs.n"},
        "run": "echo tidy $N >> ran",
    },
}}))

# Whichever file is the one too many, each job runs once, and the run goes as if there were room.
for limit in range(32, 64):
    Path("ran").write_text("")
    run = subprocess.run(
        [os.environ["PROGRAM"], "--jobs", "30", "p.json"],
        preexec_fn=lambda: resource.setrlimit(resource.RLIMIT_NOFILE, (limit, limit)),
        capture_output=True, text=True, timeout=30,
    )
    verdict = run.stdout.splitlines()[-1]
    assert verdict == "Verdict: passed (60 passed)", (limit, verdict)
    assert run.stderr.count("] started") == 60, (limit, run.stderr)
    expected = [f"{name} {n}" for name in ["work", "tidy"] for n in range(30)]
    assert sorted(Path("ran").read_text().splitlines()) == sorted(expected), limit

# Even with no file to spare, a job that only leaves a helper running doesn't time out.
Path("p.json").write_text(json.dumps({"templates": {
    "build": {"matrix": {"n": list(range(10))}, "run": "sleep 30 & sleep 0.1", "timeout_seconds": 1},
}}))
runs = [
    subprocess.Popen(
        [os.environ["PROGRAM"], "--jobs", "10", "p.json"],
        preexec_fn=lambda: resource.setrlimit(resource.RLIMIT_NOFILE, (limit, limit)),
        stdout=subprocess.PIPE, stderr=subprocess.DEVNULL, text=True,
    )
    for limit in range(32, 38)
]
for report in [run.communicate(timeout=30)[0] for run in runs]:
    assert report.endswith("Verdict: passed (10 passed)\n"), report
