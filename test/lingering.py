#!/usr/bin/env python3
"""Tests that in $PROGRAM, what a job leaves running doesn't change the job's outcome."""
import json
import os
import subprocess
from pathlib import Path

COMMAND = [os.environ["PROGRAM"], "--jobs", "4", "p.json"]


def expect_failed_run(templates, report):
    Path("p.json").write_text(json.dumps({"templates": templates}))
    run = subprocess.run(COMMAND, capture_output=True, text=True, timeout=30)
    assert (run.returncode, run.stdout) == (1, report), run


expect_failed_run({
    "good": {"run": "sleep 30 & sleep 0.4", "timeout_seconds": 1},
    "late": {"run": "trap 'exit 0' TERM; sleep 30 & wait", "timeout_seconds": 1},
}, "good  passed\nlate  FAILED\n\nFAILED late: took too long\nVerdict: failed (1 passed, 1 failed)\n")

expect_failed_run({
    "t": {"matrix": {"n": ["a", "b"]}, "run": "if [ $MATRIX_N = a ]; then sleep 30 & exit 0; fi; sleep 0.6; exit 1"},
}, "t\n  n=a  passed\n  n=b  FAILED\n\nFAILED t (n=b): exit code 1\nVerdict: failed (1 passed, 1 failed)\n")

expect_failed_run({
    "bad": {"run": "sleep 30 & sleep 0.4; exit 3", "timeout_seconds": 1},
}, "bad  FAILED\n\nFAILED bad: exit code 3\nVerdict: failed (1 failed)\n")
