#!/usr/bin/env python3
"""Runs large pipelines through the built program, $PROGRAM."""
import json
import os
import subprocess
import time
from pathlib import Path


def report(templates):
    Path("p.json").write_text(json.dumps({"templates": templates}))
    command = [os.environ["PROGRAM"], "--jobs", "16", "p.json"]
    return subprocess.run(command, capture_output=True, text=True, timeout=50).stdout


def verdict(templates):
    return report(templates).splitlines()[-1]


def numbers(count):
    return list(range(count))


# Each of some 2,000 combinations runs once, and its output reaches the job with the same settings.
assert verdict({
    "make": {
        "matrix": {"a": numbers(40), "b": numbers(50)},
        "exclude": [{"a": 7}],
        "run": "echo $MATRIX_A-$MATRIX_B >> ran; echo ::output square=$((MATRIX_B * MATRIX_B))",
    },
    "check": {
        "matrix": {"b": numbers(50)},
        "inputs": {"SQUARE": "make.outputs.square"},
        "run": 'test "$SQUARE" = $((MATRIX_B * MATRIX_B))',
    },
}) == "Verdict: passed (2000 passed)"
expected = [f"{a}-{b}" for a in range(40) for b in range(50) if a != 7]
assert sorted(Path("ran").read_text().split()) == sorted(expected)

# A list of packages, each with a folder of its own, gets a report that grows only as the list does.
packages = [{"name": f"p{n}", "folder": f"packages/p{n}"} for n in range(3000)]
size = len(report({"test": {"include": packages, "if": "matrix.name == 'p7'", "run": "true"}}))
assert size < 100 * len(packages), f"the report has {size} bytes"

# A failure skips a long chain, which is listed from its end.
chain = {f"t{n}": {"run": "true", "needs": [f"t{n + 1}"]} for n in range(10_000)}
assert verdict({**chain, "t10000": {"run": "false"}}) == "Verdict: failed (1 failed, 10000 skipped)"

# 100,000 combinations are expanded, asked their condition and drawn.
assert verdict({
    "few": {
        "matrix": {axis: numbers(10) for axis in "abcde"},
        "if": " and ".join(f"matrix.a == matrix.{axis}" for axis in "bcde"),
        "run": "true",
    },
}) == "Verdict: passed (10 passed, 99990 skipped)"

# Two templates of 20,000 jobs are matched one to one, and then in two groups. Most of the jobs are
# skipped, so that the time goes to matching and not to starting commands.
began = time.monotonic()
settings = {"a": numbers(200), "b": numbers(100)}
assert verdict({
    "test": {"matrix": settings, "needs_matching": ["build"], "run": "rm $MATRIX_A-$MATRIX_B"},
    "build": {"matrix": settings, "if": "matrix.a == matrix.b", "run": "touch $MATRIX_A-$MATRIX_B"},
}) == "Verdict: passed (200 passed, 39800 skipped)"
assert verdict({
    "build": {
        "matrix": {"os": ["linux", "win"], "a": numbers(10_000)},
        "if": "matrix.a == '9999'",
        "fail_fast": False,
        "run": "test $MATRIX_OS = linux",
    },
    "test": {
        "matrix": {"b": numbers(10_000), "os": ["linux", "win"]},
        "needs_matching": ["build"],
        "when": "always",
        "if": "build.result == 'passed' and matrix.b == '7'",
        "run": "test $MATRIX_OS = linux",
    },
}) == "Verdict: failed (2 passed, 1 failed, 39997 skipped)"
seconds = time.monotonic() - began
assert seconds < 10, f"matching took {seconds} seconds"

# Each of 1,000 jobs fails, and is tolerated or not by what its own matches among 20,000 set.
assert verdict({
    "probe": {
        "matrix": {"a": numbers(1000), "b": numbers(20)},
        "if": "matrix.b == '0'",
        "run": "echo ::output tier=$((MATRIX_A % 4))",
    },
    "build": {
        "matrix": {"a": numbers(1000)},
        "needs_matching": ["probe"],
        "tolerate": "probe.outputs.tier != '0'",
        "fail_fast": False,
        "run": "false",
    },
}) == "Verdict: failed (1000 passed, 250 failed, 750 tolerated, 19000 skipped)"
