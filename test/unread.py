#!/usr/bin/env python3
"""Runs the built program, $PROGRAM, while nobody reads its standard error."""
import json
import os
import signal
import subprocess
import time
from pathlib import Path


def start(templates, stdout=subprocess.PIPE, stderr=subprocess.PIPE):
    for name in ["printed", "cleaned"]:
        Path(name).unlink(missing_ok=True)
    tidy = {"cleanup": True, "needs": list(templates), "run": "echo tidying; touch cleaned"}
    Path("p.json").write_text(json.dumps({"templates": {**templates, "tidy": tidy}}))
    return subprocess.Popen([os.environ["PROGRAM"], "--jobs", "4", "p.json"], stdout=stdout, stderr=stderr)


def wait_for_file(name):
    deadline = time.monotonic() + 15
    while not Path(name).exists():
        assert time.monotonic() < deadline, f"{name} never appeared"
        time.sleep(0.02)


def a_signal_starts_the_cleanup():
    runner = start({"work": {"run": "seq 200000; touch printed; sleep 20"}})
    wait_for_file("printed")
    runner.send_signal(signal.SIGTERM)
    wait_for_file("cleaned")
    report, _ = runner.communicate(timeout=30)
    assert report.endswith(b"Verdict: canceled (1 passed, 1 canceled)\n"), report


def timeouts_are_kept():
    runner = start({
        "loud": {"run": "seq 200000", "timeout_seconds": 2},
        "slow": {"run": "sleep 3", "timeout_seconds": 1},
    })
    wait_for_file("cleaned")
    report, _ = runner.communicate(timeout=30)
    assert report.startswith(b"loud  passed\nslow  FAILED\n"), report


a_signal_starts_the_cleanup()
timeouts_are_kept()
