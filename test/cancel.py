#!/usr/bin/env python3
"""Interrupts the built program, $PROGRAM, while it has real children."""
import json
import os
import signal
import subprocess
import time
from pathlib import Path


def start(templates, *options, **streams):
    for name in ["pid", "cleaning", "cleaned"]:
        Path(name).unlink(missing_ok=True)
    Path("p.json").write_text(json.dumps({"templates": templates}))
    command = [os.environ["PROGRAM"], *options, "p.json"]
    return subprocess.Popen(command, start_new_session=True, **streams)


def wait_for_file(name):
    deadline = time.monotonic() + 30
    while not Path(name).exists():
        assert time.monotonic() < deadline, f"{name} never appeared"
        time.sleep(0.02)


def ctrl_c_stops_grandchildren_and_spares_cleanup():
    runner = start({
        "work": {"run": "sleep 60 & echo $! > new; mv new pid; wait"},
        "tidy": {
            "needs": ["work"],
            "cleanup": True,
            "run": "if kill -0 $(cat pid); then exit 1; fi; touch cleaning; sleep 1; touch cleaned",
        },
    }, stdout=subprocess.PIPE, stderr=subprocess.PIPE, text=True)

    # A terminal sends Ctrl-C to the whole process group.
    wait_for_file("pid")
    os.killpg(runner.pid, signal.SIGINT)
    wait_for_file("cleaning")
    os.killpg(runner.pid, signal.SIGINT)
    report, log = runner.communicate(timeout=30)
    assert runner.returncode == -signal.SIGINT, log
    assert report == "work  canceled\ntidy  passed\n\nVerdict: canceled (1 passed, 1 canceled)\n", report
    assert Path("cleaned").exists()


def cleanup_runs_after_the_reader_has_gone():
    runner = start({
        "work": {"run": "seq 100000"},
        "tidy": {"needs": ["work"], "cleanup": True, "run": "echo tidying; touch cleaned"},
    }, stdout=subprocess.PIPE, stderr=subprocess.STDOUT)
    runner.stdout.readline()
    runner.stdout.close()
    assert runner.wait(timeout=30) == 3, runner.returncode
    assert Path("cleaned").exists()


def ctrl_c_spares_cleanup_jobs_as_they_start():
    runner = start({
        "nothing": {"include": [], "run": "true"},
        "tidy": {
            "needs": ["nothing"],
            "matrix": {"n": list(range(200))},
            "cleanup": True,
            "run": "echo $MATRIX_N >> cleaned",
        },
    }, "--jobs", "8", stdout=subprocess.PIPE, stderr=subprocess.DEVNULL, text=True)
    wait_for_file("cleaned")
    deadline = time.monotonic() + 30
    while runner.poll() is None and time.monotonic() < deadline:
        os.killpg(runner.pid, signal.SIGINT)
        time.sleep(0.001)
    report, _ = runner.communicate(timeout=10)
    assert report.endswith("(200 passed)\n"), report
    assert sorted(map(int, Path("cleaned").read_text().split())) == list(range(200))


def a_signal_is_seen_while_free_slots_are_being_filled():
    # The first job sends the signal itself, long before 300 commands can have been started.
    runner = start({
        "ready": {"run": "until [ -s pid ]; do sleep 0.02; done", "timeout_seconds": 30},
        "work": {
            "needs": ["ready"],
            "matrix": {"n": list(range(300))},
            "run": "read runner < pid; kill $runner; sleep 30",
        },
    }, "--jobs", "300", stdout=subprocess.PIPE, stderr=subprocess.PIPE, text=True)
    Path("pid").write_text(f"{runner.pid}\n")
    report, log = runner.communicate(timeout=40)
    assert report.endswith("Verdict: canceled (1 passed, 300 canceled)\n"), report
    assert log.count("] started") < 300, log


ctrl_c_stops_grandchildren_and_spares_cleanup()
cleanup_runs_after_the_reader_has_gone()
ctrl_c_spares_cleanup_jobs_as_they_start()
a_signal_is_seen_while_free_slots_are_being_filled()
