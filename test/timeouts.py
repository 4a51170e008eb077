#!/usr/bin/env python3
"""Tests that $PROGRAM judges timeouts rightly while it's busy or suspended."""
from watched_runs import Run, check_all, quick_jobs


def beside_many_starts():
    run = Run({
        "slow": {"run": "sleep 1.5", "timeout_seconds": 1},
        "loud": {"run": "seq 100000", "timeout_seconds": 1},
        "many": quick_jobs(1000),
    }, jobs=1002)
    report = run.end()
    assert report.startswith("slow  FAILED\nloud  passed\n"), report[:30]


def across_a_suspension():
    run = Run({"a": {"run": "touch began; sleep 0.5; seq 100000", "timeout_seconds": 2}})
    run.wait_for("began")
    run.suspend(4)
    report = run.end()
    assert report.startswith("a  passed\n"), report


check_all(lambda check: check(), [(beside_many_starts,), (across_a_suspension,)])
