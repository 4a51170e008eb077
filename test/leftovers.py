#!/usr/bin/env python3
"""Tests that $PROGRAM gets a job's last lines while it's busy or suspended, and kills what never ends."""
from watched_runs import Run, check_all, quick_jobs

KILLED = "killed the leftover processes that were still running"


def a_release_gets_its_version(is_suspended):
    pause = "touch began; sleep 1;" if is_suspended else ""
    run = Run({
        "build": {"run": f"bash -c 'exec > >(tee build.log); {pause} seq 20000; echo ::output version=2'"},
        "publish": {"inputs": {"V": "build.outputs.version"}, "run": "echo publishing v$V"},
        "many": quick_jobs(0 if is_suspended else 2000),
    }, jobs=2001)
    if is_suspended:
        run.wait_for("began")
        run.suspend(3)
    run.end()
    assert "[publish] | publishing v2" in run.log()
    assert [line for line in run.log() if line.startswith("[build] ")] == [
        "[build] started", *(f"[build] | {n}" for n in range(1, 20_001)), "[build] passed"
    ]
    assert len(run.read("build.log").splitlines()) == 20_001


def what_prints_forever_is_killed():
    run = Run({
        "a": {"run": "(sleep 0.2; echo ::output v=1; while :; do echo tick; echo x >> ticks; sleep 0.05; done) &"},
        "next": {"inputs": {"V": "a.outputs.v"}, "run": 'test "$V" = 1; cp ticks before; sleep 0.5; cmp ticks before'},
    })
    assert run.end() == "a     passed\nnext  passed\n\nVerdict: passed (2 passed)\n"
    assert [line for line in run.log() if KILLED in line] == [f"[a] {KILLED}"], run.log()
    assert len(run.read("ticks").splitlines()) < 30


check_all(a_release_gets_its_version, [(True,), (False,)])
what_prints_forever_is_killed()
