#!/usr/bin/env python3
"""Tests that $PROGRAM judges timeouts rightly while it's busy or suspended."""
from watched_runs import DISTRACTIONS, Run, check_all, distracted_run, quick_jobs


def beside_many_starts():
    run = Run({
        "slow": {"run": "sleep 1.5", "timeout_seconds": 1},
        "loud": {"run": "seq 100000", "timeout_seconds": 1},
        "many": quick_jobs(1000),
    }, jobs=1002)
    report = run.end()
    assert report.startswith("slow  FAILED\nloud  passed\n"), report[:30]


def across_a_suspension():
    run = Run({"a": {"run": "touch began; sleep 0.5; seq 100000", "timeout_seconds": 2}})
    run.wait_for("began")
    run.suspend(4)
    report = run.end()
    assert report.startswith("a  passed\n"), report


def behind_a_flood_of_short_lines():
    run = Run({
        "long": {"run": f"yes {'x' * 999} | head -c 100000000", "timeout_seconds": 2},
        "flood": {"run": "yes", "timeout_seconds": 4},
    }, keeps_log=False)
    report = run.end()
    assert report.startswith("long   passed\nflood  FAILED\n"), report


# With the runner to itself, each of these takes a fraction of its time.
QUICK = {
    "quiet": "sleep 0.2",
    "loud": "sleep 0.2; seq 100000",
    "errors": "sleep 0.2; seq 100000 >&2",
    "relayed": "sleep 0.2; seq 100000 | cat",
    "long": f"sleep 0.2; yes {'x' * 999} | head -c 30000000",
}
ENDLESS = {"idle": "sleep 600", "chatty": "while :; do echo tick; sleep 0.01; done", "flood": "yes"}


def only_a_jobs_own_time_counts(distraction):
    templates = {name: {"run": command, "timeout_seconds": 2} for name, command in {**QUICK, **ENDLESS}.items()}
    templates["over"] = {"run": "touch began; sleep 2", "timeout_seconds": 1}
    report = distracted_run(templates, distraction, keeps_log=False).end()
    late = {line.split()[1][:-1] for line in report.splitlines() if line.endswith(": took too long")}

    # How long the conditions take depends on the machine.
    if distraction == "conditions":
        late.discard("over")
    can_watch = distraction in ["nothing", "starts", "floods"]
    assert late == {*ENDLESS, *["over"] * can_watch}, late


check_all(lambda check: check(), [(beside_many_starts,), (across_a_suspension,), (behind_a_flood_of_short_lines,)])
check_all(only_a_jobs_own_time_counts, [(each,) for each in DISTRACTIONS], at_once=2)
