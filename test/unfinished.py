#!/usr/bin/env python3
"""Tests when $PROGRAM lets a last line with no line ending set an output."""
from watched_runs import Run, check_all


def tidy_gets(command, value, outcome):
    run = Run({
        "a": {"run": command},
        "tidy": {"cleanup": True, "inputs": {"V": "a.outputs.v"}, "run": 'printf %s "$V" > got'},
    })
    run.end()
    assert run.read("got") == value, run.read("got")
    assert f"[a] {outcome}" in run.log(), run.log()
    return run


check_all(tidy_gets, [
    ("(printf '::output v=/srv/app'; sleep 30; echo /tmp-42) &", "", "passed"),
    ("echo ::output v=/srv/old; (printf '::output v'; sleep 30; echo =/srv/new) &", "/srv/old", "passed"),
    (
        """echo ::output v=/srv/old; timeout 0.5 sh -c "printf '::output v=/srv/app'; sleep 30; echo /tmp-42" """,
        "/srv/old",
        "failed: exit code 124",
    ),
    ("printf '::output v=1'", "1", "passed"),
    ("""bash -c "exec > >(tee copy); printf '::output v=2'" """, "2", "passed"),
    ("sleep 30 & printf '::output v=3'", "", "passed"),
    ("sleep 30 & echo ::output v=4", "4", "passed"),
    ("printf '::output v=5'; exit 1", "", "failed: exit code 1"),
])

# Each of these prints a last line, and then ends by itself or doesn't.
PRINTERS = {
    "{}": True,
    "(sleep 0.1; {}) &": True,
    "{} | cat &": True,
    "({}; sleep 30) &": False,
    "({}; sleep 30) | setsid cat &": False,
    "{}; sleep 30 &": False,
    "{}; sleep 30 > /dev/null &": False,
    "{}; sleep 30 > /dev/null 2>&1 &": True,
}


def only_a_job_that_runs_its_course_sets_it(printer, last_line, code):
    command = f"""echo ::output v=old; {printer.format(f"printf '{last_line}'")}\nexit {code}"""
    counts = PRINTERS[printer] and code == 0
    is_malformed = "=" not in last_line
    outcome = f"failed: exit code {code}" if code else "passed"
    if counts and is_malformed:
        outcome = "failed: expected ::output NAME=VALUE"
    sets = counts and not is_malformed
    run = tidy_gets(command, "new" if sets else "old", outcome)
    assert (f"[a] | {last_line}" in run.log()) != sets, run.log()


check_all(only_a_job_that_runs_its_course_sets_it, [
    (printer, last_line, code)
    for printer in PRINTERS for last_line in ["::output v=new", "::output v"] for code in [0, 1, 124, 137]
])
