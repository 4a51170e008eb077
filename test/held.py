#!/usr/bin/env python3
"""Tests that no process outside a job can keep it from settling, by holding its output open."""
from watched_runs import Run, check_all


def another_job_holds_it(stream, rest, timeout, report):
    run = Run({
        "a": {"run": f"echo $$ > pid; until [ -f held ]; do sleep 0.1; done; echo ::output v=1; {rest}", "timeout_seconds": timeout},
        "hold": {
            "run": f"until [ -s pid ]; do sleep 0.1; done; exec 3> /proc/$(cat pid)/fd/{stream}; touch held; "
            "until [ -f tidied ]; do sleep 0.1; done",
            "timeout_seconds": timeout + 4,
        },
        "tidy": {"cleanup": True, "inputs": {"V": "a.outputs.v"}, "run": 'test "$V" = 1; touch tidied'},
    })
    assert (printed := run.end()).startswith(report), printed


check_all(another_job_holds_it, [
    (1, "true", 3, "a     passed\nhold  passed\ntidy  passed\n"),
    (2, "sleep 30", 2, "a     FAILED\nhold  passed\ntidy  passed\n\nFAILED a: took too long\n"),
])
