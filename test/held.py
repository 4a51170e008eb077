#!/usr/bin/env python3
"""Tests that no process outside a job can keep it from settling, by holding its output open."""
import os
import signal
import subprocess
import time

from watched_runs import Run, check_all


def another_job_holds_it(stream, rest, timeout, report):
    run = Run({
        "a": {"run": f"echo $$ > pid; until [ -f held ]; do sleep 0.1; done; echo ::output v=1; {rest}", "timeout_seconds": timeout},
        "hold": {
            "run": f"until [ -s pid ]; do sleep 0.1; done; exec 3> /proc/$(cat pid)/fd/{stream}; touch held; "
            "until [ -f tidied ]; do sleep 0.1; done",
            "timeout_seconds": timeout + 4,
        },
        "tidy": {"cleanup": True, "inputs": {"V": "a.outputs.v"}, "run": 'test "$V" = 1; touch tidied'},
    })
    assert (printed := run.end()).startswith(report), printed


check_all(another_job_holds_it, [
    (1, "true", 3, "a     passed\nhold  passed\ntidy  passed\n"),
    (2, "sleep 30", 2, "a     FAILED\nhold  passed\ntidy  passed\n\nFAILED a: took too long\n"),
])

# Each way for a job to end, and its outcome. The command of the last is stopped as if it had read the terminal.
ENDINGS = {
    "success": ("exit 0", "passed"),
    "failure": ("exit 3", "failed: exit code 3"),
    "leftover": ("sleep 600 &", "passed"),
    "timeout": ("sleep 600", "failed: took too long"),
    "signal": ("sleep 600", "canceled"),
    "terminal": ("kill -TTIN $$", "failed: needed the terminal"),
}
OUTSIDERS = {"silent": "exec sleep 600", "loud": "trap '' PIPE; while :; do echo noise >&3 || sleep 0.1; done"}


def it_settles_with_all_that_it_printed(ending, stream, outsider):
    command, outcome = ENDINGS[ending]
    run = Run({
        "a": {
            "run": "echo $$ > new; mv new pid; until [ -e held ]; do sleep 0.02; done; "
            f"for n in $(seq 500); do echo $n; done; echo ::output v=1; touch printed; {command}",
            "timeout_seconds": 3 if ending == "timeout" else 60,
        },
        "tidy": {"cleanup": True, "inputs": {"V": "a.outputs.v"}, "run": 'echo "$V" > new; mv new got'},
    })
    run.wait_for("pid")
    process = f"/proc/{run.read('pid').strip()}"
    script = f"exec 3> {process}/fd/{stream}; touch held; {OUTSIDERS[outsider]}"
    holder = subprocess.Popen(["sh", "-c", script], cwd=run.folder, stderr=subprocess.DEVNULL)
    try:
        run.wait_for("printed")
        if ending == "signal":
            run.runner.send_signal(signal.SIGTERM)

        # The command's process is listed until all of the job's are gone.
        while os.path.exists(process):
            time.sleep(0.02)
        gone = time.monotonic()
        run.wait_for("got")
        assert time.monotonic() - gone < 3, "the cleanup was late"
        run.end()
        assert holder.poll() is None, "the outsider was ended"
    finally:
        holder.kill()
        run.runner.kill()

    assert run.read("got") == "1\n" and f"[a] {outcome}" in run.log()
    shown = [line for line in run.log() if line.startswith("[a] | ") and line != "[a] | noise"]
    assert shown == [f"[a] | {n}" for n in range(1, 501)]


def an_outsiders_half_line_sets_nothing():
    run = Run({
        "a": {"run": "echo $$ > new; mv new pid; until [ -e held ]; do sleep 0.02; done"},
        "tidy": {"cleanup": True, "inputs": {"V": "a.outputs.v"}, "run": 'test -z "$V"'},
    })
    run.wait_for("pid")
    with open(f"/proc/{run.read('pid').strip()}/fd/1", "wb", buffering=0) as output:
        output.write(b"::output v=/srv/app")
        (run.folder / "held").touch()
        run.runner.wait(timeout=20)
    assert run.end().startswith("a     passed\ntidy  passed\n") and "[a] | ::output v=/srv/app" in run.log()


check_all(it_settles_with_all_that_it_printed, [
    (ending, stream, outsider) for ending in ENDINGS for stream in [1, 2] for outsider in OUTSIDERS
], at_once=4)
an_outsiders_half_line_sets_nothing()
