#!/usr/bin/env python3
"""Tests that in $PROGRAM, what a job leaves running doesn't change the job's outcome."""
import json
import os
import signal
import subprocess
import time
from concurrent.futures import ThreadPoolExecutor
from pathlib import Path

COMMAND = [os.environ["PROGRAM"], "--jobs", "4", "p.json"]


def expect_failed_run(templates, report):
    Path("p.json").write_text(json.dumps({"templates": templates}))
    run = subprocess.run(COMMAND, capture_output=True, text=True, timeout=30)
    assert (run.returncode, run.stdout) == (1, report), run


expect_failed_run({
    "good": {"run": "sleep 30 & sleep 0.4", "timeout_seconds": 1},
    "late": {"run": "trap 'exit 0' TERM; sleep 30 & wait", "timeout_seconds": 1},
}, "good  passed\nlate  FAILED\n\nFAILED late: took too long\nVerdict: failed (1 passed, 1 failed)\n")

expect_failed_run({
    "t": {"matrix": {"n": ["a", "b"]}, "run": "if [ $MATRIX_N = a ]; then sleep 30 & exit 0; fi; sleep 0.6; exit 1"},
}, "t\n  n=a  passed\n  n=b  FAILED\n\nFAILED t (n=b): exit code 1\nVerdict: failed (1 passed, 1 failed)\n")

expect_failed_run({
    "bad": {"run": "sleep 30 & sleep 0.4; exit 3", "timeout_seconds": 1},
}, "bad  FAILED\n\nFAILED bad: exit code 3\nVerdict: failed (1 failed)\n")


# The helper waits until the command has ended, passes on an output and a line, and then stays.
Path("helper").write_text("""
trap 'touch signaled; exit' TERM
echo $$ > new; mv new pid
cat ended
touch interrupt
sleep 0.3
echo ::output last=word
echo goodbye
sleep 30 & wait
""")

# Each command ends by itself with this outcome, or else is still running when it's interrupted.
ENDINGS = {
    "exit 0": "passed",
    "exit 3": "failed: exit code 3",
    "kill -9 $$": "failed: killed by signal 9",
    "touch interrupt; sleep 30": None,
    "trap 'exit 0' TERM; touch interrupt; sleep 30 & wait": None,
}
INTERRUPTIONS = {"timeout": "failed: took too long", "sibling": "canceled", "signal": "canceled"}


def check(ending, interruption):
    folder = Path(f"{interruption}{list(ENDINGS).index(ending)}")
    folder.mkdir()
    os.mkfifo(folder / "ended")
    sibling = "until [ -e interrupt ]; do sleep 0.02; done; exit 1" if interruption == "sibling" else "exit 0"
    (folder / "p.json").write_text(json.dumps({"templates": {
        "t": {
            "matrix": {"n": [1, 2]},
            "timeout_seconds": 1 if interruption == "timeout" else 30,
            "run": f"if [ $MATRIX_N = 2 ]; then {sibling}; fi; sh ../helper & exec 3> ended; sleep 0.2; {ending}",
        },
        "tidy": {
            "cleanup": True,
            "inputs": {"LAST": "t.outputs.last"},
            "run": 'if kill -0 $(cat pid); then exit 1; fi; echo "got $LAST"',
        },
    }}))

    runner = subprocess.Popen(COMMAND, cwd=folder, stdout=subprocess.DEVNULL, stderr=subprocess.PIPE, text=True)
    if interruption == "signal":
        while not (folder / "interrupt").exists() and runner.poll() is None:
            time.sleep(0.02)
        runner.send_signal(signal.SIGTERM)
    log = runner.communicate(timeout=30)[1].splitlines()

    case = (ending, interruption, log)
    assert f"[t (n=1)] {ENDINGS[ending] or INTERRUPTIONS[interruption]}" in log, case
    assert "[tidy] passed" in log, case
    assert (folder / "signaled").exists() == (ENDINGS[ending] is None), case
    if ENDINGS[ending]:
        assert "[t (n=1)] | goodbye" in log and "[tidy] | got word" in log, case


with ThreadPoolExecutor(5) as pool:
    checks = [pool.submit(check, ending, interruption) for ending in ENDINGS for interruption in INTERRUPTIONS]
failures = [each.exception() for each in checks if each.exception()]
assert not failures, f"{len(failures)} of {len(checks)} cases failed: {failures}"
