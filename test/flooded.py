#!/usr/bin/env python3
"""Runs the built program, $PROGRAM, with more unread lines than it keeps."""
import os
import signal
import time
from pathlib import Path

from unread_runs import MB, Unread, lines_of, wait_for_file

# Numbered lines of 100 bytes, without end.
FLOOD = "seq -f %099.0f 1 inf"


def wait_until_steady(measure):
    last = None
    while (now := measure()) != last:
        last = now
        time.sleep(1)


def a_flood_is_held_up_and_can_be_stopped(interruption):
    # Once the log is full, one job prints through a relay, and another leaves a flood behind it.
    Path("relayed").write_text("exec > >(cat); seq 20000; echo ::output last=word")
    when_full = "until [ -e printed ]; do sleep 0.05; done; sleep 0.5"
    run = Unread({
        "flood": {
            "run": f"{FLOOD} | head -n 671000; touch printed; {FLOOD}",
            "timeout_seconds": 8 if interruption == "timeout" else 60,
        },
        "relay": {"run": f"{when_full}; bash relayed"},
        "leak": {"run": f"{when_full}; yes &"},
        "next": {"needs": ["leak"], "if": "relay.outputs.last == 'word'", "run": "touch next"},
    })
    wait_for_file("next")
    os.remove("next")
    if interruption == "signal":
        run.runner.send_signal(signal.SIGTERM)
    wait_for_file("cleaned")
    assert run.memory() < 200 * MB, run.memory()
    log = run.read("failed (4 passed, 1 failed)" if interruption == "timeout" else "canceled (4 passed, 1 canceled)")
    assert lines_of(log, "relay") == [str(n) for n in range(1, 20_001)]
    assert log.count("[leak] | y\n") * 2 < 6 * MB

    # The flood's last line may have been cut short.
    numbers = list(map(int, lines_of(log, "flood")[:-1]))
    assert numbers == [*range(1, 671_001), *range(1, len(numbers) - 671_000 + 1)]


def a_held_job_goes_on_once_the_log_is_read():
    run = Unread({"flood": {"run": f"{FLOOD} | head -n 900000"}})
    wait_until_steady(run.memory)
    assert list(map(int, lines_of(run.read("passed (2 passed)"), "flood"))) == list(range(1, 900_001))


def short_jobs_wait_their_turn(is_canceled):
    # Each fits all of its lines in its pipes, so it never has to wait to print. Together they print 240 MB.
    Path("lines").write_text(f"{'x' * 5999}\n" * 10)
    Path("ran").write_text("")
    run = Unread({"short": {"matrix": {"n": list(range(2000))}, "run": "cat lines; cat lines >&2; echo >> ran"}})
    wait_until_steady(lambda: os.path.getsize("ran"))
    assert run.memory() < 200 * MB, run.memory()
    ran = 2000
    verdict = "passed (2001 passed)"
    if is_canceled:
        run.runner.send_signal(signal.SIGTERM)
        wait_for_file("cleaned")
        ran = os.path.getsize("ran")
        verdict = f"canceled ({ran + 1} passed, {2000 - ran} canceled)"
    assert run.read(verdict).count("x\n") == 20 * ran


for interruption in ["signal", "timeout"]:
    a_flood_is_held_up_and_can_be_stopped(interruption)
a_held_job_goes_on_once_the_log_is_read()
for is_canceled in [False, True]:
    short_jobs_wait_their_turn(is_canceled)
