#!/usr/bin/env python3
"""Runs the built program, $PROGRAM, while nobody reads its standard error."""
import os
import pty
import signal
import socket
import tty

from unread_runs import MB, Unread, lines_of, start, wait_for_file


def a_signal_starts_the_cleanup():
    runner = start({"work": {"run": "seq 200000; touch printed; sleep 20"}})
    wait_for_file("printed")
    runner.send_signal(signal.SIGTERM)
    wait_for_file("cleaned")
    report, _ = runner.communicate(timeout=30)
    assert report.endswith(b"Verdict: canceled (1 passed, 1 canceled)\n"), report


def timeouts_are_kept():
    runner = start({
        "loud": {"run": "seq 200000", "timeout_seconds": 2},
        "slow": {"run": "sleep 3", "timeout_seconds": 1},
    })
    wait_for_file("cleaned")
    report, _ = runner.communicate(timeout=30)
    assert report.startswith(b"loud  passed\nslow  FAILED\n"), report


def terminal():
    reader, writer = pty.openpty()
    tty.setraw(writer)
    return reader, writer


def socket_pair():
    return [end.detach() for end in socket.socketpair()]


def any_stream_may_be_unread(open_stream):
    run = Unread({"work": {"run": "seq 200000; touch printed; sleep 20"}}, open_stream)
    wait_for_file("printed")
    run.runner.send_signal(signal.SIGINT)
    wait_for_file("cleaned")
    log = run.read("canceled (1 passed, 1 canceled)")
    assert lines_of(log, "work") == [str(n) for n in range(1, 200_001)]


def no_job_is_held_up_by_64_mb():
    # The labels make these lines three times as long.
    run = Unread({"four": {"matrix": {"n": [1, 2, 3, 4]}, "run": f"yes 1234567 | head -c {16 * MB}"}})
    wait_for_file("cleaned")
    assert run.memory() < 200 * MB, run.memory()
    log = run.read("passed (5 passed)")
    assert all(log.count(f"[four (n={n})] | 1234567\n") == 2 * MB for n in [1, 2, 3, 4])


def nor_is_one_whose_text_is_not_utf8():
    # This is a Russian word in Windows-1251. Each of its bytes is shown as three.
    word = r"\317\360\356\342\345\360\352\340"
    run = Unread({"old": {"run": f"""yes "$(printf '{word}')" | head -c {9 * 3_400_000}"""}})
    wait_for_file("cleaned")
    assert run.read("passed (2 passed)").count("[old] | " + "\ufffd" * 8 + "\n") == 3_400_000


def the_run_ends_soon_after_its_reader_has_gone():
    # With their labels, these lines would take most of a minute just to put together.
    runner = start({"blank": {"matrix": {"n": ["x" * 500]}, "run": f"yes '' | head -c {16 * MB}"}})
    wait_for_file("cleaned")
    runner.stderr.close()
    assert runner.wait(timeout=10) == 0


a_signal_starts_the_cleanup()
timeouts_are_kept()
for open_stream in [os.pipe, socket_pair, terminal]:
    any_stream_may_be_unread(open_stream)
no_job_is_held_up_by_64_mb()
nor_is_one_whose_text_is_not_utf8()
the_run_ends_soon_after_its_reader_has_gone()
