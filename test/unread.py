#!/usr/bin/env python3
"""Runs the built program, $PROGRAM, while nobody reads its standard error."""
import json
import os
import pty
import signal
import socket
import subprocess
import time
import tty
from pathlib import Path

MB = 1 << 20


def start(templates, stdout=subprocess.PIPE, stderr=subprocess.PIPE):
    for name in ["printed", "cleaned"]:
        Path(name).unlink(missing_ok=True)
    tidy = {"cleanup": True, "needs": list(templates), "run": "echo tidying; touch cleaned"}
    Path("p.json").write_text(json.dumps({"templates": {**templates, "tidy": tidy}}))
    return subprocess.Popen([os.environ["PROGRAM"], "--jobs", "4", "p.json"], stdout=stdout, stderr=stderr)


def wait_for_file(name):
    deadline = time.monotonic() + 15
    while not Path(name).exists():
        assert time.monotonic() < deadline, f"{name} never appeared"
        time.sleep(0.02)


def a_signal_starts_the_cleanup():
    runner = start({"work": {"run": "seq 200000; touch printed; sleep 20"}})
    wait_for_file("printed")
    runner.send_signal(signal.SIGTERM)
    wait_for_file("cleaned")
    report, _ = runner.communicate(timeout=30)
    assert report.endswith(b"Verdict: canceled (1 passed, 1 canceled)\n"), report


def timeouts_are_kept():
    runner = start({
        "loud": {"run": "seq 200000", "timeout_seconds": 2},
        "slow": {"run": "sleep 3", "timeout_seconds": 1},
    })
    wait_for_file("cleaned")
    report, _ = runner.communicate(timeout=30)
    assert report.startswith(b"loud  passed\nslow  FAILED\n"), report


def terminal():
    reader, writer = pty.openpty()
    tty.setraw(writer)
    return reader, writer


def socket_pair():
    return [end.detach() for end in socket.socketpair()]


class Unread:
    """A run whose log and report share a stream, as under `2>&1 | less`."""

    def __init__(self, templates, open_stream=os.pipe):
        self.reader, writer = open_stream()
        self.runner = start(templates, writer, writer)
        os.close(writer)

    def memory(self):
        status = Path(f"/proc/{self.runner.pid}/status").read_text()
        return int(status.split("VmHWM:")[1].split()[0]) * 1024

    def read(self, verdict):
        """Returns what was printed before the report, which has to come last."""
        chunks = []
        try:
            while chunk := os.read(self.reader, MB):
                chunks.append(chunk)
        except OSError:
            pass  # This is how a terminal ends.
        os.close(self.reader)
        self.runner.wait(timeout=30)
        log, end, report = b"".join(chunks).rpartition(b"[tidy] | tidying\n[tidy] passed\n")
        assert end and b"[" not in report and report.endswith(f"Verdict: {verdict}\n".encode()), report[-500:]
        return log.decode()


def lines_of(log, label):
    prefix = f"[{label}] | "
    return [line[len(prefix):] for line in log.splitlines() if line.startswith(prefix)]


def any_stream_may_be_unread(open_stream):
    run = Unread({"work": {"run": "seq 200000; touch printed; sleep 20"}}, open_stream)
    wait_for_file("printed")
    run.runner.send_signal(signal.SIGINT)
    wait_for_file("cleaned")
    log = run.read("canceled (1 passed, 1 canceled)")
    assert lines_of(log, "work") == [str(n) for n in range(1, 200_001)]


def no_job_is_held_up_by_64_mb():
    # The labels make these lines three times as long.
    run = Unread({"four": {"matrix": {"n": [1, 2, 3, 4]}, "run": f"yes 1234567 | head -c {16 * MB}"}})
    wait_for_file("cleaned")
    assert run.memory() < 200 * MB, run.memory()
    log = run.read("passed (5 passed)")
    assert all(log.count(f"[four (n={n})] | 1234567\n") == 2 * MB for n in [1, 2, 3, 4])


a_signal_starts_the_cleanup()
timeouts_are_kept()
for open_stream in [os.pipe, socket_pair, terminal]:
    any_stream_may_be_unread(open_stream)
no_job_is_held_up_by_64_mb()
