"""What unread.py and flooded.py share: a run of $PROGRAM whose log is read only at the end."""
import json
import os
import subprocess
import time
from pathlib import Path

MB = 1 << 20

# A development build of Stet logs that it killed what a job left behind, and ends with this if it couldn't.
DEVELOPMENT_NOTE = b"(1 of the runtime's lines weren't written: standard error was full)\n"


def start(templates, stdout=subprocess.PIPE, stderr=subprocess.PIPE):
    for name in ["printed", "cleaned"]:
        Path(name).unlink(missing_ok=True)
    tidy = {"cleanup": True, "needs": list(templates), "run": "echo tidying; touch cleaned"}
    Path("p.json").write_text(json.dumps({"templates": {**templates, "tidy": tidy}}))
    return subprocess.Popen([os.environ["PROGRAM"], "--jobs", "4", "p.json"], stdout=stdout, stderr=stderr)


def wait_for_file(name):
    deadline = time.monotonic() + 15
    while not Path(name).exists():
        assert time.monotonic() < deadline, f"{name} never appeared"
        time.sleep(0.02)


class Unread:
    """A run whose log and report share a stream, as under `2>&1 | less`."""

    def __init__(self, templates, open_stream=os.pipe):
        self.reader, writer = open_stream()
        self.runner = start(templates, writer, writer)
        os.close(writer)

    def memory(self):
        status = Path(f"/proc/{self.runner.pid}/status").read_text()
        return int(status.split("VmHWM:")[1].split()[0]) * 1024

    def read(self, verdict):
        """Returns what was printed before the report, which has to come last."""
        chunks = []
        try:
            while chunk := os.read(self.reader, MB):
                chunks.append(chunk)
        except OSError:
            pass  # This is how a terminal ends.
        os.close(self.reader)
        self.runner.wait(timeout=30)
        printed = b"".join(chunks).removesuffix(DEVELOPMENT_NOTE)
        log, end, report = printed.rpartition(b"[tidy] | tidying\n[tidy] passed\n")
        assert end and b"[" not in report and report.endswith(f"Verdict: {verdict}\n".encode()), report[-500:]
        return log.decode()


def lines_of(log, label):
    prefix = f"[{label}] | "
    return [line[len(prefix):] for line in log.splitlines() if line.startswith(prefix)]
