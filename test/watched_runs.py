"""What several scripts share: runs of $PROGRAM, each in a folder of its own, so that many can go at once."""
import json
import os
import signal
import subprocess
import tempfile
import time
from concurrent.futures import ThreadPoolExecutor
from pathlib import Path


def quick_jobs(count):
    return {"matrix": {"i": list(range(count))}, "run": "true"}


# Ways to keep a run from its jobs for a few seconds, from just after one has made the file "began". Each is
# the templates to add, and the lengths of the times that the runner is suspended.
GATE = {"run": "until [ -e began ]; do sleep 0.01; done"}
UNSHOWN_FLOOD = "yes ::output a=b | head -n 600000"
SQUARE = {"a": list(range(180)), "b": list(range(180))}
DISTRACTIONS = {
    "nothing": ({}, []),
    "a suspension": ({}, [3]),
    "short suspensions": ({}, [0.07] * 40),
    "starts": ({"gate": GATE, "many": {**quick_jobs(1500), "needs": ["gate"]}}, []),
    "floods": ({"gate": GATE, "many": {**quick_jobs(40), "needs": ["gate"], "run": UNSHOWN_FLOOD}}, []),
    "conditions": ({
        "gate": GATE,
        "source": {"matrix": SQUARE, "if": "'a' == 'b'", "run": "true"},
        "reader": {
            "matrix": {"c": SQUARE["a"], "d": SQUARE["b"]},
            "needs": ["gate"],
            "when": "always",
            "if": "source.outputs.v == 'set'",
            "run": "true",
        },
    }, []),
}


def distracted_run(templates, distraction, **options):
    more, suspensions = DISTRACTIONS[distraction]
    run = Run({**templates, **more}, jobs=2000, **options)
    run.wait_for("began")
    for seconds in suspensions:
        run.suspend(seconds)
        time.sleep(0.002)
    return run


class Run:
    def __init__(self, templates, jobs=8, keeps_log=True):
        self.folder = Path(tempfile.mkdtemp(dir="."))
        (self.folder / "p.json").write_text(json.dumps({"templates": templates}))
        with open(self.folder / "log" if keeps_log else os.devnull, "w") as log:
            command = [os.environ["PROGRAM"], "--jobs", str(jobs), "p.json"]
            self.runner = subprocess.Popen(command, cwd=self.folder, stdout=subprocess.PIPE, stderr=log, text=True)

    def wait_for(self, name):
        deadline = time.monotonic() + 30
        while not (self.folder / name).exists():
            assert time.monotonic() < deadline, f"{name} never appeared"
            time.sleep(0.01)

    def suspend(self, seconds):
        """Stops the runner as Ctrl-Z does, which doesn't reach its jobs."""
        self.runner.send_signal(signal.SIGSTOP)
        time.sleep(seconds)
        self.runner.send_signal(signal.SIGCONT)

    def end(self):
        """Returns the report."""
        try:
            return self.runner.communicate(timeout=100)[0]
        finally:
            self.runner.kill()

    def read(self, name):
        return (self.folder / name).read_text()

    def log(self):
        return self.read("log").splitlines()


def check_all(check, cases, at_once=8):
    with ThreadPoolExecutor(at_once) as pool:
        checks = [(case, pool.submit(check, *case)) for case in cases]
    failures = [f"{case}: {each.exception()!r}" for case, each in checks if each.exception()]
    assert not failures, f"{len(failures)} of {len(checks)} cases failed:\n" + "\n".join(failures)
