#!/usr/bin/env python3
"""Tests that $PROGRAM gets all that a job prints, even if another of its processes passes it on."""
import json
import os
import subprocess
from pathlib import Path

# Each relay can outlive the script that writes to it, by as long as the delay.
RELAYS = {
    "none": "",
    "tee": "exec > >(sleep $MATRIX_DELAY; tee /dev/null) 2> >(sleep $MATRIX_DELAY; cat >&2)",
    "chain": "exec > >(cat | { sleep $MATRIX_DELAY; sed s/x/x/; })",
    "detached": "exec > >(setsid sh -c 'sleep $MATRIX_DELAY; cat')",
    "beside_a_server": "sleep 60 & exec > >(sleep $MATRIX_DELAY; cat)",
}
DELAYS = ["0", "0.05", "0.3"]
CODES = ["0", "1"]

for name, relay in RELAYS.items():
    Path(name).write_text(f"""{relay}
seq 100
echo ::output name=$MATRIX_RELAY-$MATRIX_DELAY-$MATRIX_CODE
echo last >&2
exit $MATRIX_CODE
""")

matrix = {"relay": list(RELAYS), "delay": DELAYS, "code": CODES}
Path("p.json").write_text(json.dumps({"templates": {
    "make": {"matrix": matrix, "tolerate": [{"code": 1}], "run": "bash ./$MATRIX_RELAY"},
    "use": {"when": "always", "inputs": {"NAMES": "make.outputs.name"}, "run": 'echo "$NAMES" > names'},
}}))
run = subprocess.run([os.environ["PROGRAM"], "--jobs", "8", "p.json"], capture_output=True, text=True, timeout=50)
assert run.stdout.endswith("Verdict: passed (16 passed, 15 tolerated)\n"), run.stdout

jobs = [(relay, delay, code) for relay in RELAYS for delay in DELAYS for code in CODES]
names = Path("names").read_text().split()
assert names == ["-".join(job) for job in jobs], f"{len(names)} of {len(jobs)} outputs arrived"
for job in jobs:
    prefix = "[make (relay={}, delay={}, code={})] | ".format(*job)
    shown = [line.removeprefix(prefix) for line in run.stderr.splitlines() if line.startswith(prefix)]
    assert sorted(shown) == sorted([*map(str, range(1, 101)), "last"]), job
