#!/usr/bin/env python3
"""Tests that $PROGRAM gets a job's last lines while it's busy or suspended, and kills what never ends."""
from watched_runs import DISTRACTIONS, Run, check_all, distracted_run, quick_jobs

KILLED = "killed the leftover processes that were still running"


def a_release_gets_its_version(is_suspended):
    pause = "touch began; sleep 1;" if is_suspended else ""
    run = Run({
        "build": {"run": f"bash -c 'exec > >(tee build.log); {pause} seq 20000; echo ::output version=2'"},
        "publish": {"inputs": {"V": "build.outputs.version"}, "run": "echo publishing v$V"},
        "many": quick_jobs(0 if is_suspended else 2000),
    }, jobs=2001)
    if is_suspended:
        run.wait_for("began")
        run.suspend(3)
    run.end()
    assert "[publish] | publishing v2" in run.log()
    assert [line for line in run.log() if line.startswith("[build] ")] == [
        "[build] started", *(f"[build] | {n}" for n in range(1, 20_001)), "[build] passed"
    ]
    assert len(run.read("build.log").splitlines()) == 20_001


def what_prints_forever_is_killed():
    run = Run({
        "a": {"run": "(sleep 0.2; echo ::output v=1; while :; do echo tick; echo x >> ticks; sleep 0.05; done) &"},
        "next": {"inputs": {"V": "a.outputs.v"}, "run": 'test "$V" = 1; cp ticks before; sleep 0.5; cmp ticks before'},
    })
    assert run.end() == "a     passed\nnext  passed\n\nVerdict: passed (2 passed)\n"
    assert [line for line in run.log() if KILLED in line] == [f"[a] {KILLED}"], run.log()
    assert len(run.read("ticks").splitlines()) < 30


# Each of these has its lines printed, or passed on, after its command has ended.
RELAYS = {
    "tee": "exec > >(tee /dev/null); {}",
    "chain": "exec > >(cat | setsid cat); {}",
    "collected": "exec > >(tail -n 1000000); {}",
    "background": "({}) &",
}
COUNTS = [100, 15_000, 20_000, 30_000, 150_000]
ENDLESS = {"idle": "sleep 600", "detached": "setsid sleep 600", "chatty": "while :; do echo tick; sleep 0.01; done"}


def only_what_never_ends_is_cut_off(distraction):
    printers = {
        f"{name}{count}": (relay.format(f"sleep 0.3; seq {count}; printf \"::output n={count}\""), count)
        for name, relay in RELAYS.items() for count in COUNTS
    }
    run = distracted_run({
        **{name: {"run": f"bash -c '{command}'"} for name, (command, _) in printers.items()},
        **{name: {"run": f"{command} &"} for name, command in ENDLESS.items()},
        "go": {"run": "touch began"},
        "use": {
            "inputs": {name: f"{name}.outputs.n" for name in printers},
            "run": "; ".join(f"test ${name} = {count}" for name, (_, count) in printers.items()),
        },
    }, distraction)
    report = run.end()
    assert "Verdict: passed" in report, report[-100:]
    shown = {name: [] for name in printers}
    killed = set()
    for line in run.log():
        label, _, text = line[1:].partition("] ")
        if text == KILLED:
            killed.add(label)
        elif label in shown and text.startswith("| "):
            shown[label].append(int(text[2:]))
    assert killed == set(ENDLESS), killed
    for name, (_, count) in printers.items():
        assert shown[name] == list(range(1, count + 1)), name


def a_stopped_job_keeps_its_five_seconds():
    run = Run({
        "a": {
            "run": "trap 'touch stopped; sleep 0.5; seq 100000; echo ::output v=1; exit' TERM; sleep 600 & wait",
            "timeout_seconds": 1,
        },
        "tidy": {"cleanup": True, "inputs": {"V": "a.outputs.v"}, "run": 'test "$V" = 1'},
    })
    run.wait_for("stopped")
    run.suspend(6)
    assert run.end().startswith("a     FAILED\ntidy  passed\n")
    assert "[a] | 100000" in run.log()


check_all(lambda check, *case: check(*case), [
    (a_stopped_job_keeps_its_five_seconds,),
    (a_release_gets_its_version, True),
    (a_release_gets_its_version, False),
    (what_prints_forever_is_killed,),
    *((only_what_never_ends_is_cut_off, each) for each in DISTRACTIONS),
], at_once=2)
