# Reviews

The five bugs in these two reviews have been fixed. The rest is as the reviewers found it.

## 2027-01-07, of 41a4339

Three bugs, all in how real commands are watched, and each needs an uncommon situation. None was found in
expansion, conditions, matches or `tolerate`.

### Bugs, worst first

**1. If a process outside a job holds the job's output open, the run hangs, and neither a timeout nor Ctrl-C
brings the cleanup.**

    {"templates": {
      "a":    {"run": "echo $$ > pid; sleep 1", "timeout_seconds": 2},
      "tidy": {"needs": ["a"], "cleanup": true, "run": "echo tidy"}}}

In that first second, run `sleep 40 > /proc/$(cat pid)/fd/1` in another shell. Then send the run SIGINT and SIGTERM.

- Right: `a` passes after two seconds at most, and `tidy` runs. NOTES.md says that a run ends if its commands do
  (rule 9), and that after a signal the cleanup jobs start (rule 12).
- Seen: "canceled, but cleanup jobs still run" was printed twice, but `a` didn't settle, and `tidy` didn't start,
  until the outsider ended, 40 s in. The only way out is `Ctrl-\` or SIGKILL, which drops the cleanup.
- The same happened when the job handed its output, over a Unix socket, to a server that was already running and
  kept it. I killed that run after 24 s. tmux is such a server, but lets go, and caused no hang.

**2. Half of an output is handed on as if it were whole, when what a job left running is killed mid-line.**

    {"templates": {
      "a":    {"run": "(printf '::output dir=/srv/app'; sleep 3; echo /tmp-42) &"},
      "tidy": {"cleanup": true, "inputs": {"D": "a.outputs.dir"}, "run": "echo rm -rf $D"}}}

- Right: `tidy` gets `/srv/app/tmp-42`, or the line is shown and sets nothing, as NOTES.md has it for any other line
  that a kill may have cut short. The job never set `dir` to `/srv/app`.
- Seen: `rm -rf /srv/app`, and "Verdict: passed (2 passed)", with no word that anything was killed.
- It also happens when the job prints the whole line itself, through `exec > >(relay)` in bash, and the relay is
  slow. With one that passed on 4 KB every two seconds, `tidy` got `/srv/app/`.

**3. Timeouts give the wrong answer, either way, if the runner is suspended or busy when they pass.**

    {"templates": {"a": {"run": "sleep 3", "timeout_seconds": 1}}}

Send SIGTSTP, as Ctrl-Z does, after 0.2 s, and SIGCONT 4 s later. The job runs on meanwhile.

- Right: `a` fails. README.md says that a command that runs longer "fails even if it then exits with 0".
- Seen: "Verdict: passed (1 passed)" and exit code 0.

It needs no signal. With `--jobs 2002`:

    {"templates": {
      "slow": {"run": "sleep 1.5", "timeout_seconds": 1},
      "loud": {"run": "seq 100000", "timeout_seconds": 1},
      "many": {"matrix": {"i": [0, 1, …, 1999]}, "run": "true"}}}

- Right: `slow` fails and `loud` passes, as they do with 1,000 jobs in `many` and `--jobs 4`. `loud` takes a few
  milliseconds, and its 0.6 MB is far below the 64 MB that README.md says holds up no job.
- Seen: `slow` passed, and `loud` failed with "took too long".
- The default `--jobs` gave the same two wrong answers while the `if` of 5,000 jobs read an output for which 5,000
  others had each set a different value. NOTES.md says that timeouts wait then, but not that outcomes change.

### For the owner to decide

Each of these follows README.md or NOTES.md. I tried each, and it could hurt a user.

- **Adding a `tolerate` condition can turn the tests off, and the run passes.** With
  `"tolerate": "version.outputs.channel == 'nightly'"`, if `version` is skipped then so is a `test` that would fail:
  "Verdict: passed (2 skipped)". This is NOTES.md's open question.
- **README.md's `!= 'stable'` tolerates a failure whenever the output is missing.** If its name is misspelled, or
  `version` set it and then had a tolerated failure, a failing test is tolerated on a stable release, and
  `publish` runs. `== 'nightly'` would be the safer example.
- **An output that was never set is empty text, even to a cleanup job.** `rm -rf out/$D` becomes `rm -rf out/` if
  the job failed before it set `dir`. So it does, in a run that passes, if `::output` followed text with no line
  ending. An output that a leftover process would print after its one second is just as silently empty.
- **A build that is nobody's match holds nothing back.** With `build` on two platforms, `test` matching only one,
  and `publish`, `alert` and `tidy` after `test`: `publish` and `tidy` ran while the other build was running, and
  when it failed, `alert` stayed silent. The verdict was "failed".
- **A failing job that leaves a helper running holds off `fail_fast` for a second.** With `--jobs 2`, all 19 siblings
  of `sleep 30 & exit 1` ran and passed.
- **A matched cleanup job whose `when` is `failure` is skipped if its match was canceled by a sibling's failure.**
  So a platform whose deploy was stopped halfway isn't rolled back.
- **What a tolerated failure set can still be published,** if a job whose `when` is `always` reads it and sets it
  again. Rule 10 says that nothing does.
- **A cleanup job fails unrun if an input is too large,** as with 2,000 outputs of 70 bytes.

Smaller, and not written down anywhere:

- "has a duplicate key in an object" names neither the key nor its place.
- `"matrix": {}` beside an `include` that has items is refused with "isn't allowed here".
- An input named `PATH` is also used to find `sh`, so the job fails unrun if it doesn't lead there.
- Jobs don't get the user's variables that begin with `STET_`.
- When a run that is another run's job is canceled, its own running job can show as failed, "killed by signal 15".

### What else I tried, and found right

- 3,000 random pipelines on the built program, against a model of my own. They had exclusions, matches, cleanup
  jobs, each `when`, inputs, nested conditions in `if` and `tolerate`, and templates named `not`, `and` or `result`.
  Every outcome, input and exit code agreed. `fail_fast` was off in those.
- Odd files: duplicate keys, empty matrices, a byte-order mark, huge timeouts, conditions at the nesting limit,
  wide and empty values, and a pipeline read from a pipe or through a link.
- Odd jobs: ones that stop themselves, signal their group, kill their parent, trap SIGTERM, use `setsid`, close
  their output, read the terminal, or print bytes that aren't UTF-8.
- Signals with the log unread on a socket or a terminal, with the terminal closed, in a shell pipeline and under
  `nohup`. Output that was closed, full, or shared with the log in one file.
- Size: 20,000 templates ran in 26 s, and a 300 MB line and 30 million lines in 2 s each. `--list` took 0.4 s for
  100,000 inclusions, and 12 s for 45,000 exclusions from 90,000 combinations.

## 2027-01-07, second review, of 4776c0f

Two more bugs, both in how a job's printing is taken in, and each needs an uncommon situation. The code is the same
as in the review above, so its three bugs are still open.

### Bugs, worst first

**1. A job that prints through `tee` loses its last lines and its outputs if the runner is suspended or busy when
it ends, and the run passes.**

    {"templates": {
      "build":   {"run": "bash -c 'exec > >(tee build.log); sleep 1; seq 20000; echo ::output version=2'"},
      "publish": {"inputs": {"V": "build.outputs.version"}, "run": "echo publishing v$V"}}}

Send SIGTSTP, as Ctrl-Z does, after 0.3 s, and SIGCONT 3 s later. Standard error is a plain file.

- Right: all 20,000 lines and `publishing v2`, as without the signals. README.md says that no line is dropped, and
  NOTES.md that a `tee` can pass on its last lines. Unlike the relay in bug 2 above, this `tee` isn't slow.
- Seen: the log stops partway through line 12,774, and the job's own build.log at line 12,091. Then come
  `publishing v`, "Verdict: passed (2 passed)" and exit code 0, with no word that anything was lost.
- It needs no signal. Take out the `sleep 1`, add `"many": {"matrix": {"i": [0, 1, …, 1999]}, "run": "true"}`, and
  run with `--jobs 2001`. It also happened with the default `--jobs`, while the `if` of 100,000 jobs read the
  `result` of 100,000 others.
- It depends on how much the job prints meanwhile. `seq 15000` (79 KB) and `seq 20000` (109 KB) lost lines, and
  `seq 12000` and `seq 25000` didn't.

**2. With the log unread, a job whose text isn't UTF-8 is held up, and times out, well short of 64 MB.**

    {"templates": {"a": {"timeout_seconds": 5,
      "run": "yes \"$(printf '\\317\\360\\356\\342\\345\\360\\352\\340')\" | head -c 30000000"}}}

That's 30 MB of a Russian word in Windows-1251. Run it as `matrix p.json 2>&1 | (sleep 8; tail -n 2)`.

- Right: `a` passes. README.md says that at least 64 MB of unread lines are kept without holding up any job. It
  passes in a second if the log is read, and 64 MB of ASCII or of Russian in UTF-8 passes unread.
- Seen: "FAILED a: took too long".

### For the owner to decide

I tried each of these, and it could hurt a user. None is plainly against README.md or NOTES.md.

- **A condition on an output misses it when the jobs disagree.** `scan` set `vulnerable` to `no` on Linux and `yes`
  on Mac. `publish`, with `scan.outputs.vulnerable != 'yes'`, ran, and `warn`, with `== 'yes'`, was skipped. The
  value has two lines, and a condition can't ask about one of them.
- **Passing on such a value keeps only its first line.** With `linux.zip` and `mac.zip` in `$F`, after
  `echo "::output f=$F"` the next job got `linux.zip` alone, and the run passed.
- **A command that `timeout` kills mid-line sets half an output,** since its exit code, 124, isn't above 128. A
  cleanup job got `/srv/app` for `/srv/app/tmp-42`.
- **After a signal, a cleanup job can undo work that would never have run.** A waiting `deploy` whose `if` was false
  became canceled, so `undo`, with `deploy.result != 'skipped'`, ran.
- **One empty list in a matrix turns its tests off.** `{"os": ["a"], "py": []}` gives "Verdict: passed (no jobs)".
- **`false | tee log` passes,** as it does in any `sh -e`. So would a failing test that's logged in that way.

Smaller, and not written down anywhere:

- From a terminal, a job with `set -m` or `bash -i` fails with "needed the terminal". The log then has a line that's
  meant for a programmer, which ends "use group: :inherit. (said once an hour)".
- `timeout 15 cat /dev/tty` waits out its 15 s, though NOTES.md says that a job fails if it reads the terminal.
- A job inherits any `MATRIX_` variable that isn't one of its settings, as from an outer run.

### What else I tried, and found right

- 3,000 random pipelines on the built program, with matches and cleanup jobs, `fail_fast` mostly on, and SIGTERM
  at a random moment in a third of them. The printed grids, the verdicts and the order in which the commands
  really ran all kept the rules.
- Stopping: each job had its five seconds, even behind a pipe, `timeout` or `setsid`. `Ctrl-\` and SIGKILL left
  nothing running, even after a Ctrl-C. None of 400 signals to a busy run's process group was lost or failed a job.
- Repeated Ctrl-Z while jobs started and printed, without `tee`: no hang, and none of 21 million lines was lost.
- Limits of 7 to 25 open files, SIGCHLD ignored, signals blocked, no environment, a nonblocking standard output,
  two runs sharing a log file, and the program or its folder removed during a run.
- Odd literals, conditions, numbers, nulls, input names, line endings in outputs, and options.
- Size: a chain and a cycle of 50,000 templates took under a second, 1,000 templates that each need all the earlier
  ones 2 s, and 10,000 jobs that each read 10,000 different outputs 17 s, counting the jobs that set them.
