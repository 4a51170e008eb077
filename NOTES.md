# Notes

## Open questions about the spec
- If a job is stopped in the middle of an `::output` line, and its trap then prints a line ending, does the line
  count? It does here, like any line that has an ending, since the runner can't tell that from a job that finishes
  its line. So a trap's `echo` can complete half a value.

## Rules that must always hold
1. Each combination that survives the exclusions becomes exactly one job, and nothing else becomes one.
   Exclusions beat inclusions.
2. No job is started twice. None starts, or has its condition asked, until every job that it waits for,
   directly or through others, has settled. It waits for its matches in each template of its `needs_matching`,
   and for the whole of each other prerequisite.
3. A tolerated failure never cancels its siblings or fails the run. Siblings are one template's jobs.
4. A condition, in `if` or in `tolerate`, is evaluated only after every job that it mentions has settled. In a
   template of its `needs_matching`, it mentions only the job's matches.
5. Canceling a run starts no more ordinary jobs, and never stops or drops a cleanup job. Nor does a second Ctrl-C.
6. The run passes only if it wasn't canceled, and every job passed, was skipped or was tolerated.
7. A job is only skipped if its `when` or its `if` rules it out, and then it never runs.
8. A failure under `fail_fast` that isn't tolerated cancels the siblings whose commands haven't ended. One
   that's still waiting never starts. Once what it waits for has settled, it's skipped if its `when` or its `if`
   rules it out, and otherwise canceled.
9. If its commands end and its log is read, a run ends, and then every job has settled.
10. Nothing that a tolerated failure set reaches an ordinary job whose `when` is `success`.
11. A job whose command ended by itself, before its timeout and before it was canceled, is never reported as
    timed out or canceled.
12. Whether or not anyone is reading the log, a signal stops the ordinary jobs, and the cleanup jobs then start.
13. An input over the system's limit fails its job unrun, even a cleanup job.
14. Unless the run is canceled, whether a job is skipped, what it reads, and whether its failure is tolerated,
    depend on no job but those that it waits for, directly or through others.
15. A pipeline without `needs_matching` is untouched by the rules for matches.
16. If `tolerate` is a condition, a job that fails is tolerated exactly when that's true for it, on the values
    that it would get in an `if`. The answer makes no difference to whether it runs, or to a job that passes.
17. A pipeline with no condition in `tolerate` is untouched by the rules for one.
18. A line that the runner cut short never sets an output.
19. No job loses a line or an output, or times out, for having waited on a busy or suspended runner.
20. Once a job's own processes are gone, no other process can keep it from settling, or its cleanup from starting.

## Other rules that a user would notice
- A template with jobs can't list one with none in `needs_matching`, since its jobs would have no match.
- If several jobs have no match, the message names the first that `--list` would print, whichever listed template
  it lacks one in. A cycle is reported before a missing match or a missing shared setting.
- A value that's listed twice, or included again, still gives one job. Values are text, so `1` and `"1"` are
  the same, and `3.10` stays `3.10`.
- A template with no combinations left counts as skipped, so what needs its success is skipped too.
- An empty `include` names no settings, so without a `matrix`, a pattern, condition or input that names one is
  refused.
- Being canceled isn't a failure, so it doesn't set off a cleanup job whose `when` is `failure`.
- A cleanup job that fails fails the run, unless it's tolerated. A run that both failed and was canceled has
  the verdict "failed", and still ends by its signal.
- When slots are scarce, templates go in the order of the file. Cleanup jobs count toward `--jobs` too.
- Each running job takes about five open files. If there are too few for another, it waits for those that
  are running, so fewer than `--jobs` may run at once. A job that the system can't start for any other
  reason, or with none running, fails and isn't tried again, even a cleanup job.
- If a grid would have more than ten cells for each job, its jobs get a row each instead.
- A run with no jobs, or in which `when` and `if` rule them all out, passes.
- Likely typos are refused before anything runs: an unknown field, template or setting, an empty pattern, a
  value that a setting or a result never has, and a cycle. An output's name can't be checked in advance.
- Names of templates and outputs have letters, digits, `_` and `-`, and no template is named `matrix`.
  Settings have `a` to `z`, digits and `_`, and their values have no control characters. An input's name
  can't begin with `MATRIX_`. A condition nests at most 1,000 deep.
- `::output` lines count only on standard output, and aren't shown. The last value wins, and outputs are kept
  even if the job then fails or is canceled. A malformed one, or one that isn't UTF-8 or has a NUL, fails the job.
- `::output` has to begin its line. After text with no line ending, it's shown, and sets nothing.
- A leftover process that has given up both standard output and standard error can't print for its job. So
  killing it doesn't keep a last line with no line ending from setting an output. Nor does an outside process
  that holds only standard error, though one that holds standard output does.
- A job has no standard input, and fails if it reads the terminal. What it leaves running gets one second
  to end, so that a `tee` can pass on its last lines, and is then killed. So a job can't start a server for a
  later one. Until they're gone the job keeps its slot, and its failure cancels no siblings. But its outcome
  is its command's, and no timeout or cancel cuts that second short. It begins when the runner sees that the command
  has ended, which takes up to a tenth of a second, or one second with 2,000 jobs running.
- A job is taken to have been waiting for the runner if it printed over 4 KB between two reads. Conditions count
  as huge if they take over a tenth of a second. As much again before them, or before a Ctrl-Z, may go uncounted.
- A job that reads the terminal is killed five seconds after its SIGTERM by the clock, even across a Ctrl-Z.
- If standard error is closed, the run goes on. If it's only unread, the report and the exit wait for it, even
  after a signal. A signal in that wait still cancels the run, though every job keeps its outcome.
- If the system won't let standard error be opened a second time, the run waits whenever it's unread.
- While the log is full, a job whose command has ended or is being stopped may print 4 MB more. Then it's kept
  waiting too, until its processes are killed.
- A line is held in memory until it ends, however long it is.
- All combinations are held in memory, before the exclusions. A million take about 700 MB.
- Each job that reads an output looks through all the jobs that could have set it. In an `if`, 10,000 jobs
  that read 10,000 take under a second, but 100,000 that read 100,000 take a minute, while signals
  wait. In `tolerate`, a job that passes doesn't look.
