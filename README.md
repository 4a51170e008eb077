# matrix

Checks one project on many combinations of platform, version and options. It expands each job template
into those combinations, runs the jobs side by side as their prerequisites finish, and prints a grid of
outcomes and one verdict.

    stet build -o tmp/matrix
    tmp/matrix --list examples/release.json     # prints the jobs, and runs nothing
    tmp/matrix --jobs 4 examples/release.json   # the default is one job for each CPU

What the jobs print goes to standard error, with each line labeled. The report goes to standard output:

    version  passed

    build
      os=linux    passed
      os=mac      passed
      os=windows  passed

    test          python=3.12  python=3.13  python=3.14
      os=linux    passed       passed       passed
      os=mac      -            passed       tolerated
      os=windows  -            passed       -

    publish  passed
    alert    skipped
    tidy     passed

    tolerated test (os=mac, python=3.14): exit code 1
    Verdict: passed (11 passed, 1 tolerated, 1 skipped)

It exits with 0 if the run passed, 1 if it failed, 2 for a mistake in the pipeline or the options (and
then nothing has run), and 3 if the report couldn't be written. A canceled run ends by its signal.

## The pipeline file

It's JSON, with the templates by name under `"templates"`, as in
[examples/release.json](examples/release.json). It can run any command, so trust it as you would a
script. Only `run` is required.

| Field | Meaning |
|-|-|
| `run` | The command, for `sh -e`, in the current folder. |
| `matrix` | The values of each setting. A job gets the setting `os` as `$MATRIX_OS`. |
| `include` | More combinations, each with a value for every setting. It can be used without `matrix`. If `matrix` is left out or empty, `[]` gives no jobs. |
| `exclude` | Patterns such as `{"os": "mac"}`. A combination that matches one is dropped, even an included one. |
| `needs` | The prerequisites: templates whose jobs must all settle first. One that's mentioned in `if`, `tolerate` or `inputs` is a prerequisite too. |
| `needs_matching` | More prerequisites, in which each job waits only for its [matches](#waiting-only-for-matches). |
| `when` | `success` (the default): every prerequisite passed, and nothing before them failed. `failure`: a prerequisite failed, or something before it did. It's refused if there are no prerequisites. `always`: either way. |
| `if` | A further condition, asked for each combination. The job is skipped if it's false. |
| `inputs` | Variables for the command, as in `{"VERSION": "version.outputs.number"}`. |
| `tolerate` | `true`, patterns, or [a condition](#tolerating-a-failure-on-a-condition). These jobs may fail without canceling anything or failing the run. |
| `fail_fast` | A failure cancels the template's other jobs, unless this is `false`. |
| `cleanup` | With `true`, these jobs are never canceled, and `when` defaults to `always`. They only wait for their prerequisites, and are refused if they have none. |
| `timeout_seconds` | A command that runs longer is stopped, and fails even if it then exits with 0. What it leaves running when it ends doesn't count, and nor does [the runner's time](#time-that-doesnt-count). There's no limit by default. |

A job sets an output by printing the line `::output NAME=VALUE`. A last line with no line ending sets one only if the
command exited with 0, wasn't stopped, and everything that could print for it ended by itself. Otherwise it's shown
and sets nothing, an earlier value stays, and the job's outcome is unaffected.

Inputs and conditions can use these values:

| Value | Meaning |
|-|-|
| `'text'` | Itself. Write `''` for a quote. |
| `matrix.os` | This job's setting. |
| `build.outputs.file` | An output, or empty text if it was never set. If `build` has a matrix, it comes from the jobs that agree with this one on the settings that both have, with one line for each different value. What a tolerated failure set counts as never set, except for cleanup jobs and jobs whose `when` is `failure` or `always`. |
| `build.result` | `failed` if any of its jobs did, or else `canceled` if any was, `skipped` if all were, and otherwise `passed`. A tolerated failure counts as passed. For a template in `needs_matching`, see [below](#waiting-only-for-matches). In a condition, it needs `when` to be `failure` or `always`. |

An input that's over the system's limit for a variable fails its job unrun, even a cleanup job. On Linux that's
usually 128 KB, counting the name, which 2,000 jobs reach with 70 bytes each.

A condition compares them as text with `==` and `!=`, and has `not`, `and`, `or` and parentheses, as in
`matrix.os != 'mac' and version.outputs.channel == 'stable'`.

Ctrl-C, SIGTERM or SIGHUP cancels the run. Running jobs get SIGTERM, and SIGKILL five seconds later.
Cleanup jobs still run, once their prerequisites have stopped, however many of those signals come.
`Ctrl-\` or SIGKILL ends everything at once, with no cleanup.

A job settles once its own processes are gone, even if a process outside it holds its output open. That outsider is
left running, but nobody reads what it prints after that, so it gets a broken pipe.

The run goes on while standard error is unread, as under a pager. At least 64 MB of unread lines are kept, in
order, without holding up any job. That counts the bytes that jobs printed, whatever they are. Beyond that, a job
that prints may be kept waiting, and that time counts toward its timeout. From 130 MB, which takes many jobs or a
huge line, ordinary jobs also wait to start. Signals and timeouts are still acted on, and cleanup jobs still start.
No line is dropped, and the report follows the last of them.

## Time that doesn't count

Sometimes the runner can't watch its jobs at all, because it's suspended by Ctrl-Z or is working out a huge template's
conditions. That time doesn't count toward a timeout, so a job may run longer and pass.

Nor does time in which a job may have been waiting for the runner to take what it printed, while that was starting
other jobs or taking what they printed. So ten jobs that all print as fast as they can get about ten times as long.

The same goes for the five seconds after SIGTERM, and for the second that a job's leftover processes get once its
command has ended. So a `tee` can pass on its last lines, however long the runner is suspended or busy. What's still
running after that second is killed, and the log says so.

## Tolerating a failure on a condition

`tolerate` can be a condition, written as for `if`. Here the newest Python may fail, except on a stable release:

    "tolerate": "matrix.python == '3.14' and version.outputs.channel != 'stable'"

- It's asked for each job, even a cleanup job, with the values that the job would get in an `if`.
- If it's true, any failure of the job is tolerated, a timeout too, just as if a pattern had matched it. If it's
  false, the failure counts like any other.
- The answer makes no difference to whether the job runs, or to a job that passes. But a template that it mentions
  is a prerequisite, so the job waits for it, and it counts for `when`.
- What would be refused in the template's `if` is refused here too, before anything runs.

## Waiting only for matches

With `"needs_matching": ["build"]`, each platform goes on without waiting for the others. A job's *matches* in
`build` are the jobs that agree with it on every setting that both templates have. It may have several.

- A job waits for its matches, even if a condition or an input mentions `build`, and for the whole of each other
  prerequisite. Then it's decided and can start, whatever its siblings are waiting for.
- For `when` and `build.result`, only its matches count. Their result is `failed` if any failed, or else
  `canceled` if any was, `passed` if any passed, and otherwise `skipped`. So a tolerated match counts as skipped.
- A failure counts however far back it was, but only for the jobs that wait for it, directly or through others.
- Under `fail_fast`, a sibling that's still waiting when a job fails never starts. Once what it waits for has
  settled, it's skipped if its `when` or its `if` rules it out, and otherwise canceled. Nothing after it starts
  before then, even after a signal.

It's a mistake to name a template in both `needs` and `needs_matching`, to list one that shares no setting with
this one, or to leave a job with no match. A template with no jobs is spared the last two, and waits as if its list
were in `needs`.

## What's proved, and what's tested

The rules below are proved for any pipeline and any order of events. They all share two gaps:

- They start from the pipeline as it was read. Reading the file, with its matrices, patterns, prerequisites,
  conditions and inputs, is only tested. So is refusing its mistakes, except where a rule says otherwise.
- They take a job to have ended once the runner has seen it end, which can be well after its command did.
  Starting, watching and stopping the real commands is only tested.

**Which jobs there are** (src/matrix.stet, src/plan.stet, src/pipeline_file.stet)

- A template has exactly one job for each combination that survives the exclusions, and no other.
- Unless `tolerate` is a condition, a failure is tolerated exactly when `tolerate` is `true`, or has a pattern that
  matches the job.
- No pipeline is accepted that has a cycle, or in which a cleanup job, or a job whose `when` is `failure`, has
  no prerequisites. That the others are accepted is only tested.

**Which of them run** (src/schedule.stet, src/gate.stet, src/matching.stet, src/rules.stet, src/guarantees.stet)

- No job is started twice. None is started, skipped or canceled, or has its condition asked, until every job
  that it waits for, directly or through others, has settled.
- When the next job is chosen, none that's ready is overlooked. That a free slot is filled promptly, and the order
  among jobs that are ready, are only tested.
- A job's matches are exactly the jobs that agree with it on the settings that both have.
- A job only fails to start for lack of open files if no other job is running.
- A job is *due* if its `when` and its `if` hold, as they're defined above. One that's due is never
  skipped, and one that isn't never runs. A failure counts however far back it was, for the jobs that wait for it.
- Unless the run is canceled, whether a job is skipped, what its inputs are, and whether its failure is
  tolerated, depend on no job but those that it waits for, directly or through others.
- A condition or an input only reads jobs that have settled, and gets the value that's defined above.
  A settled job's outcome and outputs never change. Turning a job's `::output` lines into its outputs, and
  giving a command its variables, are only tested.
- If a run reaches its report, each cleanup job that's due has passed or failed, even after a cancel. A command
  that the system couldn't start counts as failed.

**Failing and canceling** (src/stage.stet, src/schedule.stet, src/guarantees.stet)

- If `tolerate` is a condition, a job that fails is tolerated exactly when that's true for it, on the values that
  it would get in an `if`. The answer doesn't change whether it's due, or whether it passes. But a template
  that the condition mentions is a prerequisite, so the job can be skipped because of it.
- A tolerated job never counts as failed, and its end leaves its siblings as they were. Its failure counts
  as passed for the templates that need the whole of its own, and as skipped where it's a match. Its outputs
  are hidden from ordinary jobs whose `when` is `success`, though a job that does see them can pass them on.
- Under `fail_fast`, any other failure cancels the siblings that are ready to start, and marks the running
  ones to be stopped. One that's still waiting never starts.
- A job is only canceled in that way, or with the whole run. A cleanup job never is, and no other job is
  started after the run is canceled. That a signal cancels the run is only tested.

**How a run ends** (src/schedule.stet, src/runner.stet)

- Jobs never wait for each other forever: if none is running and none can start, all have settled. At most
  `--jobs` run at once, and the report only comes when every job has settled.
- That a run ends isn't proved. A job with no timeout can run forever. That no outside process can keep a job from
  settling is only tested.
- A job only passes if its command exited with 0 and wasn't stopped. That such a job does pass is only tested.
- A last line with no line ending sets no output unless the command exited with 0, wasn't stopped, and nothing was
  seen to be cut off. Seeing that is only tested, and so is setting the output otherwise.
- A cancel only stops the commands of the jobs that it canceled. Neither a cancel nor a timeout stops a command
  without first checking that it's still running.
- A timeout only stops a command, and leftover or stopped processes are only killed, once the job's count of time has
  run out. That leaves out a job that needed the terminal. That the count is right is only tested, apart from the
  bounds on one turn of the runner's loop in src/turn.stet.
- The verdict is "passed" exactly when the run wasn't canceled and every job passed, was skipped or was
  tolerated, and then no job that was due was left out. It's "failed" exactly when a job failed that wasn't
  tolerated.

These are checked as each pipeline is read: the prerequisites exist and include every template that's
mentioned, no two settings have the same name, and each job has a value for each setting.

The rest is only tested too: timeouts, the log and its limits, the printed report, the exit codes, and that
nothing panics. src/model.tests writes generated pipelines with settings, matches, conditions, inputs and
outputs as files, and compares each step of the schedule with a separate model. Other tests send a signal at
each half second of a run, simulate children that crash or hang, and run the built program under a stream of
Ctrl-Cs, short of open files, with jobs that print through `tee` or leave a helper running, with its log unread
and overflowing, suspended or busy as jobs print, end and time out, with a job's output held by an outsider, on 2,000
real jobs, on 100,000 combinations and on two matched templates of 20,000 jobs, most of them skipped.
