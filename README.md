# matrix

Checks one project on many combinations of platform, version and options. It expands each job template
into those combinations, runs the jobs side by side as their prerequisites finish, and prints a grid of
outcomes and one verdict.

    stet build -o tmp/matrix
    tmp/matrix --list examples/release.json     # prints the jobs, and runs nothing
    tmp/matrix --jobs 4 examples/release.json   # the default is one job for each CPU

What the jobs print goes to standard error, with each line labeled. The report goes to standard output:

    version  passed

    test          python=3.12  python=3.13  python=3.14
      os=linux    passed       passed       passed
      os=mac      -            passed       tolerated
      os=windows  -            passed       -

    publish  passed
    alert    skipped
    tidy     passed

    tolerated test (os=mac, python=3.14): exit code 1
    Verdict: passed (8 passed, 1 tolerated, 1 skipped)

It exits with 0 if the run passed, 1 if it failed, 2 for a mistake in the pipeline or the options (and
then nothing has run), and 3 if the report couldn't be written. A canceled run ends by its signal.

## The pipeline file

It's JSON, with the templates by name under `"templates"`, as in
[examples/release.json](examples/release.json). It can run any command, so trust it as you would a
script. Only `run` is required.

| Field | Meaning |
|-|-|
| `run` | The command, for `sh -e`, in the current folder. |
| `matrix` | The values of each setting. A job gets the setting `os` as `$MATRIX_OS`. |
| `include` | More combinations, each with a value for every setting. It can be used without `matrix`. |
| `exclude` | Patterns such as `{"os": "mac"}`. A combination that matches one is dropped, even an included one. |
| `needs` | The prerequisites: templates whose jobs must all settle first. One that's mentioned in `if` or `inputs` is a prerequisite too. |
| `when` | `success` (the default): every prerequisite passed, and nothing before them failed. `failure`: a prerequisite failed, or something before it did. `always`: either way. |
| `if` | A further condition, asked for each combination. The job is skipped if it's false. |
| `inputs` | Variables for the command, as in `{"VERSION": "version.outputs.number"}`. |
| `tolerate` | `true`, or patterns. These jobs may fail without canceling anything or failing the run. |
| `fail_fast` | A failure cancels the template's other jobs, unless this is `false`. |
| `cleanup` | With `true`, these jobs are never canceled, and `when` defaults to `always`. |
| `timeout_seconds` | A job that runs longer is stopped, and fails. There's no limit by default. |

A job sets an output by printing the line `::output NAME=VALUE`. Inputs and conditions can use these values:

| Value | Meaning |
|-|-|
| `'text'` | Itself. Write `''` for a quote. |
| `matrix.os` | This job's setting. |
| `build.outputs.file` | An output, or empty text if it was never set. If `build` has a matrix, it comes from the jobs that agree with this one on the settings that both have, with one line for each different value. |
| `build.result` | `failed` if any of its jobs did, or else `canceled` if any was, `skipped` if all were, and otherwise `passed`. A tolerated failure counts as passed. In `if`, it needs `when` to be `failure` or `always`. |

A condition compares them as text with `==` and `!=`, and has `not`, `and`, `or` and parentheses, as in
`matrix.os != 'mac' and version.outputs.channel == 'stable'`.

Ctrl-C, SIGTERM or SIGHUP cancels the run. Running jobs get SIGTERM, and SIGKILL five seconds later.
Cleanup jobs still run, once their prerequisites have stopped, however many of those signals come.
`Ctrl-\` or SIGKILL ends everything at once, with no cleanup.

## What's proved, and what's tested

These are proved of the code that expands matrices and schedules jobs, for any pipeline and any order of
events:

- A matrix expands to each combination that survives the exclusions, exactly once, and to nothing else.
- No job is handed out to start twice, or before all of its prerequisites have settled. When none is
  handed out, no job is ready.
- A condition or an input only reads a template whose jobs have all settled, and a settled job's outcome
  never changes.
- A tolerated job never counts as failed, and its end leaves its siblings as they were.
- A job is only canceled with the whole run, or by a sibling's failure that wasn't tolerated. A cleanup
  job never is, and no other job starts after the run is canceled.
- The verdict is "passed" exactly when the run wasn't canceled and every job passed, was skipped or was
  tolerated. It's "failed" exactly when a job failed that wasn't tolerated.

That the prerequisites include every template that's mentioned is checked as each pipeline is read.

The rest is only tested: reading the file into templates and jobs, refusing cycles, that every run comes to
an end, what `when` and `if` decide, passing outputs, starting and stopping the real commands, signals, the
grid and the exit codes. The tests compare the schedule with a separate model, simulate children that crash
or hang, and run the built program on 2,000 real jobs and on 100,000 combinations.
