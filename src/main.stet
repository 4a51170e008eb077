// matrix [--jobs N] [--list] PIPELINE
import cli
import io
import sockets
import system
import unix
import ./pipeline_file
import ./report
import ./runner

// Runs a pipeline's jobs on each combination of their settings.
data Options {
  pipeline: cli.File,
  jobs: runner.JobCount?,  // run at most N jobs at once (default: one for each CPU)
  list: Bool,              // print the jobs, and run nothing
}

Options is cli.Cli { pipeline as "PIPELINE", jobs as "-j --jobs N" }

const exit_failed: u8 = 1
const exit_bad_pipeline: u8 = 2
const exit_lost_output: u8 = 3

fn report_error(exit_code: u8, message: Str) -> u8 {
  io.report(exit_code, "matrix: {system.unquoted_line(message)}")
}

// Returns `exit_code`, unless the text couldn't be printed.
fn print_output(text: Str, exit_code: u8) -> u8 {
  io.write_stdout(text) catch e {
    return report_error(exit_lost_output, "output was lost: {e}")
  }

  exit_code
}

fn main() -> u8 {
  options = cli.read<Options>("matrix") catch e { return cli.report(e) }
  source = io.read(options.pipeline.path()) catch e {
    return report_error(exit_bad_pipeline, "{e}")
  }

  plan = pipeline_file.parse(source) catch e { return report_error(exit_bad_pipeline, "{e}") }
  if options.list { return print_output(report.job_list(plan), 0) }

  max_running = options.jobs else Process.cpu_count()
  finished = sockets.receive_signals(
    [:int, :term, :hup, :cont],
    signals => runner.run(plan, max_running, signals),
  )
  exit_code = if finished.schedule.verdict() is :passed { 0 } else { exit_failed }
  final_code = print_output(report.outcomes(finished.schedule, finished.problems), exit_code)

  // Shells expect a program to end by the signal that it received.
  if finished.signal is some(signal) { Signals.exit_with_signal(signal) }
  final_code
}
