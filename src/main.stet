// matrix PIPELINE
import cli
import io
import system
import ./pipeline_file
import ./plan { Plan }

// Lists the jobs of a pipeline.
data Options { pipeline: cli.File }

Options is cli.Cli { pipeline as "PIPELINE" }

const exit_bad_pipeline: u8 = 2
const exit_lost_output: u8 = 3

fn report_error(exit_code: u8, message: Str) -> u8 {
  io.report(exit_code, "matrix: {system.unquoted_line(message)}")
}

// Returns `exit_code`, unless the text couldn't be printed.
fn print_and_exit(text: Str, exit_code: u8) -> u8 {
  io.write_stdout(text) catch e {
    return report_error(exit_lost_output, "output was lost: {e}")
  }

  exit_code
}

fn job_list(plan: Plan) -> Text {
  var text = ""
  for template in plan.templates {
    for job in template.jobs { text.add("{template.label(job)}\n") }
  }

  text
}

fn main() -> u8 {
  options = cli.read<Options>("matrix") catch e { return cli.report(e) }
  source = io.read(options.pipeline.path()) catch e {
    return report_error(exit_bad_pipeline, "{e}")
  }

  plan = pipeline_file.parse(source) catch e { return report_error(exit_bad_pipeline, "{e}") }
  print_and_exit(job_list(plan), 0)
}
