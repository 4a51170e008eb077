// Splits what a job prints into lines, and picks out those that set its outputs.
import streams { LineReader }
import system
import ./plan

const marker = "::output "

pub type Stream = output | error

pub type Capture {
  output_lines: LineReader,
  error_lines: LineReader,
  pub readonly outputs: Map<Text, Text> = Map(),
  // Whether a line began with the marker, but didn't go on as NAME=VALUE.
  pub readonly has_bad_output: Bool = false,
}

pub fn Capture.new() -> Capture {
  Capture {
    output_lines: LineReader.new(system.no_limit),
    error_lines: LineReader.new(system.no_limit),
  }
}

// Returns the lines to show, of those that these bytes complete.
pub fn Capture.add(edit self, stream: Stream, take bytes: List<u8>) -> List<List<u8>> {
  @read(stream, bytes, has_ended: false, sets_outputs: stream is :output)
}

// Returns the last line of each stream, if it had no line ending. If the command was cut short,
// that may be half of a line, so it sets no output.
pub fn Capture.end(edit self, was_cut_short: Bool) -> List<List<u8>> {
  claim if was_cut_short {
    identical(@outputs, old @outputs) and @has_bad_output == old @has_bad_output
  }

  @read(:output, [], has_ended: true, sets_outputs: not was_cut_short)
    + @read(:error, [], has_ended: true, sets_outputs: false)
}

fn Capture.read(
  edit self,
  stream: Stream,
  take bytes: List<u8>,
  has_ended: Bool,
  sets_outputs: Bool,
) -> List<List<u8>> {
  claim sets_outputs
    or (identical(@outputs, old @outputs) and @has_bad_output == old @has_bad_output)

  edit reader = if stream is :output { @output_lines } else { @error_lines }
  var shown = List<List<u8>>()
  while reader.next_from_buffer(edit bytes, has_ended) catch _ { panic("a line has no limit") } {
    line = reader.line()
    if sets_outputs and line.strip_prefix(marker) is some(assignment) {
      if parse_assignment(assignment) is some((name, value)) {
        @outputs[name] = value
        continue
      }

      @has_bad_output = true
    }

    shown.push(line)
  }

  shown
}

// The value has to be fit for a variable, so it can't have a NUL.
fn parse_assignment(bytes: [u8]) -> (Str, Str)? {
  (name, some(value)) = (try bytes.utf8()).cut('=') else return none
  if plan.is_name(name) and not value.has(0) { (name, value) } else { none }
}
