// What's shown on standard error. Lines are kept until their reader takes them, so that one who
// doesn't, such as a pager, can't hold up the run.
import exec
import io
import net
import tasks
import unix

// How many bytes of unread lines are kept before jobs have to wait: 64 MB of theirs, without
// prefixes, and room for the runner's own.
const max_unread = 65 << 20

// Lines are labeled in batches of about this size, and a turn at writing ends after so many.
const batch_size = 64 << 10
const batches_per_turn = 256

// Lines that arrived together, each with its line ending. They're only given their prefix and made
// fit to show as they're written, since that may make them far longer.
type Passage { prefix: Text, lines: List<u8> }

// Bytes that are ready for standard error, and how many of them it has taken.
type Batch { bytes: List<u8> = [], sent: Size = 0 }

Batch is Stderr {
  fn write(edit self, bytes: [u8]) -> Stderr.write {
    @bytes.extend(bytes)
    :done
  }
}

pub type Backlog {
  // Standard error, unless it couldn't be opened in a way that never blocks.
  stream: net.ConnId?,
  passages: Deque<Passage> = Deque(),
  // The size of the passages' lines.
  size: Size = 0,
  batch: Batch = Batch {},
}
  claim @size == @passages.items().sum(passage => passage.lines.size)

pub fn Backlog.new() -> Backlog {
  Backlog { stream: if Exec.standard_stream(:error) is :ok(stream) { stream } else { none } }
}

pub fn Backlog.add(edit self, prefix: Str, lines: [List<u8>]) {
  if lines.is_empty() { return }
  passage = Passage { prefix, lines: concat([lines.join("\n"), "\n"]) }
  @size += passage.lines.size
  @passages.push_back(passage)
}

pub fn Backlog.note(edit self, message: Str) { @add("", [message.bytes]) }

pub fn Backlog.is_empty(self) -> Bool { @passages.is_empty() and @batch.is_sent() }

pub fn Backlog.is_full(self) -> Bool { @size > max_unread }

// A job that ends hands over what's left in its pipes, so many short ones can get this far.
pub fn Backlog.is_overflowing(self) -> Bool { @size > 2 * max_unread }

// Writes what standard error has room for. If it's closed, the lines have nowhere to go.
pub fn Backlog.write_some(edit self) {
  for _ in 0..batches_per_turn {
    if @is_empty() { return }
    if @batch.is_sent() { @batch = @next_batch() }
    count = send(@stream, @batch.bytes[@batch.sent..]) else {
      self = Backlog { stream: @stream }
      return
    }

    @batch.sent += count
    if not @batch.is_sent() { return }
  }
}

// Waits until there's something to write, and room for it.
pub fn Backlog.wait(self) {
  if @is_empty() {
    _ = tasks.sleep(forever)
  } else if @stream is some(stream) {
    _ = Net.wait_for_any([], [stream])
  }
}

fn Batch.is_sent(self) -> Bool { @sent == @bytes.size }

fn Backlog.next_batch(edit self) -> Batch {
  var batch = Batch {}
  while batch.bytes.size < batch_size and @passages.pop_front() is some(passage) {
    @size -= passage.lines.size
    text = passage.lines.utf8_lossy()
    labeled = passage.prefix + text.trim_suffix("\n").replace("\n", "\n{passage.prefix}")

    // This escapes whatever a terminal would act on, apart from colors.
    with Stderr = edit batch { io.print_error(labeled) }
  }

  batch
}

// Returns how many of the bytes were taken, or none if no more can be.
fn send(stream: net.ConnId?, bytes: [u8]) -> Size? {
  if stream is some(open) {
    if Net.write_some(open, bytes) is :sent(count) { count } else { none }
  } else {
    if Stderr.write(bytes) is :done { bytes.size } else { none }
  }
}
