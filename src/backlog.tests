import ./capture { Capture }

// Bytes that can be changed on their way to the screen, and parts of characters.
type Byte = u8 where it is 0 | 0x1b | '\r' | '\n' | 'a' | 0x80 | 0xa9 | 0xc3 | 0xe2 | 0xf0 | 0xff

test "whatever bytes a job prints, they take no more of the log than that, and show line by line" (
  chunks: List<List<Byte>>,
) {
  var capture = Capture.new(), log = Backlog { stream: none }, printed = List<u8>()
  for chunk in chunks + [['\n']] {
    bytes = chunk.map(byte => u8(byte))
    printed += bytes
    log.add("[a] | ", capture.add(:output, bytes))
  }

  expect log.size <= printed.size

  var expected = Batch {}
  for line in printed[..printed.size - 1].split('\n') {
    text = (line.strip_suffix("\r") else line).utf8_lossy()
    with Stderr = edit expected { io.print_error("[a] | {text}") }
  }

  // A line's own last CR does no harm, and is only escaped if no other line arrived after it.
  expect log.next_batch().bytes.replace("\\x0d\n", "\r\n")
    == expected.bytes.replace("\\x0d\n", "\r\n")
}
