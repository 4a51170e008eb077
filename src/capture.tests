test "outputs and lines are the same wherever the stream is cut" {
  printed =
    "hello\r\n::output a=1\n ::output b=2\n::output c=x=é\n::output a=\n::output d=last".bytes
  cut = each(0..=printed.size)
  var capture = Capture.new()
  var shown = capture.add(:output, printed[..cut])
  shown += capture.add(:output, printed[cut..])
  shown += capture.end(was_cut_short: false)
  expect shown == ["hello", " ::output b=2"]
  expect capture.outputs == Map<Text, Text>.of_pairs([("a", ""), ("c", "x=é"), ("d", "last")])
  expect not capture.has_bad_output
}

test "standard error sets no outputs, so a shell's trace can't" {
  var capture = Capture.new()
  expect capture.add(:error, "::output a=1\n".bytes) == ["::output a=1"]
  expect capture.outputs.is_empty()
}

test "a malformed output is noticed, and shown" {
  (start, last_byte) = each(("a", u8('b')), ("=", 'b'), ("a b=", 'c'), ("a=", 0), ("a=", 255))
  var capture = Capture.new()
  expect capture.add(:output, concat([marker, start, [last_byte], "\n"])).size == 1
  expect capture.has_bad_output and capture.outputs.is_empty()
}
