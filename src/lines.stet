// What a line is, in a map, a trace or an entry at the prompt. It ends with LF, CR LF or CR. An
// `io.Reader` only knows the first two, so its `read_line` isn't used.

const line_ends = ascii_set("\r\n")

// Splits bytes into lines as they arrive.
pub type Splitter { unfinished: List<u8> = [], follows_cr: Bool = false }

pub fn Splitter.new() -> Splitter { Splitter {} }

// Takes the bytes as far as the first line end. Returns how many it took, and the line if one
// ended. A CR ends its line at once, since on a pipe the next byte may be a long time coming. If
// that's an LF, the next call drops it.
pub fn Splitter.add(edit self, bytes: [u8]) -> (Size, Text?) {
  require not bytes.is_empty()
  claim 0 < result.0 <= bytes.size

  if replace(edit @follows_cr, false) and bytes[0] == '\n' { return (1, none) }
  end = bytes.find_in(line_ends) else bytes.size
  @unfinished.extend(bytes[..end])
  if end == bytes.size { return (end, none) }
  @follows_cr = bytes[end] == '\r'
  (end + 1, @end_line())
}

// At the end of the input, returns a last line that has no line end.
pub fn Splitter.finish(edit self) -> Text? {
  if @unfinished.is_empty() { none } else { @end_line() }
}

fn Splitter.end_line(edit self) -> Text {
  line = @unfinished.utf8_lossy()
  @unfinished.clear()
  line
}

// Splits text that has all arrived.
pub fn lines_of(text: Str) -> List<Text> {
  var splitter = Splitter.new(), lines = List<Text>(), at = 0
  while at < text.size {
    (taken, ended) = splitter.add(text.bytes[at..])
    at += taken
    if take ended is some(line) { lines.push(line) }
  }

  if splitter.finish() is some(line) { lines.push(line) }
  lines
}

// Drops just the last line's end, and leaves any others.
pub fn without_line_end(bytes: [u8]) -> [u8] {
  without_lf = bytes.strip_suffix("\n") else bytes
  without_lf.strip_suffix("\r") else without_lf
}

// For the start of a map, a trace or an entry at a plain prompt. Anywhere else, a mark is just a
// character of its line.
pub fn without_byte_order_mark(text: Str) -> Str { text.trim_prefix("\u{feff}") }

expect lines_of("a\r\nb\r\rc\nd") == ["a", "b", "", "c", "d"]
expect lines_of("a{each("", "\n", "\r\n", "\r")}") == ["a"]
expect without_line_end("a\rb{each("", "\n", "\r\n", "\r")}") == "a\rb".bytes
expect without_line_end("a\r\r\n") == "a\r".bytes
expect without_byte_order_mark("\u{feff}\u{feff}a") == "\u{feff}a"
