// Reads a trace's lines from a file or from standard input.
import io

pub data TraceGrew { name: Text }

pub unique type Trace {
  reader: io.Reader,  // stops at the size that a file had at first
  file: io.File?,     // kept to see if it has grown since
  last_byte: u8? = none,
}

pub fn Trace.open(path: Path) -> Trace { Trace.of_file(io.open(path)) }

pub fn Trace.stdin() -> Trace {
  file = io.open_stdin() else return Trace { reader: io.stdin(), file: none }
  Trace.of_file(file)
}

fn Trace.of_file(take file: io.File) -> Trace { Trace { reader: file.reader(), file } }

pub fn Trace.name(self) -> Str { @reader.name }

// A line ends with LF, CR LF or CR, or at the end of a trace that hasn't grown. On a pipe, the
// byte after a CR may be a long time coming, so the next call drops it if it's an LF.
pub fn Trace.next_line(edit self) -> Text? {
  is_first = @last_byte is none
  var line = List<u8>()
  while @reader.fill(1) > 0 {
    byte = @reader.buffered()[0]
    @reader.skip(1)
    previous = replace(edit @last_byte, byte)
    if previous == '\r' and byte == '\n' { continue }
    if byte is '\n' | '\r' { return decode(line, is_first) }
    line.push(byte)
  }

  // This comes first, since the old end may have cut the last line short.
  if @has_grown() { fail TraceGrew { name: @reader.name } }
  if line.is_empty() { none } else { decode(line, is_first) }
}

fn Trace.has_grown(self) -> Bool {
  @reader.size() is some(old_size) and @file is some(file) and file.size() > old_size
}

// A trace may begin with a byte-order mark.
fn decode(line: [u8], is_first: Bool) -> Text {
  (if is_first { line.strip_prefix("\u{feff}") else line } else { line }).utf8_lossy()
}
