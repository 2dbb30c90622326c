// Reads a trace's lines from a file or from standard input.
import io
import ./lines { Splitter, without_byte_order_mark }

pub data TraceGrew { name: Text }

pub unique type Trace {
  reader: io.Reader,  // stops at the size that a file had at first
  file: io.File?,     // kept to see if it has grown since
  splitter: Splitter = Splitter.new(),
  is_at_start: Bool = true,
}

pub fn Trace.open(path: Path) -> Trace { Trace.of_file(io.open(path)) }

pub fn Trace.stdin() -> Trace {
  file = io.open_stdin() else return Trace { reader: io.stdin(), file: none }
  Trace.of_file(file)
}

fn Trace.of_file(take file: io.File) -> Trace { Trace { reader: file.reader(), file } }

pub fn Trace.name(self) -> Str { @reader.name }

pub fn Trace.next_line(edit self) -> Text? {
  line = try @read_line()
  if replace(edit @is_at_start, false) { without_byte_order_mark(line) } else { line }
}

// Unlike a map, a trace isn't read whole, since a piped line is answered as soon as it ends.
fn Trace.read_line(edit self) -> Text? {
  while @reader.fill(1) > 0 {
    (taken, line) = @splitter.add(@reader.buffered())
    @reader.skip(taken)
    if line is not none { return line }
  }

  // This comes first, since the old end may have cut the last line short.
  if @has_grown() { fail TraceGrew { name: @reader.name } }
  @splitter.finish()
}

fn Trace.has_grown(self) -> Bool {
  @reader.size() is some(old_size) and @file is some(file) and file.size() > old_size
}
