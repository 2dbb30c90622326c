// The prompt.
import io
import screen_io
import terminal
import extra/prompt
import ./completion { complete }
import ./device { Device }
import ./errors { complain }
import ./history { History }
import ./lines { lines_of, without_byte_order_mark, without_line_end }
import ./session { Session, counts_mismatches }
import ./syntax { Mistake }

const label = "mmio> "

// Without line editing, a terminal keeps 4,095 bytes of a line and silently drops the rest.
const max_plain_line_bytes = 4094

// Runs typed commands until the user leaves. A mistake is reported, and the prompt comes back.
pub fn interact(edit session: Session) {
  claim counts_mismatches(old session, session)
  claim before Session.run(_, _, is_quiet) { not is_quiet }  // The prompt is never quiet.

  Console.print("Type help for the commands. Tab completes a register's name.")

  var history = History.new()
  var input = prompt.Input.new(label, history.recall())
  while not session.has_quit {
    typed = read_entry(edit input, session.device) catch Mistake { message } {
      complain(message)
      continue
    }

    match typed {
      :text(entry) => {
        history.remember(entry)
        run_entry(edit session, entry)
      }
      :interrupted => {}
      :eof => break
    }
  }
}

fn read_entry(edit input: prompt.Input, device: Device) -> prompt.LineResult {
  terminal.prompt(screen => with screen_io.ScreenIo = screen {
    input.read(complete: typed => complete(device, typed))
  }) catch terminal.NoTerminal(_) {
    read_plain_line()
  }
}

// For a terminal that can't edit a line, as when TERM is "dumb". Its limit is on all that comes
// before an LF, so that's one entry, even if it has CRs that `run_entry` will split it at.
fn read_plain_line() -> prompt.LineResult {
  Stdout.write(label)
  bytes = read_raw_line()
  if bytes.is_empty() { return :eof }
  line = without_line_end(bytes)
  if line.size > max_plain_line_bytes {
    limit = "this terminal only takes lines of up to {max_plain_line_bytes.with_commas()} bytes"
    fail Mistake { message: "that line may have been cut: {limit}" }
  }

  :text(without_byte_order_mark(line.utf8_lossy()))
}

// Returns the bytes as far as an LF or the end of the input. `io.read_stdin_line` would drop a
// byte-order mark, which counts toward the terminal's limit too.
fn read_raw_line() -> List<u8> {
  var bytes = List<u8>()
  while bytes.last() != '\n' {
    match Stdin.read(1) {
      :ok(byte) => bytes.append(byte)
      :closed => break
      :failed(reason) => fail io.Error { path: "standard input", reason }
      :timed_out | :canceled | :malformed => fail io.Error {
        path: "standard input",
        reason: :canceled,
      }
    }
  }

  bytes
}

// A paste can have many lines. Like a trace, it stops at a bad one.
fn run_entry(edit session: Session, entry: Str) {
  claim counts_mismatches(old session, session)

  for line in lines_of(entry) {
    if session.has_quit { return }
    reply = session.run(line) catch e { return complain(e.message) }
    Stdout.write(reply.text)
  }
}
