// The prompt.
import io
import screen_io
import terminal
import extra/prompt
import ./completion { complete }
import ./device { Device }
import ./history
import ./session { Session, counts_mismatches }
import ./syntax { lines_of }

const label = "mmio> "

// Runs typed commands until the user leaves. A mistake is reported, and the prompt comes back.
pub fn interact(edit session: Session) {
  claim counts_mismatches(old session, session)
  claim before Session.run(_, _, is_quiet) { not is_quiet }  // The prompt is never quiet.

  Console.print("Type help for the commands. Tab completes a register's name.")

  // The prompt works without its history file, so trouble with that is reported just once.
  var is_saving = true
  entries = history.load() catch e {
    complain("history won't be kept: {e}")
    is_saving = false
    []
  }

  var input = prompt.Input.new(label, entries)
  while not session.has_quit {
    match read_entry(edit input, session.device) {
      :text(entry) => {
        if is_saving { is_saving = remember(entry) }
        run_entry(edit session, entry)
      }
      :interrupted => {}
      :eof => break
    }
  }
}

// Returns false if the entry couldn't be saved.
fn remember(entry: Str) -> Bool {
  history.save(entry) catch e {
    complain("history won't be kept: {e}")
    return false
  }

  true
}

fn read_entry(edit input: prompt.Input, device: Device) -> prompt.LineResult {
  terminal.prompt(screen => with screen_io.ScreenIo = screen {
    input.read(complete: typed => complete(device, typed))
  }) catch terminal.NoTerminal(_) {
    read_plain_line()
  }
}

// For a terminal that can't edit a line, as when TERM is "dumb".
fn read_plain_line() -> prompt.LineResult {
  Stdout.write(label)
  line = io.read_stdin_line(Size.largest()) else return :eof
  :text(line.utf8_lossy())
}

// A paste can have many lines. Like a trace, it stops at a bad one.
fn run_entry(edit session: Session, entry: Str) {
  claim counts_mismatches(old session, session)

  for line in lines_of(entry) {
    if session.has_quit { return }
    output = session.run(line) catch e { return complain(e.message) }
    Stdout.write(output)
  }
}

pub fn complain(message: Str) {
  // The message should follow the output that led to it. If that's lost, main says so at the end.
  _ = Stdout.flush()
  io.print_error("mmio: {message}")
}
