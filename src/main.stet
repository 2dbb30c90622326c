// mmio MAP [TRACE] [-i] [-q]
must be proved
must only panic explicitly

import cli
import io
import screen_io
import system
import terminal
import ./device { Device }
import ./errors { complain }
import ./lines { lines_of, without_byte_order_mark }
import ./register_map
import ./session { Session, a_comparison_failed, counts_mismatches }
import ./shell
import ./syntax { Mistake }
import ./trace { Trace, TraceGrew }

// Only a command reaches the registers, so completion or a report can't fire a side effect.
claim never uses Device.read except [Session.run]
claim never uses Device.write except [Session.run]

// No error of ours passes an escape character to the terminal. Standard error is otherwise only
// used by the libraries that refuse a command line and draw the prompt.
claim before io.print_error(text) { not text.bytes.has(0x1b) }
claim never uses Log except [io.print_error, cli.report, terminal.prompt, screen_io.ScreenIo]

// Shows how a driver's accesses land on a device's registers.
data Options {
  map: cli.File,      // the register map
  trace: cli.File?,   // commands to replay, in place of standard input
  interactive: Bool,  // go on to the prompt after the trace

  // in a replay, print only show, help and the accesses that mismatch,
  // touch unmapped bytes or lose bits (with their line numbers)
  quiet: Bool,
}

Options is cli.Cli {
  map as "MAP", trace as "TRACE", interactive as "-i --interactive", quiet as "-q --quiet"
}

// A line of a map or a trace that was refused.
type BadLine { file: Text, line_number: Int, message: Text }

fn load(path: Path) -> Session {
  claim if succeeds { result.mismatches == 0 }

  reader = io.reader(path)
  file = copy reader.name
  lines = lines_of(without_byte_order_mark(reader.read_all().utf8_lossy()))
  device = register_map.parse(lines) catch e {
    fail BadLine { file, line_number: e.line_number, message: e.message }
  }

  Session.new(device)
}

// Stops at a bad line, since the rest would run against a device in the wrong state.
fn replay(edit session: Session, take trace: Trace, is_quiet: Bool) {
  claim counts_mismatches(old session, session)

  // Every line that's run has its place in the trace as its number, from 1, whatever it holds.
  claim never uses Session.run except [replay_line]
  claim before replay_line(_, _, _, number, _) { number == replay_line.calls.size + 1 }
  claim before replay_line(_, line, _, number, _) {
    number == Trace.next_line.calls.size
      and last Trace.next_line returned some(latest)
      and latest == line
  }

  var line_number = 0
  while not session.has_quit and trace.next_line() is some(line) {
    line_number += 1
    replay_line(edit session, line, trace.name(), line_number, is_quiet)
  }
}

fn replay_line(edit session: Session, line: Str, file: Str, line_number: Int, is_quiet: Bool) {
  // What a quiet line must report is printed with its number, and other output with nothing in
  // front.
  claim Session.run.calls.size == 1 and Stdout.write.calls.size <= 1
  claim before Session.run(_, text, quiet) { text == line and quiet == is_quiet }
  claim after Session.run(_, _, _) returned reply {
    if is_quiet and (old session).must_report(line) {
      Stdout.write(with_origin(file, line_number, reply.text)) called
    } else {
      Stdout.write(reply.text) called
    }
  }

  reply = session.run(line, is_quiet) catch Mistake { message } {
    fail BadLine { file, line_number, message }
  }

  if is_quiet and reply.is_finding {
    Stdout.write(with_origin(file, line_number, reply.text))
  } else {
    Stdout.write(reply.text)
  }
}

// The name's control characters are escaped, so that a terminal won't act on them.
fn with_origin(file: Str, line_number: Int, output: Str) -> Text {
  claim result.ends_with(":{line_number}: {output}")

  "{system.unquoted_line(file)}:{line_number}: {output}"
}

fn run(options: Options) -> u8 {
  claim if succeeds {
    result == if a_comparison_failed() { 1 } else { 0 }
  }

  claim before replay_line(_, _, _, _, is_quiet) { is_quiet == options.quiet }

  var session = load(options.map.path())
  if options.trace is some(file) { replay(edit session, Trace.open(file.path()), options.quiet) }
  if (options.trace is none or options.interactive) and not session.has_quit {
    if Terminal.is_terminal(:input) {
      shell.interact(edit session)
    } else {
      replay(edit session, Trace.stdin(), options.quiet)
    }
  }

  // Stating this here makes the proof much quicker.
  prove (session.mismatches != 0) == a_comparison_failed()
  if session.mismatches == 0 { return 0 }
  complain("{session.mismatches.with_noun("read", "reads")} didn't give the expected value")
  1
}

fn main() -> u8 {
  // A run that had a mismatch never looks like a success.
  claim if result == 0 { not a_comparison_failed() }

  // Unless output was lost, the exit code is the run's own, or 2 if that failed.
  claim cli.read never returned _ or run called
  claim after run(_) returned code { result == code or Stdout.flush returned :failed(_) }
  claim run never failed or result == 2 or Stdout.flush returned :failed(_)

  // The exit code only tells how the trace went if the whole report was written.
  claim if run called and result <= 2 {
    after Stdout.write(_) returned _ { Stdout.flush returned :done }
  }

  options = cli.read<Options>("mmio") catch e { return cli.report(e) }
  code = run(options) catch e {
    complain(match e {
      BadLine(bad) => "{bad.file}:{bad.line_number}: {bad.message}"
      TraceGrew(grown) => "{grown.name}: the trace grew during the replay, so its end wasn't run"
      io.Error(error) => "{error.unquoted()}"
      screen_io.Interrupted(_) => "interrupted"
      system.FsError(error) => "can't use the terminal: {error}"
    })

    2
  }

  // The runtime has these codes for lost output too, but only checks when main returns 0.
  match Stdout.flush() {
    :done => code
    :failed(:closed) => 141
    :failed(reason) => {
      complain("some output was lost: {reason}")
      101
    }
  }
}
