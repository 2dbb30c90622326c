// These tests run the real main on a simulated machine. They cover the command line, how a replay
// ends and its exit code. end_to_end/ has a file of such tests for each other subject.
import system { FakeDisk, FakeEnv }
import unix { FakeStderr }
import server/scenarios { CommandResult, run_command }
import ./end_to_end/helpers { LineEnd, Tail, joined, read_of_rx, run_with_map }

const uart_map: [u8] = embed "../examples/uart.map"
const driver_trace: [u8] = embed "../examples/driver.trace"

// The machine starts with the examples uart.map and driver.trace.
pub fn with_tool(settings: [Str] = ["HOME=/home/ann"], scene: fn()) {
  files = [("uart.map", uart_map), ("driver.trace", driver_trace)]
  scenarios.run(main, autostart: false, settings: settings, files: files, scene)
}

test "a command line without a map is refused" with scenarios {
  with_tool(() => expect run_command("").exit_code == 2)
}

test "a bad or missing file is reported" with scenarios {
  with_tool(() => {
    scenarios.write_file("bad.map", "A 0 4 rw\nB 2 4 rw\n")
    expect run_command("bad.map")
      == CommandResult { exit_code: 2, stderr: "mmio: bad.map:2: B overlaps A on line 1\n" }
    expect run_command(each("gone", "uart.map gone"))
      == CommandResult { exit_code: 2, stderr: "mmio: gone: no such file or folder\n" }
  })
}

test "standard input is replayed if no trace is named" with scenarios {
  with_tool(() => {
    expect run_command("uart.map", input: "\r\nread RX\r\n") == CommandResult { stdout: read_of_rx }
    expect run_command("uart.map", input: "") == CommandResult {}
  })
}

test "standard input follows a trace only with -i, and not after a quit" with scenarios {
  with_tool(() => {
    scenarios.write_file("idle.trace", "# nothing\n")
    scenarios.write_file("quit.trace", "quit\n")
    expect run_command("uart.map idle.trace", input: "read RX") == CommandResult {}
    expect run_command("uart.map quit.trace -i", input: "read RX") == CommandResult {}
    expect run_command("uart.map idle.trace -i", input: "read RX")
      == CommandResult { stdout: read_of_rx }
  })
}

test "quit ends a replay" with scenarios {
  with_tool(() => {
    end = each(LineEnd.all).bytes
    expect run_command("uart.map", input: "read RX{end}quit{end}read RX{end}")
      == CommandResult { stdout: read_of_rx }
  })
}

test "a quit ends the run with its mismatches, even after a reset and with -i" with scenarios {
  map = "RX 0x00 2 fifo 0x4142\n"
  trace = "read RX = 1\nreset\nread RX = 0x4142\nquit\noops\n"
  input = "read RX\n"
  stdout = """
    read 2 bytes at 0x0000
      0x0000-0x0001  RX  bytes 0-1  ->  lanes 0-1  0x4142  popped, 0 left
      value 0x4142
      MISMATCH: expected 0x0001
    every register is back as the map has it
    read 2 bytes at 0x0000
      0x0000-0x0001  RX  bytes 0-1  ->  lanes 0-1  0x4142  popped, 0 left
      value 0x4142

    """

  stderr = "mmio: 1 read didn't give the expected value\n"
  with_tool(
    () => expect run_with_map(map, "dev.map driver.trace -i", trace, input: input)
      == CommandResult { exit_code: 1, stdout, stderr }
  )
}

test "a replay goes on after a mismatch, and exits with 1" with scenarios {
  with_tool(() => {
    result = run_command("uart.map", input: "read RX = 1\nread RX = 0x4344")
    expect result.exit_code == 1
    expect result.stdout.starts_with(read_of_rx + "  MISMATCH: expected 0x0001\n")
    expect result.stdout.ends_with("  value 0x4344\n")
    expect result.stderr == "mmio: 1 read didn't give the expected value\n"
  })
}

test "a reset doesn't forget the mismatches before it" with scenarios {
  with_tool(() => {
    result = run_command("uart.map", input: "read RX = 1\nread RX = 1\nreset\nread RX = 0x4142")
    expect result.exit_code == 1
    expect result.stderr == "mmio: 2 reads didn't give the expected value\n"
  })
}

test "a replay stops at a bad line, and exits with 2" with scenarios {
  with_tool(() => {
    scenarios.write_file("bad.trace", "read RX\nread XR\nread RX\n")
    expect run_command("uart.map bad.trace") == CommandResult {
      exit_code: 2,
      stdout: read_of_rx,
      stderr: "mmio: bad.trace:2: no register is named 'XR'\n",
    }
  })
}

test "a bad line makes the exit code 2, even after a mismatch" with scenarios {
  with_tool(() => {
    result = run_command("uart.map", input: "read RX = 1\n\n# a comment\noops\n")
    expect result.exit_code == 2
    expect result.stderr == "mmio: standard input:4: 'oops' isn't a command: try help\n"
  })
}

// Standard output, which appends the rest of the trace as soon as the replay prints something.
shared type Recorder { trace: io.File, rest: List<u8>, printed: Text = "" }

Recorder is Stdout {
  fn write(edit self, data: [u8]) {
    @printed.add(data.utf8_lossy())
    rest = replace(edit @rest, [])
    @trace.add(rest) catch e { panic("{e}") }
  }

  fn flush(self) -> Stdout.flush { :done }
  fn write_unbuffered(self, _data: [u8], _more_ms: Int) -> Stdout.write_unbuffered { :done }
}

test "wherever a recording has got to, only its whole lines are run, and it doesn't pass" (
  tails: [Tail; 4],
  progress: u8,
)
    with Fs, Disk, FileInfo, FileControl = FakeDisk.new(),
      Env = FakeEnv { arguments: ["map", "trace", "-q"], trusts_arguments: true },
      Stderr = FakeStderr.new() {
  recording = joined(["read A = 0x12", "read A = 0x12", "read A = 0x12"], tails)
  cut = Int(progress) % recording.size
  whole_lines = recording[..cut].replace("\r\n", "\n").bytes.count(byte => byte is '\n' | '\r')
  Fs.write_file("map", "A 0 1 rw")
  Fs.write_file("trace", "show\n{recording[..cut]}")
  with Stdout = Recorder { trace: io.open_to_write("trace"), rest: recording.bytes[cut..] } {
    expect main() == 2
    expect Stdout.printed.count(": read ") == whole_lines
    expect Stdout.printed.count("MISMATCH: expected 0x12") == whole_lines
  }

  expect Stderr.bytes.utf8_lossy()
    == "mmio: trace: the trace grew during the replay, so its end wasn't run\n"
}
