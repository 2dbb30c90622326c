// These tests run the real main on a simulated machine, as do those in end_to_end/.
import system { FakeDisk, FakeEnv }
import unix { FakeStderr }
import server/scenarios { CommandResult, run_command }
import ./end_to_end/helpers { LineEnd, Tail, joined, read_of_rx, run_with_map }

const uart_map: [u8] = embed "../examples/uart.map"
const driver_trace: [u8] = embed "../examples/driver.trace"
const dma_map: [u8] = embed "../examples/dma.map"
const wiped_flag_trace: [u8] = embed "../examples/wiped_flag.trace"
const missed_event_trace: [u8] = embed "../examples/missed_event.trace"

// The machine starts with the examples uart.map and driver.trace.
pub fn with_tool(settings: [Str] = ["HOME=/home/ann"], scene: fn()) {
  files = [("uart.map", uart_map), ("driver.trace", driver_trace)]
  scenarios.run(main, autostart: false, settings: settings, files: files, scene)
}

test "the example trace replays with the values that it recorded" with scenarios {
  with_tool(() => {
    result = run_command("uart.map driver.trace")
    expect result.exit_code == 0 and result.stderr == ""
    expect result.stdout.count("  value ") == 8
  })
}

test "standard input is replayed if no trace is named" with scenarios {
  with_tool(() => {
    expect run_command("uart.map", input: "\r\nread RX\r\n") == CommandResult { stdout: read_of_rx }
    expect run_command("uart.map", input: "") == CommandResult {}
  })
}

test "a replay goes on after a mismatch, and exits with 1" with scenarios {
  with_tool(() => {
    result = run_command("uart.map", input: "read RX = 1\nread RX = 0x4344")
    expect result.exit_code == 1
    expect result.stdout.starts_with(read_of_rx + "  MISMATCH: expected 0x0001\n")
    expect result.stdout.ends_with("  value 0x4344\n")
    expect result.stderr == "mmio: 1 read didn't give the expected value\n"
  })
}

test "a reset doesn't forget the mismatches before it" with scenarios {
  with_tool(() => {
    result = run_command("uart.map", input: "read RX = 1\nread RX = 1\nreset\nread RX = 0x4142")
    expect result.exit_code == 1
    expect result.stderr == "mmio: 2 reads didn't give the expected value\n"
  })
}

test "a replay stops at a bad line, and exits with 2" with scenarios {
  with_tool(() => {
    scenarios.write_file("bad.trace", "read RX\nread XR\nread RX\n")
    expect run_command("uart.map bad.trace") == CommandResult {
      exit_code: 2,
      stdout: read_of_rx,
      stderr: "mmio: bad.trace:2: no register is named 'XR'\n",
    }
  })
}

test "a bad line makes the exit code 2, even after a mismatch" with scenarios {
  with_tool(() => {
    result = run_command("uart.map", input: "read RX = 1\n\n# a comment\noops\n")
    expect result.exit_code == 2
    expect result.stderr == "mmio: standard input:4: 'oops' isn't a command: try help\n"
  })
}

test "a command line without a map is refused" with scenarios {
  with_tool(() => expect run_command("").exit_code == 2)
}

test "standard input follows a trace only with -i, and not after a quit" with scenarios {
  with_tool(() => {
    scenarios.write_file("idle.trace", "# nothing\n")
    scenarios.write_file("quit.trace", "quit\n")
    expect run_command("uart.map idle.trace", input: "read RX") == CommandResult {}
    expect run_command("uart.map quit.trace -i", input: "read RX") == CommandResult {}
    expect run_command("uart.map idle.trace -i", input: "read RX")
      == CommandResult { stdout: read_of_rx }
  })
}

test "a bad or missing file is reported" with scenarios {
  with_tool(() => {
    scenarios.write_file("bad.map", "A 0 4 rw\nB 2 4 rw\n")
    expect run_command("bad.map")
      == CommandResult { exit_code: 2, stderr: "mmio: bad.map:2: B overlaps A on line 1\n" }
    expect run_command(each("gone", "uart.map gone"))
      == CommandResult { exit_code: 2, stderr: "mmio: gone: no such file or folder\n" }
  })
}

test "quit ends a replay" with scenarios {
  with_tool(() => {
    end = each(LineEnd.all).bytes
    expect run_command("uart.map", input: "read RX{end}quit{end}read RX{end}")
      == CommandResult { stdout: read_of_rx }
  })
}

test "the README's example shows the wiped flag" with scenarios {
  stdout = """
    read 2 bytes at 0x0000
      0x0000-0x0001  CSR  bytes 0-1  ->  lanes 0-1  0x010b
      value 0x010b
    write 2 bytes at 0x0000
      0x0000-0x0001  CSR  bytes 0-1  <-  lanes 0-1  0x0105  was 0x010b, now 0x0005
        CSR.MODE 3:1 rw 0x5 -> 0x2
        CSR.DONE 8 w1c 0x1 -> 0x0
      value 0x0105
    read 2 bytes at 0x0000
      0x0000-0x0001  CSR  bytes 0-1  ->  lanes 0-1  0x0005
      value 0x0005
      field CSR.DONE 0x0

    """

  with_tool(() => {
    scenarios.write_file("dma.map", dma_map)
    scenarios.write_file("wiped_flag.trace", wiped_flag_trace)
    expect run_command("dma.map wiped_flag.trace") == CommandResult { stdout }
  })
}

test "the README's quiet example shows the missed event" with scenarios {
  stdout = """
    examples/missed_event.trace:3: read 2 bytes at 0x0003
      0x0003  CTRL    byte 3  ->  lane 0  0x11......
      0x0004  EVENTS  byte 0  ->  lane 1  0x..01      cleared, lost 0x8000 unread
      value 0x0111
    examples/missed_event.trace:5: read 2 bytes at 0x0004
      0x0004-0x0005  EVENTS  bytes 0-1  ->  lanes 0-1  0x0000  cleared
      value 0x0000
      MISMATCH: expected 0x8000
    0x0008-0x0009  RX  fifo  [0x4344 0x4546]

    """

  stderr = "mmio: 1 read didn't give the expected value\n"
  with_tool(() => {
    scenarios.write_file("examples/missed_event.trace", missed_event_trace)
    expect run_command("uart.map examples/missed_event.trace -q")
      == CommandResult { exit_code: 1, stdout, stderr }
  })
}

// Standard output, which appends the rest of the trace as soon as the replay prints something.
shared type Recorder { trace: io.File, rest: List<u8>, printed: Text = "" }

Recorder is Stdout {
  fn write(edit self, data: [u8]) {
    @printed.add(data.utf8_lossy())
    rest = replace(edit @rest, [])
    @trace.add(rest) catch e { panic("{e}") }
  }

  fn flush(self) -> Stdout.flush { :done }
  fn write_unbuffered(self, _data: [u8], _more_ms: Int) -> Stdout.write_unbuffered { :done }
}

test "wherever a recording has got to, only its whole lines are run, and it doesn't pass" (
  tails: [Tail; 4],
  progress: u8,
)
    with Fs, Disk, FileInfo, FileControl = FakeDisk.new(),
      Env = FakeEnv { arguments: ["map", "trace", "-q"], trusts_arguments: true },
      Stderr = FakeStderr.new() {
  recording = joined(["read A = 0x12", "read A = 0x12", "read A = 0x12"], tails)
  cut = Int(progress) % recording.size
  whole_lines = recording[..cut].replace("\r\n", "\n").bytes.count(byte => byte is '\n' | '\r')
  Fs.write_file("map", "A 0 1 rw")
  Fs.write_file("trace", "show\n{recording[..cut]}")
  with Stdout = Recorder { trace: io.open_to_write("trace"), rest: recording.bytes[cut..] } {
    expect main() == 2
    expect Stdout.printed.count(": read ") == whole_lines
    expect Stdout.printed.count("MISMATCH: expected 0x12") == whole_lines
  }

  expect Stderr.bytes.utf8_lossy()
    == "mmio: trace: the trace grew during the replay, so its end wasn't run\n"
}

test "one access treats each register that it crosses by its own behavior" with scenarios {
  map = """
    CTRL 0x00 2 rw 0x1122
    KEY 0x02 1 wo 0x9
    IRQ 0x03 1 w1c 0xf
    ENABLE 0x04 1 w1s 0x81
    ID 0x05 1 ro 0x5a
    EVENTS 0x06 1 rc 0x3
    RX 0x07 2 fifo 0x4142

    """

  input = "write CTRL+1 7 0x3c3c3c3c3c3c3c\nshow\nread 1 7\nset ID 7\n"
  stdout = """
    write 7 bytes at 0x0001
      0x0001  CTRL    byte 1  <-  lane 0  0x3c..  was 0x1122, now 0x3c22
      0x0002  KEY     byte 0  <-  lane 1  0x3c    was 0x09, now 0x3c
      0x0003  IRQ     byte 0  <-  lane 2  0x3c    was 0x0f, now 0x03
      0x0004  ENABLE  byte 0  <-  lane 3  0x3c    was 0x81, now 0xbd
      0x0005  ID      byte 0  <-  lane 4  0x3c    read-only, write ignored
      0x0006  EVENTS  byte 0  <-  lane 5  0x3c    read-only, write ignored
      0x0007  RX      byte 0  <-  lane 6  0x..3c  read-only, write ignored
      value 0x3c3c3c3c3c3c3c
    0x0000-0x0001  CTRL    rw    0x3c22
    0x0002         KEY     wo    0x3c
    0x0003         IRQ     w1c   0x03
    0x0004         ENABLE  w1s   0xbd
    0x0005         ID      ro    0x5a
    0x0006         EVENTS  rc    0x03
    0x0007-0x0008  RX      fifo  [0x4142]
    read 7 bytes at 0x0001
      0x0001  CTRL    byte 1  ->  lane 0  0x3c..
      0x0002  KEY     byte 0  ->  lane 1  0x00    write-only, reads as zeros
      0x0003  IRQ     byte 0  ->  lane 2  0x03
      0x0004  ENABLE  byte 0  ->  lane 3  0xbd
      0x0005  ID      byte 0  ->  lane 4  0x5a
      0x0006  EVENTS  byte 0  ->  lane 5  0x03    cleared
      0x0007  RX      byte 0  ->  lane 6  0x..42  popped, 0 left, lost 0x4100 unread
      value 0x42035abd03003c
    0x0005  ID  ro  0x07

    """

  with_tool(() => expect run_with_map(map, input: input) == CommandResult { stdout })
}

test "a FIFO takes numbers in any base, and a read of either byte pops it" with scenarios {
  map = "RX 0x00 2 fifo 0x4142\n"
  input = "push RX 010 0b1_0000_0001 0X1A\nshow RX\nr RX\nr RX = 1_0\nr RX+1 1\nr RX 1\nr RX = 0\n"
  stdout = """
    pushed 3 to RX, 4 waiting
    0x0000-0x0001  RX  fifo  [0x4142 0x000a 0x0101 0x001a]
    read 2 bytes at 0x0000
      0x0000-0x0001  RX  bytes 0-1  ->  lanes 0-1  0x4142  popped, 3 left
      value 0x4142
    read 2 bytes at 0x0000
      0x0000-0x0001  RX  bytes 0-1  ->  lanes 0-1  0x000a  popped, 2 left
      value 0x000a
    read 1 byte at 0x0001
      0x0001  RX  byte 1  ->  lane 0  0x01..  popped, 1 left, lost 0x0001 unread
      value 0x01
    read 1 byte at 0x0000
      0x0000  RX  byte 0  ->  lane 0  0x..1a  popped, 0 left
      value 0x1a
    read 2 bytes at 0x0000
      0x0000-0x0001  RX  bytes 0-1  ->  lanes 0-1  0x0000  FIFO is empty, reads as zeros
      value 0x0000

    """

  with_tool(() => expect run_with_map(map, input: input) == CommandResult { stdout })
}

test "an access can end at the last address, but not after it" with scenarios {
  map = "TOP 0xfffffffffffffffe 2 rw 0x8001\n"
  input = "write TOP+1 1 0xab\nread 0xfffffffffffffffd 3\nread TOP+1 2\nshow\n"
  stdout = """
    write 1 byte at 0xffffffffffffffff
      0xffffffffffffffff  TOP  byte 1  <-  lane 0  0xab..  was 0x8001, now 0xab01
      value 0xab
    read 3 bytes at 0xfffffffffffffffd
      0xfffffffffffffffd                     (unmapped)             ->  lane 0             reads as all ones
      0xfffffffffffffffe-0xffffffffffffffff  TOP         bytes 0-1  ->  lanes 1-2  0xab01
      value 0xab01ff

    """

  stderr = "mmio: standard input:3: that runs past the end of the 64-bit address space\n"
  with_tool(
    () => expect run_with_map(map, input: input) == CommandResult { exit_code: 2, stdout, stderr }
  )
}

test "with an empty map, everything is unmapped, and a long run is shown as a count"
    with scenarios {
  map = ""
  input = "show\nread 0 16\nread 0 17 = 1\nwrite 0 18 5\n"
  stdout = """
    no registers
    read 16 bytes at 0x0000
      0x0000-0x000f  (unmapped)    ->  lanes 0-15    reads as all ones
      value 0xffffffffffffffffffffffffffffffff
    read 17 bytes at 0x0000
      0x0000-0x0010  (unmapped)    ->  lanes 0-16    reads as all ones
      value 0x[ff*17]
      MISMATCH: expected 0x0000000000000000000000000000000001
    write 18 bytes at 0x0000
      0x0000-0x0011  (unmapped)    <-  lanes 0-17    write ignored
      value 0x[00*17]05

    """

  stderr = "mmio: 1 read didn't give the expected value\n"
  with_tool(
    () => expect run_with_map(map, input: input) == CommandResult { exit_code: 1, stdout, stderr }
  )
}

test "a quit ends the run with its mismatches, even after a reset and with -i" with scenarios {
  map = "RX 0x00 2 fifo 0x4142\n"
  trace = "read RX = 1\nreset\nread RX = 0x4142\nquit\noops\n"
  input = "read RX\n"
  stdout = """
    read 2 bytes at 0x0000
      0x0000-0x0001  RX  bytes 0-1  ->  lanes 0-1  0x4142  popped, 0 left
      value 0x4142
      MISMATCH: expected 0x0001
    every register is back as the map has it
    read 2 bytes at 0x0000
      0x0000-0x0001  RX  bytes 0-1  ->  lanes 0-1  0x4142  popped, 0 left
      value 0x4142

    """

  stderr = "mmio: 1 read didn't give the expected value\n"
  with_tool(
    () => expect run_with_map(map, "dev.map driver.trace -i", trace, input: input)
      == CommandResult { exit_code: 1, stdout, stderr }
  )
}
