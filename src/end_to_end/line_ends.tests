// Where a line ends and what number it has, in a map, a trace or a pipe.
import server/scenarios { CommandResult, becomes_true, run_command, start_command }
import ../main { with_tool }
import ./helpers { Tail, joined, narrow_fifo_map, read_of_rx, run_with_map }

test "a comment ends at a CR, so the lines after it still count" with scenarios {
  with_tool(() => {
    scenarios.write_file("cr.map", "# a port\rRX 8 2 fifo 0x4142 0x4344 0x4546\r")
    expect run_command("uart.map", input: "# recorded\rread RX = 1\r").exit_code == 1
    expect run_command("cr.map", input: "read 8 2") == CommandResult { stdout: read_of_rx }
  })
}

test "comments and line ends never change what a run does" (tails: [Tail; 4]) with scenarios {
  map_lines = ["", "A 0 1 rc 5", "", "RX 1 1 fifo 1 2"]
  trace_lines = ["", "read 0 2", "read RX = 9", "", "show", "oops", "read A"]
  with_tool(() => {
    scenarios.write_file("plain.map", map_lines.join("\n"))
    scenarios.write_file("other.map", joined(map_lines, tails))
    plain = run_command("plain.map", input: trace_lines.join("\n"))
    expect plain.stderr == "mmio: standard input:6: 'oops' isn't a command: try help\n"
    expect run_command("other.map", input: joined(trace_lines, tails)) == plain
  })
}

test "a map's lines are counted however they end" with scenarios {
  map = "# a port\r\r\nA 0 4 rw\n\r\rB 3 1 ro\r\n"
  input = "show\n"
  stderr = "mmio: dev.map:6: B overlaps A on line 3\n"
  with_tool(() => expect run_with_map(map, input: input) == CommandResult { exit_code: 2, stderr })
}

test "-q counts blank lines and comments, however they end" (tails: [Tail; 4]) with scenarios {
  trace = joined(["", "read RX = 1", "read RX", "", "", "r RX = 2", "quit", "r RX = 3"], tails)
  with_tool(() => {
    headings = run_with_map(narrow_fifo_map, "dev.map driver.trace -q", trace).stdout
      .lines()
      .filter(line => not line.starts_with(" "))
      .join("\n")
    expect headings
      == "driver.trace:2: read 1 byte at 0x0006\ndriver.trace:6: read 1 byte at 0x0006"
  })
}

test "a byte-order mark is dropped only at the start of a trace" with scenarios {
  with_tool(
    () => expect run_command("uart.map", input: "\u{feff}read RX\r\u{feff}show") == CommandResult {
      exit_code: 2,
      stdout: read_of_rx,
      stderr: "mmio: standard input:2: '\u{feff}show' isn't a command: try help\n",
    }
  )
}

test "a map and a trace may begin with a byte-order mark, and have no last line end"
    with scenarios {
  map = "\u{feff}CTRL 2 1 rw 7 # last\rRX 0 2 fifo 0x4142"
  trace = "\u{feff}# start\r\r\nread CTRL = 1 # wrong\n\r\rread RX 1"
  stdout = """
    driver.trace:3: read 1 byte at 0x0002
      0x0002  CTRL  byte 0  ->  lane 0  0x07
      value 0x07
      MISMATCH: expected 0x01
    driver.trace:6: read 1 byte at 0x0000
      0x0000  RX  byte 0  ->  lane 0  0x..42  popped, 0 left, lost 0x4100 unread
      value 0x42

    """

  stderr = "mmio: 1 read didn't give the expected value\n"
  with_tool(
    () => expect run_with_map(map, "dev.map driver.trace -q", trace)
      == CommandResult { exit_code: 1, stdout, stderr }
  )
}

test "a piped line that ends with CR is answered at once, and a late LF isn't a line"
    with scenarios {
  with_tool(() => {
    tool = start_command("uart.map -q")
    tool.type_text("read RX = 1\r")
    expect becomes_true(1s, () => tool.stdout().contains("MISMATCH: expected 0x0001"))
    scenarios.wait(10m)
    tool.type_text("\nread RX = 2\r")
    expect becomes_true(1s, () => tool.stdout().contains("standard input:2: read "))
  })
}

// The read is of an unmapped byte. Its comment hides any other read before the next line end.
table Fragment | text: Str {
  read         | "r 0xb 1 #é"
  cr           | "\r"
  lf           | "\n"
}

type ChunkSize = Int where 1 <= it <= 12

// The number of each line that has ended and isn't blank.
fn ended_lines(sent: [u8]) -> List<Int> {
  lines = sent.replace("\r\n", "\n").replace("\r", "\n").split('\n').map(line => line.has('r'))
  List.filled_by(lines.size - 1, index => index + 1).filter(number => lines[number - 1])
}

test "however the bytes arrive, each line is answered as it ends, with its own number" (
  has_byte_order_mark: Bool,
  fragments: [Fragment; 12],
  sizes: [ChunkSize; 5],
) with scenarios {
  mark = if has_byte_order_mark { "\u{feff}" } else { "" }
  input = concat([mark, fragments.map(fragment => fragment.text).join("")])
  with_tool(() => {
    report = run_command("uart.map", input: "r 0xb 1").stdout
    tool = start_command("uart.map -q")
    var sent = 0, turn = 0
    while sent < input.size {
      chunk = input[sent..].first_items(sizes[turn % sizes.size])
      tool.type_bytes(chunk)
      sent += chunk.size
      turn += 1
      scenarios.wait(1s)
      answers = ended_lines(input[..sent]).map(number => "standard input:{number}: {report}")
      expect tool.stdout() == answers.join("")
    }

    tool.close_input()
    expect tool.wait_for_exit(1s) == 0
    expect tool.stdout() == run_command("uart.map -q", input: input).stdout
  })
}
