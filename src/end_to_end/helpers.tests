// What the end-to-end tests share. They call these inside `with_tool`.
import extra/tui
import server/scenarios { CommandResult, HostProcess, becomes_true, run_command, start_command }

// Runs the tool with the map in dev.map, and the trace in driver.trace.
pub fn run_with_map(
  map: Str,
  arguments: Str = "dev.map",
  trace: Str = "",
  input: Str = "",
) -> CommandResult {
  scenarios.write_file("dev.map", map)
  scenarios.write_file("driver.trace", trace)
  run_command(arguments, input: input)
}

// What `read RX` prints for uart.map at first.
pub const read_of_rx = """
  read 2 bytes at 0x0008
    0x0008-0x0009  RX  bytes 0-1  ->  lanes 0-1  0x4142  popped, 2 left
    value 0x4142

  """

pub const csr_map =
  "CSR 0x00 2 fields 0x10b\n  .MODE 3:1 rw\n  .DONE 8 w1c\n  .EN 0 rw\n  .BUSY 9 ro\n"

// The two maps below differ only in CSR's starting value, and from 0x06 on.
fn first_registers(csr: Str) -> Text {
  """
    CSR 0x00 2 fields {csr}
      .EN 0 rw
      .MODE 3:1 rw
      .DONE 8 w1c
      .ERR 9 rc
    CTRL 0x02 2 rw 0x1122
    EVENTS 0x04 2 rc 0x8001

    """
}

// CSR.DONE starts set. RX is one byte wide, so no read of it can lose bits.
pub const narrow_fifo_map: Text = first_registers(csr: "0x10b") + "RX 0x06 1 fifo 0x41 0x42\n"

// CSR.ERR starts set and RX is two bytes wide, so a read of one byte of either can lose bits. An
// unmapped byte at 0x08 comes before a read-only register.
pub const lossy_map: Text =
  first_registers(csr: "0x20b") + "RX 0x06 2 fifo 0x4142 0x43\nID 0x09 1 ro 0x5a\n"

pub table LineEnd | bytes: Str {
  lf              | "\n"
  cr_lf           | "\r\n"
  cr              | "\r"
}

// What follows a line: perhaps a comment, and then its end.
pub data Tail { has_comment: Bool, end: LineEnd }

pub fn joined(lines: [Str], tails: [Tail]) -> Text {
  var text = ""
  for index, line in lines {
    tail = tails[index % tails.size]
    text.add("{line}{if tail.has_comment { "# why" } else { " " }}{tail.end.bytes}")
  }

  text
}

pub fn screen(tool: HostProcess) -> Text {
  var pane = tui.Pane.new(80, 24, 0)
  _ = pane.push(tool.terminal_output().bytes)
  pane.frame(0).text()
}

// Types the keys, and waits for the screen to show the text.
pub fn press(tool: HostProcess, keys: Str, expected: Str, patience: Duration = 1s) {
  tool.type_text(keys)
  expect becomes_true(patience, () => screen(tool).contains(expected))
}

pub fn start_prompt(arguments: Str) -> HostProcess {
  tool = start_command(arguments, has_terminal: true)
  press(tool, "", "mmio>")
  tool
}
