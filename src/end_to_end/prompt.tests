// The prompt: editing, completion, pastes, and the plain prompt of a dumb terminal.
import server/scenarios { CommandResult }
import ../main { with_tool }
import ./helpers { csr_map, lossy_map, press, run_with_map, screen, start_prompt }

test "the prompt outlasts a mistake, and recalls earlier accesses" with scenarios {
  with_tool(() => {
    tool = start_prompt("uart.map")
    press(tool, "read RX\r", "value 0x4142")
    press(tool, "read XR\r", "mmio: no register is named 'XR'")
    press(tool, "\u{1b}[A\u{1b}[A\r", "value 0x4344")
    press(tool, "reset", "mmio> reset")
    press(tool, "\u{3}read RX\r", "value 0x4546")
    tool.type_text(each("\u{4}", "quit\r"))
    expect tool.wait_for_exit(1s) == 0
  })
}

test "a mismatch at the prompt makes the exit code 1, even after a reset" with scenarios {
  with_tool(() => {
    tool = start_prompt("uart.map")
    press(tool, "read RX = 1\r", "MISMATCH: expected 0x0001")
    press(tool, "reset\r", "every register is back")
    tool.type_text(each("\u{4}", "quit\r"))
    expect tool.wait_for_exit(1s) == 1
  })
}

test "-i goes on from where the trace ended" with scenarios {
  with_tool(() => press(start_prompt("uart.map driver.trace -i"), "show RX\r", "RX  fifo  []"))
}

test "Tab completes a register's name, or lists the choices" with scenarios {
  with_tool(() => {
    tool = start_prompt("uart.map")
    press(tool, "read ev\t\r", "value 0x8001")
    press(tool, "show E\t", "ENABLE")
  })
}

test "Tab completes a field's name" with scenarios {
  with_tool(() => {
    scenarios.write_file("dev.map", csr_map)
    press(start_prompt("dev.map"), "read csr.d\t\r", "field CSR.DONE 0x1")
  })
}

test "a paste runs line by line, as far as a mistake" with scenarios {
  with_tool(() => {
    tool = start_prompt("uart.map")
    press(tool, "\u{1b}[200~read RX\noops\nread RX\u{1b}[201~\r", "'oops' isn't a command")
    press(tool, "show RX\r", "[0x4344 0x4546]")
  })
}

test "a paste goes on after a mismatch, as far as a quit" with scenarios {
  with_tool(() => {
    tool = start_prompt("uart.map")
    tool.type_text("\u{1b}[200~read RX = 1\nread RX\nquit\nread RX\u{1b}[201~\r")
    expect tool.wait_for_exit(1s) == 1
    expect screen(tool).contains("value 0x4344") and not screen(tool).contains("value 0x4546")
  })
}

test "a dumb terminal gets a plain prompt" with scenarios {
  with_tool(() => {
    tool = start_prompt("TERM=dumb uart.map")
    press(tool, "oops\r", "'oops' isn't a command")
    press(tool, "read RX\r", "value 0x4142")
    tool.close_input()  // A real terminal does this for Ctrl-D, but the simulated one doesn't.
    expect tool.wait_for_exit(1s) == 0
  })
}

// A prompt reads a byte at a time, and each simulated read takes 2 ms.
const long_line_time = 20s

const may_be_cut =
  "mmio: that line may have been cut: this terminal only takes lines of up to 4,094 bytes"

test "a plain prompt refuses a line that the terminal cut, as a typing mistake" with scenarios {
  pasted = each("push RX", "push  RX") + " 0x1234".repeat(700)
  with_tool(() => {
    tool = start_prompt("TERM=dumb uart.map")
    tool.type_text("{pasted.first_bytes(4095)}\r")  // The simulated terminal doesn't cut it itself.
    press(tool, "show RX\r", "[0x4142 0x4344 0x4546]", long_line_time)
    expect tool.terminal_output().contains(may_be_cut)
    expect scenarios.read_file("/home/ann/.local/state/mmio/history") == "show RX\n"
    tool.close_input()
    expect tool.wait_for_exit(1s) == 0
  })
}

test "a trace and the usual prompt take a longer line" with scenarios {
  line = "push RX" + " 0x1234".repeat(700)
  stdout = """
    driver.trace:3: read 1 byte at 0x0007
      0x0007  RX  byte 1  ->  lane 0  0x41..  popped, 701 left, lost 0x0042 unread
      value 0x41

    """

  with_tool(() => {
    expect run_with_map(
      lossy_map,
      "dev.map driver.trace -q",
      "{line}\nread CTRL = 0x1122\nread RX+1 1\n",
    ) == CommandResult { stdout }
    press(
      start_prompt("uart.map"),
      "\u{1b}[200~{line}\u{1b}[201~\r",
      "pushed 700 to RX",
      long_line_time,
    )
  })
}
