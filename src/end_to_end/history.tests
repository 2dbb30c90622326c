// What the prompt keeps from one run to the next, and what happens if it can't.
import server/scenarios
import ../main { with_tool }
import ./helpers { press, screen, start_prompt }

test "prompts that are open at once all add to the next run's history" with scenarios {
  with_tool(() => {
    first = start_prompt("uart.map")
    second = start_prompt("uart.map")
    press(first, "read CTRL\r", "value 0x11223344")
    press(second, "read IRQ\r", "value 0x0f0f")
    press(first, "read RX\r", "value 0x4142")
    expect scenarios.read_file("/home/ann/.local/state/mmio/history")
      == "read CTRL\nread IRQ\nread RX\n"
    press(start_prompt("uart.map"), "\u{1b}[A\u{1b}[A\r", "value 0x0f0f")
  })
}

test "history is kept under XDG_STATE_HOME if that's set" with scenarios {
  with_tool(() => {
    press(start_prompt("XDG_STATE_HOME=/home/ann/state uart.map"), "read RX\r", "value 0x4142")
    expect scenarios.read_file("/home/ann/state/mmio/history") == "read RX\n"
    expect scenarios.read_file("/home/ann/.local/state/mmio/history") is none
  })
}

test "with no home folder, history lasts for the run" with scenarios {
  with_tool(settings: [], () => {
    tool = start_prompt("uart.map")
    press(tool, "read RX\r", "value 0x4142")
    press(tool, "\u{1b}[A\r", "value 0x4344")
    expect not screen(tool).contains("history")
  })
}

test "a history that can't be kept is reported once" with scenarios {
  with_tool(() => {
    tool = start_prompt("XDG_STATE_HOME=/home/ann/file uart.map")
    scenarios.write_file("/home/ann/file", "not a folder")
    press(tool, "read RX\r", "value 0x4142")
    press(tool, "read RX\r", "value 0x4344")
    expect screen(tool).count("history won't be kept") == 1
  })
}

test "a history that can't be read is reported once" with scenarios {
  with_tool(() => {
    scenarios.write_file("/home/ann/.local/state/mmio/history/file", "so history is a folder")
    tool = start_prompt("uart.map")
    press(tool, "read RX\r", "value 0x4142")
    press(tool, "\u{1b}[A\r", "value 0x4344")
    expect screen(tool).count("history won't be kept") == 1
  })
}
