// Control characters from a user's input never reach the terminal in an error or a trace's name.
import server/scenarios { CommandResult, run_command }
import ../main { with_tool }
import ./helpers { lossy_map, press, run_with_map, start_prompt }

test "an error escapes a color code in a command" with scenarios {
  input = "read CTRL\r\n\r\nread EVENTS+1 1\r\n\u{1b}[8mread 1\r\nshow\n"
  stdout = """
    standard input:3: read 1 byte at 0x0005
      0x0005  EVENTS  byte 1  ->  lane 0  0x80..  cleared, lost 0x0001 unread
      value 0x80

    """

  stderr = "mmio: standard input:4: '\\x1b[8mread' isn't a command: try help\n"
  with_tool(() => {
    expect run_with_map(lossy_map, "dev.map -q", input: input)
      == CommandResult { exit_code: 2, stdout, stderr }
    press(start_prompt("TERM=dumb uart.map"), "\u{1b}[8mread 1\r", `'\x1b[8mread' isn't a command`)
  })
}

test "an error escapes a color code in a map" with scenarios {
  stderr =
    "mmio: dev.map:2: '\\x1b[31mID' isn't a name: use a letter, then letters, digits, _ or .\n"
  with_tool(
    () => expect run_with_map("CTRL 0 4 rw\n\u{1b}[31mID 4 1 ro\n", input: "show\n")
      == CommandResult { exit_code: 2, stderr }
  )
}

test "an error escapes a color code in a file's name or an option" with scenarios {
  arguments = each("\u{1b}[8mbad", "\u{1b}[8mgone", "--\u{1b}[8m")
  with_tool(() => {
    scenarios.write_file("\u{1b}[8mbad", "oops\n")
    result = run_command(each("", "uart.map ") + arguments)
    expect result.exit_code == 2
    expect result.stderr.contains("[8m") and not result.stderr.has('\u{1b}')
  })
}

test "-q names the trace as a bad line's error does" with scenarios {
  (name, shown) = each(("./é.trace", "./é.trace"), ("a\u{1b}[2J.trace", `a\x1b[2J.trace`))
  with_tool(() => {
    scenarios.write_file(name, "read RX = 1\noops\n")
    result = run_command("uart.map {name} -q")
    expect result.stdout.starts_with("{shown}:1: read ")
    expect result.stderr.starts_with("mmio: {shown}:2: ")
  })
}
