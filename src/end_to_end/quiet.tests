// Replaying with -q: what it leaves out, what it prints, and the numbers in front.
import server/scenarios { CommandResult, run_command }
import ../main { with_tool }
import ./helpers { lossy_map, narrow_fifo_map, press, run_with_map, screen, start_prompt }

test "-q prints nothing for a trace that goes as expected" with scenarios {
  trace = "write CTRL+1 1 0xab\nread CTRL = 0xab22\nread EVENTS\npush RX 0x43\nset CSR.MODE 2\nread CSR.MODE = 2\nreset\nr RX = 0x41\n"
  with_tool(
    () => expect run_with_map(narrow_fifo_map, "dev.map driver.trace -q", trace) == CommandResult {}
  )
}

test "-q says nothing of read-only or reserved bits, an empty FIFO or unread zeros" with scenarios {
  trace = "write ID 1\nwrite CSR 0xf001\nread RX\nread RX 1 = 0x43\nread RX = 0\nset EVENTS 1\nread EVENTS 1\nread CTRL+1 1\n"
  with_tool(
    () => expect run_with_map(lossy_map, "dev.map driver.trace -q", trace) == CommandResult {}
  )
}

test "-q prints each mismatch in full, with its line's number" with scenarios {
  trace = "# start up\nread EVENTS = 0x8001\n\nread EVENTS = 0x8001\nwrite CTRL 0xbeef\nread 3 4 = 0x420000be\nread RX = 0x42\n"
  stdout = """
    driver.trace:4: read 2 bytes at 0x0004
      0x0004-0x0005  EVENTS  bytes 0-1  ->  lanes 0-1  0x0000  cleared
      value 0x0000
      MISMATCH: expected 0x8001
    driver.trace:6: read 4 bytes at 0x0003
      0x0003         CTRL    byte 1     ->  lane 0     0xbe..
      0x0004-0x0005  EVENTS  bytes 0-1  ->  lanes 1-2  0x0000  cleared
      0x0006         RX      byte 0     ->  lane 3     0x41    popped, 1 left
      value 0x410000be
      MISMATCH: expected 0x420000be

    """

  stderr = "mmio: 2 reads didn't give the expected value\n"
  with_tool(
    () => expect run_with_map(narrow_fifo_map, "-q dev.map driver.trace", trace)
      == CommandResult { exit_code: 1, stdout, stderr }
  )
}

test "--quiet prints a field's mismatch from standard input" with scenarios {
  input = "write CSR 0x0105\nset CSR.ERR 1\nread CSR.DONE = 1\nread CSR.ERR = 0\n"
  stdout = """
    standard input:3: read 2 bytes at 0x0000
      0x0000-0x0001  CSR  bytes 0-1  ->  lanes 0-1  0x0205  cleared
        CSR.ERR 9 rc 0x1 -> 0x0
      value 0x0205
      field CSR.DONE 0x0
      MISMATCH: expected 0x1

    """

  stderr = "mmio: 1 read didn't give the expected value\n"
  with_tool(
    () => expect run_with_map(narrow_fifo_map, "dev.map --quiet", input: input)
      == CommandResult { exit_code: 1, stdout, stderr }
  )
}

test "-q prints each access that touches unmapped bytes or loses bits, and exits with 0"
    with scenarios {
  trace = "write 0x100 4 0x1\nread 0x100 4\nread EVENTS+0 1\nread RX+0 1\n"
  stdout = """
    driver.trace:1: write 4 bytes at 0x0100
      0x0100-0x0103  (unmapped)    <-  lanes 0-3    write ignored
      value 0x00000001
    driver.trace:2: read 4 bytes at 0x0100
      0x0100-0x0103  (unmapped)    ->  lanes 0-3    reads as all ones
      value 0xffffffff
    driver.trace:3: read 1 byte at 0x0004
      0x0004  EVENTS  byte 0  ->  lane 0  0x..01  cleared, lost 0x8000 unread
      value 0x01
    driver.trace:4: read 1 byte at 0x0006
      0x0006  RX  byte 0  ->  lane 0  0x..42  popped, 1 left, lost 0x4100 unread
      value 0x42

    """

  with_tool(
    () => expect run_with_map(lossy_map, "dev.map driver.trace -q", trace)
      == CommandResult { stdout }
  )
}

test "-q prints a field's lost bits, but not a read of its whole register" with scenarios {
  input = "# a byte read clears ERR, in the other byte\nread CSR 1 = 0x0b\nread CSR 1\n\nset CSR.ERR 1\nread CSR.EN = 1\nwrite 8 2 0x0101\nshow CSR\n"
  stdout = """
    standard input:2: read 1 byte at 0x0000
      0x0000  CSR  byte 0  ->  lane 0  0x..0b  cleared, lost 0x0200 unread
        CSR.ERR 9 rc 0x1 -> 0x0
      value 0x0b
    standard input:7: write 2 bytes at 0x0008
      0x0008  (unmapped)          <-  lane 0        write ignored
      0x0009  ID          byte 0  <-  lane 1  0x01  read-only, write ignored
      value 0x0101
    0x0000-0x0001  CSR  fields  0x000b
        CSR.EN 0 rw 0x1
        CSR.MODE 3:1 rw 0x5
        CSR.DONE 8 w1c 0x0
        CSR.ERR 9 rc 0x0

    """

  with_tool(
    () => expect run_with_map(lossy_map, "dev.map -q", input: input) == CommandResult { stdout }
  )
}

test "-q prints an access once however many reasons it has, and counts only a mismatch"
    with scenarios {
  trace = "read 7 3 = 0\nread 8 1 = 0xff\nread RX = 0x43\n"
  stdout = """
    driver.trace:1: read 3 bytes at 0x0007
      0x0007  RX          byte 1  ->  lane 0  0x41..  popped, 1 left, lost 0x0042 unread
      0x0008  (unmapped)          ->  lane 1          reads as all ones
      0x0009  ID          byte 0  ->  lane 2  0x5a
      value 0x5aff41
      MISMATCH: expected 0x000000
    driver.trace:2: read 1 byte at 0x0008
      0x0008  (unmapped)    ->  lane 0    reads as all ones
      value 0xff

    """

  stderr = "mmio: 1 read didn't give the expected value\n"
  with_tool(
    () => expect run_with_map(lossy_map, "dev.map driver.trace -q", trace)
      == CommandResult { exit_code: 1, stdout, stderr }
  )
}

test "-q prints what show asks for" with scenarios {
  input = "read EVENTS+0 3\npush RX 0x43\nw 1 2 0x7701\nshow\nreset\nshow RX\n"
  stdout = """
    0x0000-0x0001  CSR     fields  0x000b
        CSR.EN 0 rw 0x1
        CSR.MODE 3:1 rw 0x5
        CSR.DONE 8 w1c 0x0
        CSR.ERR 9 rc 0x0
    0x0002-0x0003  CTRL    rw      0x1177
    0x0004-0x0005  EVENTS  rc      0x0000
    0x0006         RX      fifo    [0x42 0x43]
    0x0006  RX  fifo  [0x41 0x42]

    """

  with_tool(
    () => expect run_with_map(narrow_fifo_map, "dev.map -q", input: input)
      == CommandResult { stdout }
  )
}

test "-q prints help in full, with nothing in front" with scenarios {
  map = "RX 0x00 2 fifo 0x4142\n"
  input = "write 2 1 1\nhelp\nread RX\n"
  stdout = """
    standard input:1: write 1 byte at 0x0002
      0x0002  (unmapped)    <-  lane 0    write ignored
      value 0x01
    read WHERE [WIDTH] [= VALUE]  read as the driver, and compare with VALUE (or r)
    write WHERE [WIDTH] VALUE     write as the driver (or w)
    set NAME VALUE                change a register as the device itself would
    push NAME VALUE...            add entries to a FIFO as the device itself would
    show [NAME...]                list registers, with no side effects
    reset                         put every register back as the map has it
    help                          print this
    quit                          leave (or Ctrl-D)
    WHERE is an address, NAME or NAME+OFFSET. WIDTH is in bytes, and a bare NAME needs none.
    read, set and show also take a field's full name, such as CSR.DONE, with no width or offset.
    Numbers look like 26, 0x1a or 0b11010. Lane 0 is the lowest address and the lowest byte.

    """

  with_tool(() => expect run_with_map(map, "dev.map -q", input: input) == CommandResult { stdout })
}

test "-q puts nothing in front of show or help, even after a mismatch" with scenarios {
  input = "read RX = 1\nshow\nhelp\n"
  with_tool(() => {
    usual = run_command("uart.map", input: input)
    expect run_command("uart.map -q", input: input)
      == CommandResult { ..usual, stdout: "standard input:1: {usual.stdout}" }
  })
}

test "without -q, a mismatch has nothing in front" with scenarios {
  trace = "write CTRL 5\nread CTRL = 6\n"
  stdout = """
    write 2 bytes at 0x0002
      0x0002-0x0003  CTRL  bytes 0-1  <-  lanes 0-1  0x0005  was 0x1122, now 0x0005
      value 0x0005
    read 2 bytes at 0x0002
      0x0002-0x0003  CTRL  bytes 0-1  ->  lanes 0-1  0x0005
      value 0x0005
      MISMATCH: expected 0x0006

    """

  stderr = "mmio: 1 read didn't give the expected value\n"
  with_tool(
    () => expect run_with_map(narrow_fifo_map, "dev.map driver.trace", trace)
      == CommandResult { exit_code: 1, stdout, stderr }
  )
}

test "-q stops at a bad line, and numbers it as it does a mismatch" with scenarios {
  trace = "read RX\r\n\r\nread RX = 0x41\r\nwrite CTRL 0x10000\r\nshow\r\n"
  stdout = """
    driver.trace:3: read 1 byte at 0x0006
      0x0006  RX  byte 0  ->  lane 0  0x42  popped, 0 left
      value 0x42
      MISMATCH: expected 0x41

    """

  stderr = "mmio: driver.trace:4: 0x10000 doesn't fit in 2 bytes\n"
  with_tool(
    () => expect run_with_map(narrow_fifo_map, "dev.map driver.trace -q", trace)
      == CommandResult { exit_code: 2, stdout, stderr }
  )
}

test "with -q and -i, standard input has its own line numbers" with scenarios {
  trace = "write CTRL 5\nread RX\nread CTRL = 6\n"
  input = "read CTRL = 5\nread RX = 0x41\nquit\nread CTRL = 7\n"
  stdout = """
    driver.trace:3: read 2 bytes at 0x0002
      0x0002-0x0003  CTRL  bytes 0-1  ->  lanes 0-1  0x0005
      value 0x0005
      MISMATCH: expected 0x0006
    standard input:2: read 1 byte at 0x0006
      0x0006  RX  byte 0  ->  lane 0  0x42  popped, 0 left
      value 0x42
      MISMATCH: expected 0x41

    """

  stderr = "mmio: 2 reads didn't give the expected value\n"
  with_tool(
    () => expect run_with_map(narrow_fifo_map, "dev.map driver.trace -q -i", trace, input)
      == CommandResult { exit_code: 1, stdout, stderr }
  )
}

test "-q -i prints unmapped accesses from the trace and from standard input" with scenarios {
  trace = "write CTRL 5\r\rread CTRL 0x1122\r"
  input = "read CTRL = 5\nwrite 8 1 7\n"
  stdout = """
    driver.trace:3: read 4386 bytes at 0x0002
      0x0002-0x0003  CTRL        bytes 0-1  ->  lanes 0-1     0x0005
      0x0004-0x0005  EVENTS      bytes 0-1  ->  lanes 2-3     0x8001  cleared
      0x0006-0x0007  RX          bytes 0-1  ->  lanes 4-5     0x4142  popped, 1 left
      0x0008         (unmapped)             ->  lane 6                reads as all ones
      0x0009         ID          byte 0     ->  lane 7        0x5a
      0x000a-0x1123  (unmapped)             ->  lanes 8-4385          reads as all ones
      value 0x[ff*4378]5aff414280010005
    standard input:2: write 1 byte at 0x0008
      0x0008  (unmapped)    <-  lane 0    write ignored
      value 0x07

    """

  with_tool(
    () => expect run_with_map(lossy_map, "dev.map driver.trace -q -i", trace, input)
      == CommandResult { stdout }
  )
}

test "what's typed or pasted at the prompt is never quiet" with scenarios {
  with_tool(() => {
    // Of the trace's eight accesses, four lose bits or touch an unmapped byte.
    (arguments, findings) = each(("uart.map -q", 0), ("uart.map driver.trace -q -i", 4))
    tool = start_prompt(arguments)
    expect screen(tool).count("value") == findings
    press(tool, "read ID\r", "value 0x0123456789abcdef")
    press(tool, "\u{1b}[200~reset\nread RX = 1\u{1b}[201~\r", "MISMATCH: expected 0x0001")
    expect screen(tool).contains("every register is back")
    expect screen(tool).contains("\nread 2 bytes at 0x0008")
  })
}

test "--help says what -q prints" with scenarios {
  with_tool(() => {
    help = run_command("--help").stdout
    expect help.contains("-q, --quiet") and help.contains("unmapped bytes or lose bits")
  })
}
