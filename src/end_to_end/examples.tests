// The files in examples/ run as README.md shows.
import server/scenarios { CommandResult, run_command }
import ../main { with_tool }

const dma_map: [u8] = embed "../../examples/dma.map"
const wiped_flag_trace: [u8] = embed "../../examples/wiped_flag.trace"
const missed_event_trace: [u8] = embed "../../examples/missed_event.trace"

test "the README's first example shows a read that crosses four registers" with scenarios {
  stdout = """
    read 6 bytes at 0x0003
      0x0003         CTRL    byte 3     ->  lane 0     0x11......
      0x0004-0x0005  EVENTS  bytes 0-1  ->  lanes 1-2  0x8001      cleared
      0x0006-0x0007  IRQ     bytes 0-1  ->  lanes 3-4  0x0f0f
      0x0008         RX      byte 0     ->  lane 5     0x..42      popped, 2 left, lost 0x4100 unread
      value 0x420f0f800111

    """

  with_tool(
    () => expect run_command("uart.map", input: "read CTRL+3 6\n") == CommandResult { stdout }
  )
}

test "the example trace replays with the values that it recorded" with scenarios {
  with_tool(() => {
    result = run_command("uart.map driver.trace")
    expect result.exit_code == 0 and result.stderr == ""
    expect result.stdout.count("  value ") == 8
  })
}

test "the README's example shows the wiped flag" with scenarios {
  stdout = """
    read 2 bytes at 0x0000
      0x0000-0x0001  CSR  bytes 0-1  ->  lanes 0-1  0x010b
      value 0x010b
    write 2 bytes at 0x0000
      0x0000-0x0001  CSR  bytes 0-1  <-  lanes 0-1  0x0105  was 0x010b, now 0x0005
        CSR.MODE 3:1 rw 0x5 -> 0x2
        CSR.DONE 8 w1c 0x1 -> 0x0
      value 0x0105
    read 2 bytes at 0x0000
      0x0000-0x0001  CSR  bytes 0-1  ->  lanes 0-1  0x0005
      value 0x0005
      field CSR.DONE 0x0

    """

  with_tool(() => {
    scenarios.write_file("dma.map", dma_map)
    scenarios.write_file("wiped_flag.trace", wiped_flag_trace)
    expect run_command("dma.map wiped_flag.trace") == CommandResult { stdout }
  })
}

test "the README's quiet example shows the missed event" with scenarios {
  stdout = """
    examples/missed_event.trace:3: read 2 bytes at 0x0003
      0x0003  CTRL    byte 3  ->  lane 0  0x11......
      0x0004  EVENTS  byte 0  ->  lane 1  0x..01      cleared, lost 0x8000 unread
      value 0x0111
    examples/missed_event.trace:5: read 2 bytes at 0x0004
      0x0004-0x0005  EVENTS  bytes 0-1  ->  lanes 0-1  0x0000  cleared
      value 0x0000
      MISMATCH: expected 0x8000
    0x0008-0x0009  RX  fifo  [0x4344 0x4546]

    """

  stderr = "mmio: 1 read didn't give the expected value\n"
  with_tool(() => {
    scenarios.write_file("examples/missed_event.trace", missed_event_trace)
    expect run_command("uart.map examples/missed_event.trace -q")
      == CommandResult { exit_code: 1, stdout, stderr }
  })
}
