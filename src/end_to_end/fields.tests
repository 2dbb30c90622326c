// Registers with bit fields: accesses, and the maps and values that are refused.
import server/scenarios { CommandResult }
import ../main { with_tool }
import ./helpers { csr_map, run_with_map }

test "a read of either byte clears all the rc fields" with scenarios {
  map = "STAT 0x04 2 fields 0x985\n  .READY 0 ro\n  .PARITY 2 rc\n  .ERRORS 9:6 rc\n  .IRQ 11 w1c\nRX 0x06 1 fifo 0x41 0x42\n"
  input = "read 3 2\nread STAT = 0x0801\nreset\nread STAT+1 2\nshow\n"
  stdout = """
    read 2 bytes at 0x0003
      0x0003  (unmapped)          ->  lane 0          reads as all ones
      0x0004  STAT        byte 0  ->  lane 1  0x..85  cleared, lost 0x0100 unread
        STAT.PARITY 2 rc 0x1 -> 0x0
        STAT.ERRORS 9:6 rc 0x6 -> 0x0
      value 0x85ff
    read 2 bytes at 0x0004
      0x0004-0x0005  STAT  bytes 0-1  ->  lanes 0-1  0x0801  cleared
      value 0x0801
    every register is back as the map has it
    read 2 bytes at 0x0005
      0x0005  STAT  byte 1  ->  lane 0  0x09..  cleared, lost 0x0084 unread
        STAT.PARITY 2 rc 0x1 -> 0x0
        STAT.ERRORS 9:6 rc 0x6 -> 0x0
      0x0006  RX    byte 0  ->  lane 1  0x41    popped, 1 left
      value 0x4109
    0x0004-0x0005  STAT  fields  0x0801
        STAT.READY 0 ro 0x1
        STAT.PARITY 2 rc 0x0
        STAT.ERRORS 9:6 rc 0x0
        STAT.IRQ 11 w1c 0x1
    0x0006         RX    fifo    [0x42]

    """

  with_tool(() => expect run_with_map(map, input: input) == CommandResult { stdout })
}

test "a read-modify-write wipes a pending flag" with scenarios {
  input = "read CSR\nwrite CSR 0x0105\nset CSR.DONE 1\nwrite CSR 1 0x0b\nwrite CSR 0x820b\n"
  stdout = """
    read 2 bytes at 0x0000
      0x0000-0x0001  CSR  bytes 0-1  ->  lanes 0-1  0x010b
      value 0x010b
    write 2 bytes at 0x0000
      0x0000-0x0001  CSR  bytes 0-1  <-  lanes 0-1  0x0105  was 0x010b, now 0x0005
        CSR.MODE 3:1 rw 0x5 -> 0x2
        CSR.DONE 8 w1c 0x1 -> 0x0
      value 0x0105
    0x0000-0x0001  CSR  fields  0x0105
        CSR.EN 0 rw 0x1
        CSR.MODE 3:1 rw 0x2
        CSR.DONE 8 w1c 0x1
        CSR.BUSY 9 ro 0x0
    write 1 byte at 0x0000
      0x0000  CSR  byte 0  <-  lane 0  0x..0b  was 0x0105, now 0x010b
        CSR.MODE 3:1 rw 0x2 -> 0x5
      value 0x0b
    write 2 bytes at 0x0000
      0x0000-0x0001  CSR  bytes 0-1  <-  lanes 0-1  0x820b  was 0x010b, now 0x010b, reserved 0x8000 ignored
      value 0x820b

    """

  with_tool(() => expect run_with_map(csr_map, input: input) == CommandResult { stdout })
}

test "a write crosses fields, and a wo field reads as zeros" with scenarios {
  map = "RX 0x06 1 fifo 0x41 0x42\nCFG 0x08 4 fields 0x10ab0\n  .DIV 11:4 rw\n  .START 17:16 w1s\n  .KEY 31:24 wo\n"
  input =
    "write 6 3 0x5fffff\nwrite CFG+2 3 0x77c302\nread CFG\nread CFG.KEY = 0\nshow CFG.KEY RX\n"
  stdout = """
    write 3 bytes at 0x0006
      0x0006  RX          byte 0  <-  lane 0  0xff        read-only, write ignored
      0x0007  (unmapped)          <-  lane 1              write ignored
      0x0008  CFG         byte 0  <-  lane 2  0x......5f  was 0x00010ab0, now 0x00010a50, reserved 0x0000000f ignored
        CFG.DIV 11:4 rw 0xab -> 0xa5
      value 0x5fffff
    write 3 bytes at 0x000a
      0x000a-0x000b  CFG         bytes 2-3  <-  lanes 0-1  0xc302....  was 0x00010a50, now 0xc3030a50
        CFG.START 17:16 w1s 0x1 -> 0x3
        CFG.KEY 31:24 wo 0x0 -> 0xc3
      0x000c         (unmapped)             <-  lane 2                 write ignored
      value 0x77c302
    read 4 bytes at 0x0008
      0x0008-0x000b  CFG  bytes 0-3  ->  lanes 0-3  0x00030a50
      value 0x00030a50
    read 4 bytes at 0x0008
      0x0008-0x000b  CFG  bytes 0-3  ->  lanes 0-3  0x00030a50
      value 0x00030a50
      field CFG.KEY 0x0
    0x0008-0x000b  CFG  fields  0xc3030a50
        CFG.DIV 11:4 rw 0xa5
        CFG.START 17:16 w1s 0x3
        CFG.KEY 31:24 wo 0xc3
    0x0006         RX   fifo    [0x41 0x42]

    """

  with_tool(() => expect run_with_map(map, input: input) == CommandResult { stdout })
}

test "a field's mismatch makes the exit code 1" with scenarios {
  map = "STAT 0x04 2 fields 0x985\n  .READY 0 ro\n  .PARITY 2 rc\n  .ERRORS 9:6 rc\n  .IRQ 11 w1c\nT 0x10 8 fields 0x8000000000000001\n  .COUNT 63:0 rc\n"
  input = "read STAT.READY = 1\nr STAT.ERRORS = 6\nread T.COUNT\n"
  stdout = """
    read 2 bytes at 0x0004
      0x0004-0x0005  STAT  bytes 0-1  ->  lanes 0-1  0x0985  cleared
        STAT.PARITY 2 rc 0x1 -> 0x0
        STAT.ERRORS 9:6 rc 0x6 -> 0x0
      value 0x0985
      field STAT.READY 0x1
    read 2 bytes at 0x0004
      0x0004-0x0005  STAT  bytes 0-1  ->  lanes 0-1  0x0801  cleared
      value 0x0801
      field STAT.ERRORS 0x0
      MISMATCH: expected 0x6
    read 8 bytes at 0x0010
      0x0010-0x0017  T  bytes 0-7  ->  lanes 0-7  0x8000000000000001  cleared
        T.COUNT 63:0 rc 0x8000000000000001 -> 0x0
      value 0x8000000000000001
      field T.COUNT 0x8000000000000001

    """

  with_tool(
    () => expect run_with_map(map, input: input) == CommandResult {
      exit_code: 1,
      stdout,
      stderr: "mmio: 1 read didn't give the expected value\n",
    }
  )
}

test "setting a reserved bit is refused" with scenarios {
  input = "set CSR 0x0200\nset CSR 0x0010\nshow\n"
  stdout = """
    0x0000-0x0001  CSR  fields  0x0200
        CSR.EN 0 rw 0x0
        CSR.MODE 3:1 rw 0x0
        CSR.DONE 8 w1c 0x0
        CSR.BUSY 9 ro 0x1

    """

  with_tool(
    () => expect run_with_map(csr_map, input: input) == CommandResult {
      exit_code: 2,
      stdout,
      stderr: "mmio: standard input:2: that sets CSR's reserved bits 0x0010\n",
    }
  )
}

test "a replay stops at a value that's too wide for its field" with scenarios {
  input = "set CSR.MODE 7\nset CSR.MODE 8\nshow\n"
  stdout = """
    0x0000-0x0001  CSR  fields  0x010f
        CSR.EN 0 rw 0x1
        CSR.MODE 3:1 rw 0x7
        CSR.DONE 8 w1c 0x1
        CSR.BUSY 9 ro 0x0

    """

  with_tool(
    () => expect run_with_map(csr_map, input: input) == CommandResult {
      exit_code: 2,
      stdout,
      stderr: "mmio: standard input:2: 8 doesn't fit in 3 bits\n",
    }
  )
}

test "a map whose fields share a bit is refused" with scenarios {
  map = "CSR 0 2 fields\n  .HIGH 7:4 rw\n\n  # the low bits\n  .LOW 4:0 ro\n"
  input = "show\n"
  with_tool(
    () => expect run_with_map(map, input: input) == CommandResult {
      exit_code: 2,
      stderr: "mmio: dev.map:5: CSR.LOW shares a bit with CSR.HIGH\n",
    }
  )
}

test "a map that sets a reserved bit is refused" with scenarios {
  map = "ID 4 1 ro 7\nCSR 0 2 fields 0x0003\n  .EN 0 rw\n"
  input = "show\n"
  with_tool(
    () => expect run_with_map(map, input: input) == CommandResult {
      exit_code: 2,
      stderr: "mmio: dev.map:2: that sets CSR's reserved bits 0x0002\n",
    }
  )
}
