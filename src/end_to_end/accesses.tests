// What reads and writes print, for every behavior and at the edges of the address space.
import server/scenarios { CommandResult }
import ../main { with_tool }
import ./helpers { run_with_map }

test "one access treats each register that it crosses by its own behavior" with scenarios {
  map = """
    CTRL 0x00 2 rw 0x1122
    KEY 0x02 1 wo 0x9
    IRQ 0x03 1 w1c 0xf
    ENABLE 0x04 1 w1s 0x81
    ID 0x05 1 ro 0x5a
    EVENTS 0x06 1 rc 0x3
    RX 0x07 2 fifo 0x4142

    """

  input = "write CTRL+1 7 0x3c3c3c3c3c3c3c\nshow\nread 1 7\nset ID 7\n"
  stdout = """
    write 7 bytes at 0x0001
      0x0001  CTRL    byte 1  <-  lane 0  0x3c..  was 0x1122, now 0x3c22
      0x0002  KEY     byte 0  <-  lane 1  0x3c    was 0x09, now 0x3c
      0x0003  IRQ     byte 0  <-  lane 2  0x3c    was 0x0f, now 0x03
      0x0004  ENABLE  byte 0  <-  lane 3  0x3c    was 0x81, now 0xbd
      0x0005  ID      byte 0  <-  lane 4  0x3c    read-only, write ignored
      0x0006  EVENTS  byte 0  <-  lane 5  0x3c    read-only, write ignored
      0x0007  RX      byte 0  <-  lane 6  0x..3c  read-only, write ignored
      value 0x3c3c3c3c3c3c3c
    0x0000-0x0001  CTRL    rw    0x3c22
    0x0002         KEY     wo    0x3c
    0x0003         IRQ     w1c   0x03
    0x0004         ENABLE  w1s   0xbd
    0x0005         ID      ro    0x5a
    0x0006         EVENTS  rc    0x03
    0x0007-0x0008  RX      fifo  [0x4142]
    read 7 bytes at 0x0001
      0x0001  CTRL    byte 1  ->  lane 0  0x3c..
      0x0002  KEY     byte 0  ->  lane 1  0x00    write-only, reads as zeros
      0x0003  IRQ     byte 0  ->  lane 2  0x03
      0x0004  ENABLE  byte 0  ->  lane 3  0xbd
      0x0005  ID      byte 0  ->  lane 4  0x5a
      0x0006  EVENTS  byte 0  ->  lane 5  0x03    cleared
      0x0007  RX      byte 0  ->  lane 6  0x..42  popped, 0 left, lost 0x4100 unread
      value 0x42035abd03003c
    0x0005  ID  ro  0x07

    """

  with_tool(() => expect run_with_map(map, input: input) == CommandResult { stdout })
}

test "a FIFO takes numbers in any base, and a read of either byte pops it" with scenarios {
  map = "RX 0x00 2 fifo 0x4142\n"
  input = "push RX 010 0b1_0000_0001 0X1A\nshow RX\nr RX\nr RX = 1_0\nr RX+1 1\nr RX 1\nr RX = 0\n"
  stdout = """
    pushed 3 to RX, 4 waiting
    0x0000-0x0001  RX  fifo  [0x4142 0x000a 0x0101 0x001a]
    read 2 bytes at 0x0000
      0x0000-0x0001  RX  bytes 0-1  ->  lanes 0-1  0x4142  popped, 3 left
      value 0x4142
    read 2 bytes at 0x0000
      0x0000-0x0001  RX  bytes 0-1  ->  lanes 0-1  0x000a  popped, 2 left
      value 0x000a
    read 1 byte at 0x0001
      0x0001  RX  byte 1  ->  lane 0  0x01..  popped, 1 left, lost 0x0001 unread
      value 0x01
    read 1 byte at 0x0000
      0x0000  RX  byte 0  ->  lane 0  0x..1a  popped, 0 left
      value 0x1a
    read 2 bytes at 0x0000
      0x0000-0x0001  RX  bytes 0-1  ->  lanes 0-1  0x0000  FIFO is empty, reads as zeros
      value 0x0000

    """

  with_tool(() => expect run_with_map(map, input: input) == CommandResult { stdout })
}

test "an access can end at the last address, but not after it" with scenarios {
  map = "TOP 0xfffffffffffffffe 2 rw 0x8001\n"
  input = "write TOP+1 1 0xab\nread 0xfffffffffffffffd 3\nread TOP+1 2\nshow\n"
  stdout = """
    write 1 byte at 0xffffffffffffffff
      0xffffffffffffffff  TOP  byte 1  <-  lane 0  0xab..  was 0x8001, now 0xab01
      value 0xab
    read 3 bytes at 0xfffffffffffffffd
      0xfffffffffffffffd                     (unmapped)             ->  lane 0             reads as all ones
      0xfffffffffffffffe-0xffffffffffffffff  TOP         bytes 0-1  ->  lanes 1-2  0xab01
      value 0xab01ff

    """

  stderr = "mmio: standard input:3: that runs past the end of the 64-bit address space\n"
  with_tool(
    () => expect run_with_map(map, input: input) == CommandResult { exit_code: 2, stdout, stderr }
  )
}

test "with an empty map, everything is unmapped, and a long run is shown as a count"
    with scenarios {
  map = ""
  input = "show\nread 0 16\nread 0 17 = 1\nwrite 0 18 5\n"
  stdout = """
    no registers
    read 16 bytes at 0x0000
      0x0000-0x000f  (unmapped)    ->  lanes 0-15    reads as all ones
      value 0xffffffffffffffffffffffffffffffff
    read 17 bytes at 0x0000
      0x0000-0x0010  (unmapped)    ->  lanes 0-16    reads as all ones
      value 0x[ff*17]
      MISMATCH: expected 0x0000000000000000000000000000000001
    write 18 bytes at 0x0000
      0x0000-0x0011  (unmapped)    <-  lanes 0-17    write ignored
      value 0x[00*17]05

    """

  stderr = "mmio: 1 read didn't give the expected value\n"
  with_tool(
    () => expect run_with_map(map, input: input) == CommandResult { exit_code: 1, stdout, stderr }
  )
}
