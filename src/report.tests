import ./register_map
import ./syntax { parse_value }

fn sample() -> Device {
  register_map.parse([
    "CTRL 0 4 rw 0x11223344",
    "EVENTS 4 2 rc 0x8001",
    "KEY 7 1 wo 9",
    "IDLE 8 1 fifo",
    "RX 9 2 fifo 0x4142 0x4344",
  ])
}

test "a read shows its pieces, lanes, side effects and value" {
  var device = sample()
  span = Span { start: 2, end: 10 }
  outcome = device.read(span)
  expect access(:read, span, outcome, device) == """
    read 8 bytes at 0x0002
      0x0002-0x0003  CTRL        bytes 2-3  ->  lanes 0-1  0x1122....
      0x0004-0x0005  EVENTS      bytes 0-1  ->  lanes 2-3  0x8001      cleared
      0x0006         (unmapped)             ->  lane 4                 reads as all ones
      0x0007         KEY         byte 0     ->  lane 5     0x00        write-only, reads as zeros
      0x0008         IDLE        byte 0     ->  lane 6     0x00        FIFO is empty, reads as zeros
      0x0009         RX          byte 0     ->  lane 7     0x..42      popped, 1 left, lost 0x4100 unread
      value 0x420000ff80011122

    """
}

test "a write shows each register before and after" {
  var device = sample()
  span = Span { start: 3, end: 7 }
  outcome = device.write(span, parse_value("0xddccbbaa", 4))
  expect access(:write, span, outcome, device) == """
    write 4 bytes at 0x0003
      0x0003         CTRL        byte 3     <-  lane 0     0xaa......  was 0x11223344, now 0xaa223344
      0x0004-0x0005  EVENTS      bytes 0-1  <-  lanes 1-2  0xccbb      read-only, write ignored
      0x0006         (unmapped)             <-  lane 3                 write ignored
      value 0xddccbbaa

    """
}

test "a listing shows what a read wouldn't" {
  expect registers(sample(), []) == "no registers\n"
  expect registers(sample(), [2, 3, 4]) == """
    0x0007         KEY   wo    0x09
    0x0008         IDLE  fifo  []
    0x0009-0x000a  RX    fifo  [0x4142 0x4344]

    """
}

test "an address is printed in full, however high it is" {
  var device = register_map.parse(["TOP 0xfffffffffffffffe 2 rc 0x8001"])
  span = Span { start: 0xffff_ffff_ffff_ffff, end: 1 << 64 }
  outcome = device.read(span)
  expect registers(device, [0]) == "0xfffffffffffffffe-0xffffffffffffffff  TOP  rc  0x0000\n"
  expect access(:read, span, outcome, device) == """
    read 1 byte at 0xffffffffffffffff
      0xffffffffffffffff  TOP  byte 1  ->  lane 0  0x80..  cleared, lost 0x0001 unread
      value 0x80

    """
}

test "a field's line goes under its row, and doesn't widen the columns" {
  var device = register_map.parse([
    "A 0 1 rw",
    "B 1 2 fields 0x0180",
    ".RATHER_LONG_NAME 8:7 w1c",
    ".ON 0 rw",
    ".IDLE 1 ro",
    "C 3 1 rw",
  ])

  span = Span { start: 0, end: 4 }
  outcome = device.write(span, parse_value("0x11010322", 4))
  expect access(:write, span, outcome, device) == """
    write 4 bytes at 0x0000
      0x0000         A  byte 0     <-  lane 0     0x22    was 0x00, now 0x22
      0x0001-0x0002  B  bytes 0-1  <-  lanes 1-2  0x0103  was 0x0180, now 0x0081
        B.ON 0 rw 0x0 -> 0x1
        B.RATHER_LONG_NAME 8:7 w1c 0x3 -> 0x1
      0x0003         C  byte 0     <-  lane 3     0x11    was 0x00, now 0x11
      value 0x11010322

    """
  expect registers(device, [1, 2]) == """
    0x0001-0x0002  B  fields  0x0081
        B.ON 0 rw 0x1
        B.IDLE 1 ro 0x0
        B.RATHER_LONG_NAME 8:7 w1c 0x1
    0x0003         C  rw      0x11

    """
}
