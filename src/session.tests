import ./register_map
import ./syntax { Mistake }

fn sample() -> Session {
  Session.new(register_map.parse(["CTRL 0 4 rw 0x11223344", "RX 4 2 fifo 0x4142 0x4344"]))
}

fn with_fields() -> Session {
  Session.new(register_map.parse([
    "S 0 2 fields 0x3185",
    ".ON 0 rw",
    ".PARITY 2 rc",
    ".ERRORS 9:6 rc",
    ".KEY 13:12 wo",
  ]))
}

fn Session.last_line(edit self, line: Str) -> Text {
  output = @run(line).text
  "{(output.lines().last() else "").trim()}"
}

// Returns why the line is refused, and expects that it changed nothing.
fn Session.refusal(self, line: Str) -> Text {
  var session = copy self
  _ = session.run(line) catch e {
    expect session.device == @device
    return e.message
  }

  "accepted"
}

test "an access is placed by an address, a name, or a name and an offset" {
  var session = sample()
  expect session.last_line("read CTRL") == "value 0x11223344"
  expect session.last_line("read CTRL 1") == "value 0x44"
  expect session.last_line("r CTRL+1 2  # the middle") == "value 0x2233"
  expect session.last_line("write CTRL 4") == "value 0x00000004"
  expect session.last_line("w 0x3 1 0xaa") == "value 0xaa"
  expect session.last_line("read 0 7") == "value 0xff4142aa000004"
  expect session.run(each("", " \t", "# read RX")).text == ""
}

test "an access can span the whole address space" {
  var session = sample()
  expect session.last_line("write 0 0x1_0000_0000_0000_0000 0x55")
    == "value 0x[00*18446744073709551615]55"
  expect session.last_line("read 0 0x1_0000_0000_0000_0000 = 0x55")
    == "MISMATCH: expected 0x[00*18446744073709551615]55"
  expect session.last_line("read 0 0x1_0000_0000_0000_0000")
    == "value 0x[ff*18446744073709551610]434400000055"
}

test "a read is compared with the value that was recorded" {
  var session = sample()
  expect session.last_line("read RX = 0x4142") == "value 0x4142"
  expect session.last_line("read RX 3 = 0xff4344") == "value 0xff4344"
  expect session.mismatches == 0
  expect session.last_line("read RX = 1") == "MISMATCH: expected 0x0001"
  expect session.mismatches == 1
}

test "a wide read is a mismatch even if only its highest lane is wrong" {
  var session = sample()
  expect session.last_line("read 0 9 = 0xfe_ffff_4142_11223344")
    == "MISMATCH: expected 0xfeffff414211223344"
  expect session.last_line("read 0 9 = 0xff_ffff_4344_11223344") == "value 0xffffff434411223344"
  expect session.mismatches == 1
}

test "a bad access says what's wrong" {
  expect sample().refusal("peek 0 4") == "'peek' isn't a command: try help"
  expect sample().refusal(each("read", "read 0 4 5", "read 0 4 =", "read = 1", "read RX = 1 2"))
    == "expected read WHERE [WIDTH] [= VALUE]"
  expect sample().refusal(each("write", "write CTRL", "w 0 1 2 3"))
    == "expected write WHERE [WIDTH] VALUE"
  expect sample().refusal("read 4") == "an access at 4 needs a width in bytes"
  expect sample().refusal("write CTRL+1 5") == "an access at CTRL+1 needs a width in bytes"
  expect sample().refusal("read ctrl") == "no register is named 'ctrl'"
  expect sample().refusal("read 0 0") == "a width is at least 1 byte"
  expect sample().refusal("write RX 0x10000") == "0x10000 doesn't fit in 2 bytes"
  expect sample().refusal(each("read 0xffffffffffffffff 2", "read RX+0xffffffffffffffff 1"))
    == "that runs past the end of the 64-bit address space"
}

test "a refused read pops nothing" {
  var session = sample()
  expect session.run("read RX = 0x10000") fails _
  expect session.last_line("read RX") == "value 0x4142"
}

test "the device's side sets a register and fills a FIFO, until a reset" {
  var session = sample()
  at_start = session.run("show").text
  expect at_start.lines().size == 2
  expect session.run("set CTRL 5").text == "0x0000-0x0003  CTRL  rw  0x00000005\n"
  expect session.run("push RX 1 2").text == "pushed 2 to RX, 4 waiting\n"
  expect session.run("show RX").text == "0x0004-0x0005  RX  fifo  [0x4142 0x4344 0x0001 0x0002]\n"
  _ = session.run("reset")
  expect session.run("show").text == at_start
}

test "set stores a whole value, whatever the register's behavior" {
  behavior = each("rw", "ro", "wo", "rc", "w1c", "w1s")
  var session = Session.new(register_map.parse(["A 0 2 {behavior} 0x0ff0"]))
  expect session.run("set A 0x3c3c").text == "0x0000-0x0001  A  {behavior}  0x3c3c\n"
}

test "the other commands say what's wrong too" {
  expect sample().refusal("set RX 1") == "RX is a FIFO: use push"
  expect sample().refusal("push CTRL 1") == "CTRL isn't a FIFO: use set"
  expect sample().refusal("set CTRL") == "expected set NAME VALUE"
  expect sample().refusal("push RX") == "expected push NAME VALUE..."
  expect sample().refusal("push RX 1 0x10000") == "0x10000 doesn't fit in 2 bytes"
  expect sample().refusal("show RX TX") == "no register is named 'TX'"
  expect sample().refusal("reset RX") == "expected reset"
}

test "help lists the commands" {
  var session = sample()
  expect session.run("help").text.starts_with("read WHERE [WIDTH] [= VALUE]  read as the driver")
  expect session.run("help").text.contains("a field's full name")
}

test "a fields register with no fields is all reserved" {
  var session = Session.new(register_map.parse(["A 0 2 fields"]))
  expect session.run("write A+1 1 0x81").text
    .contains("was 0x0000, now 0x0000, reserved 0x8100 ignored\n")
  expect session.run("read A = 0").text.ends_with("lanes 0-1  0x0000\n  value 0x0000\n")
  expect session.run("set A 0").text == "0x0000-0x0001  A  fields  0x0000\n"
  expect session.run("set A 0x10") fails Mistake { message: "that sets A's reserved bits 0x0010" }
  expect register_map.parse(["A 0 2 fields 1"]) fails _
}

test "set changes one field alone, whatever its behavior, until a reset" {
  behavior = each("rw", "ro", "wo", "rc", "w1c", "w1s")
  map: List<Text> = ["A 0 2 fields 0xf3cf", ".LO 3:0 rw", ".MID 11:4 {behavior}", ".HI 15:12 ro"]
  var session = Session.new(register_map.parse(map))
  at_start = session.run("show").text
  output = session.run("set A.MID 0xa5").text
  expect output.starts_with("0x0000-0x0001  A  fields  0xfa5f\n")
  expect output == session.run(each("show A", "show A.LO")).text
  _ = session.run("reset")
  expect session.run("show").text == at_start
}

test "a field is refused where only a register will do" {
  line = each(
    "write S.ON 1",
    "w S.ON 1 1",
    "write S.ON+0 1 1",
    "push S.ON 1",
    "read S.ON 2",
    "read S.ON+0 1",
  )
  expect with_fields().refusal(line)
    == "S.ON is a field: use read, set or show, with no width or offset"
  expect with_fields().refusal("set S.OFF 1") == "no register is named 'S.OFF'"
  expect with_fields().refusal(each("set S.ON+0 1", "set S.ON 1 1", "show S.ON+0", "read S.ON+0"))
    != "accepted"
}

test "a value that's too wide for its field is refused" {
  expect with_fields().refusal(each("set S.ON 2", "read S.ON = 2")) == "2 doesn't fit in 1 bit"
  value = each("16", "0x1_0000_0000_0000_0000")
  expect with_fields().refusal(each("set S.ERRORS {value}", "read S.ERRORS = {value}"))
    == "{value} doesn't fit in 4 bits"
}

test "reading a field is a read of its register, and then says what the driver got" {
  (name, got) = each(("S.ON", "0x1"), ("S.ERRORS", "0x6"), ("S.KEY", "0x0"))
  var whole = with_fields(), session = with_fields()
  expect session.run("read {name} = {got}").text
    == whole.run("read S").text + "  field {name} {got}\n"
  expect session.device == whole.device and session.mismatches == 0
}

test "a field is compared with what was read, and not with what's stored" {
  var session = with_fields()
  expect session.run("read S.KEY = 3").text
    .ends_with("  field S.KEY 0x0\n  MISMATCH: expected 0x3\n")
  expect session.mismatches == 1
}

test "a quiet line does all its work, and prints nothing" {
  var usual = sample(), quiet = sample()
  for line in ["write CTRL+1 1 7", "read RX", "r RX = 0x4344", "push RX 1", "set CTRL 5", "reset"] {
    expect usual.run(line).text != "" and quiet.run(line, is_quiet: true).text == ""
    expect quiet.device == usual.device
  }
}

test "so does a quiet line that names a field" {
  line = each("read S.ON", "read S.ERRORS = 6", "set S.KEY 1")
  var usual = with_fields(), quiet = with_fields()
  expect usual.run(line).text != "" and quiet.run(line, is_quiet: true).text == ""
  expect quiet.device == usual.device and quiet.device != with_fields().device
}

test "a mismatch, show and help are printed in full, even if they're quiet" {
  line = each("read S = 1", "read S.ERRORS = 5", "show", "show S.ON", "help")
  var usual = with_fields(), quiet = with_fields()
  expect quiet.run(line, is_quiet: true).text == usual.run(line).text
  expect quiet.device == usual.device and quiet.mismatches == usual.mismatches
}
