import system { FakeDisk, FakeEnv, FakeStdin, FakeStdout }
import unix { FakeStderr, FakeTerminal }
import ./register_map

with Env = FakeEnv { vars: Map.of_pairs([("TERM", "dumb")]) },
  Fs, Disk, FileInfo, FileControl = FakeDisk.new(),
  Terminal = FakeTerminal.new(),
  Stdin = FakeStdin.new([]),
  Stdout, Console = FakeStdout.new(),
  Stderr = FakeStderr.new()

// The terminal counts bytes, whether they're a byte-order mark, part of a character or not text.
test "a plain prompt runs a line just if it's under 4,095 bytes, whatever they are" {
  size = each(4094, 4095, 4096)
  var line = concat([each("", "\u{feff}"), "read A = 1 #", each("", "é", "\rshow #")])
  line.grow_to(size, each(u8(' '), u8(0xff)))
  Stdin.input = concat([line, each("\n", "\r\n", "")])

  var session = Session.new(register_map.parse(["A 0 1 rw"]))
  interact(edit session)
  expect session.mismatches == if size < 4095 { 1 } else { 0 }
  expect Stderr.bytes.contains("may have been cut") == (size >= 4095)
}
