import system { FakeDisk, FakeEnv }

with Env = FakeEnv { vars: Map.of_pairs([("HOME", "/home/ann")]) },
  Fs, Disk, FileInfo, FileControl = FakeDisk.new()

const history_file = "/home/ann/.local/state/mmio/history"

test "the newest 10,000 entries are recalled" {
  lines = List.filled_by(10_000, address => "read {address} 1\n")
  Fs.write_file(history_file, lines.join(""))
  save("show")

  entries = load()
  expect entries.size == 10_000
  expect entries.first() == "read 1 1" and entries.last() == "show"
}

test "an entry isn't joined to a last line that was cut short" {
  Fs.write_file(history_file, "read CTRL\nwrite CTRL 0x12")
  save("read RX")
  expect load().last() == "read RX"
}
