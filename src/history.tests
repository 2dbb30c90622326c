import system { FakeDisk, FakeEnv }

with Env = FakeEnv { vars: Map.of_pairs([("HOME", "/home/ann")]) },
  Fs, Disk, FileInfo, FileControl = FakeDisk.new()

test "the newest 10,000 entries are recalled" {
  lines = List.filled_by(10_000, address => "read {address} 1\n")
  Fs.write_file("/home/ann/.local/state/mmio/history", lines.join(""))
  save("show")

  entries = load()
  expect entries.size == 10_000
  expect entries.first() == "read 1 1" and entries.last() == "show"
}
