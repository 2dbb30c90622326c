import system { FakeDisk, FakeEnv }

with Env = FakeEnv { vars: Map.of_pairs([("HOME", "/home/ann")]) },
  Fs, Disk, FileInfo, FileControl = FakeDisk.new()

const history_file = "/home/ann/.local/state/mmio/history"

test "the newest 10,000 entries are recalled" {
  lines = List.filled_by(10_000, address => "read {address} 1\n")
  Fs.write_file(history_file, lines.join(""))
  save("show")

  entries = load()
  expect entries.size == 10_000
  expect entries.first() == "read 1 1" and entries.last() == "show"
}

test "an entry isn't joined to a last line that was cut short" {
  Fs.write_file(history_file, "read CTRL\nwrite CTRL 0x12")
  save("read RX")
  expect load().last() == "read RX"
}

// `room` is how much the disk has free when an entry is saved, or none for plenty.
type Room = Int where 0 <= it <= 12

test "each entry that was saved is recalled, whatever the disk did to others" (rooms: List<Room?>) {
  var saved = List<Text>()
  for address, room in rooms {
    entry = "read {address} 1"
    Fs.free_bytes = room else 1_000_000
    save(entry) catch e {
      expect e is io.Error { reason: :full, .. } and room is not none
      continue
    }

    saved.push(entry)
    expect load().filter(recalled => saved.has(recalled)) == saved
  }
}
