const low_byte = Lanes { start: 0, end: 1 }

test "a write changes only its lanes, as the behavior says" {
  (behavior, expected) = each(
    (Behavior.rw, 0x0f3c),
    (Behavior.wo, 0x0f3c),
    (Behavior.w1c, 0x0f03),
    (Behavior.w1s, 0x0f3f),
  )

  var state = State { behavior, word: 0x0f0f }
  expect state.write(low_byte, 0xff3c) == :written(0x0f0f, u64(expected))
  expect state.word == expected
}

test "a register that can't be written says so" {
  var state = State { behavior: each(Behavior.ro, Behavior.rc, Behavior.fifo), word: 7 }
  expect state.write(low_byte, 0xff) == :read_only_write
  expect state.word == 7 and state.queue.is_empty()
}

test "reading one byte clears the whole register, and says what was lost" {
  var state = State { behavior: :rc, word: 0x8001 }
  expect state.peek() == 0x8001
  expect state.fire_read(low_byte) == :cleared(0x8000)
  expect state.peek() == 0
}

test "the bits on both sides of a read are lost" {
  middle = Lanes { start: 1, end: 2 }
  var events = State { behavior: :rc, word: 0x112233 }
  var received = State { behavior: :fifo, queue: Deque.of([0x112233]) }
  expect events.fire_read(middle) == :cleared(0x110033)
  expect received.fire_read(middle) == :popped(0x110033, 0)
}

test "a FIFO pops its oldest entry, and reads as zero when it's empty" {
  var state = State { behavior: :fifo, queue: Deque.of([0x0141, 0x42]) }
  expect state.peek() == 0x0141 and state.fire_read(low_byte) == :popped(0x0100, 1)
  expect state.peek() == 0x42 and state.fire_read(low_byte) == :popped(0, 0)
  expect state.peek() == 0 and state.fire_read(low_byte) == :underflow
}

test "a write-only register reads as zero, and keeps its word" {
  var state = State { behavior: :wo, word: 7 }
  expect state.peek() == 0 and state.fire_read(low_byte) == :write_only_read
  expect state.word == 7
}
