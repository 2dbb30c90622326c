import ./bits { Bit, Bits }
import ./fields { Field, FieldBehavior }

const low_byte = Lanes { start: 0, end: 1 }

test "a write changes only its lanes, as the behavior says" {
  (behavior, expected) = each(
    (Behavior.rw, 0x0f3c),
    (Behavior.wo, 0x0f3c),
    (Behavior.w1c, 0x0f03),
    (Behavior.w1s, 0x0f3f),
  )

  var state = State { behavior, word: 0x0f0f }
  expect state.write(low_byte, 0xff3c) == :written(0x0f0f, u64(expected))
  expect state.word == expected
}

test "a register that can't be written says so" {
  var state = State { behavior: each(Behavior.ro, Behavior.rc, Behavior.fifo), word: 7 }
  expect state.write(low_byte, 0xff) == :read_only_write
  expect state.word == 7 and state.queue.is_empty()
}

test "reading one byte clears the whole register, and says what was lost" {
  var state = State { behavior: :rc, word: 0x8001 }
  expect state.peek() == 0x8001
  expect state.fire_read(low_byte) == :cleared(0x8000)
  expect state.peek() == 0
}

test "the bits on both sides of a read are lost" {
  middle = Lanes { start: 1, end: 2 }
  var events = State { behavior: :rc, word: 0x112233 }
  var received = State { behavior: :fifo, queue: Deque.of([0x112233]) }
  expect events.fire_read(middle) == :cleared(0x110033)
  expect received.fire_read(middle) == :popped(0x110033, 0)
}

test "a FIFO pops its oldest entry, and reads as zero when it's empty" {
  var state = State { behavior: :fifo, queue: Deque.of([0x0141, 0x42]) }
  expect state.peek() == 0x0141 and state.fire_read(low_byte) == :popped(0x0100, 1)
  expect state.peek() == 0x42 and state.fire_read(low_byte) == :popped(0, 0)
  expect state.peek() == 0 and state.fire_read(low_byte) == :underflow
}

test "a write-only register reads as zero, and keeps its word" {
  var state = State { behavior: :wo, word: 7 }
  expect state.peek() == 0 and state.fire_read(low_byte) == :write_only_read
  expect state.word == 7
}

fn with_fields(word: u64, listed: [(Bit, Bit, FieldBehavior)]) -> State {
  var fields = Fields.new()
  for (high, low, behavior) in listed {
    expect fields.add(Field { name: "F{low}", bits: Bits { high, low }, behavior }) is none
  }

  State { behavior: :fields, word, fields }
}

test "a write treats each bit by its field, and only in its lanes" {
  (behavior, expected) = each(
    (Behavior.rw, 0x0a50),
    (Behavior.wo, 0x0a50),
    (Behavior.w1c, 0x0a20),
    (Behavior.w1s, 0x0a70),
    (Behavior.ro, 0x0a30),
    (Behavior.rc, 0x0a30),
  )

  var state = with_fields(0x0a30, [(11, 4, behavior)])
  expect state.write(low_byte, 0xff59) == :written_fields(0x0a30, u64(expected), 0x0009)
  expect state.word == expected
}

test "a read clears every rc field and no other, and loses only those bits" {
  var state =
    with_fields(0x3d85, [(0, 0, :ro), (2, 2, :rc), (9, 6, :rc), (11, 10, :w1c), (13, 12, :wo)])
  expect state.peek() == 0x0d85
  expect state.fire_read(low_byte) == :cleared_fields(0x3d85, 0x3c01, 0x0100)
  expect state.fire_read(low_byte) == :cleared_fields(0x3c01, 0x3c01, 0)
}

test "a read of fields has no side effect if none of them is rc" {
  var state = with_fields(7, [(7, 0, :wo)])
  expect state.peek() == 0 and state.fire_read(low_byte) == :plain_read
  expect state.word == 7
}
