import ./value { number }

fn span(start: Offset, size: Offset) -> Span { Span { start, end: start + size } }

// Bytes 6, 7 and those from 10 on are unmapped.
fn sample() -> Device {
  var device = Device.new()
  control = State { behavior: :rw, word: 0x11223344 }
  events = State { behavior: :rc, word: 0x8001 }
  received = State { behavior: :fifo, queue: Deque.of([0x4142, 0x4344, 0x4546]) }
  expect device.append(Register { name: "CTRL", span: span(0, 4) }, control)
  expect device.append(Register { name: "EVENTS", span: span(4, 2) }, events)
  expect device.append(Register { name: "RX", span: span(8, 2) }, received)
  device
}

fn Device.words(self) -> List<u64> { @states.map(state => state.peek()) }

test "a read merges its pieces, and fires each side effect once" {
  var device = sample()
  outcome = device.read(span(3, 8))
  expect outcome.value.hex() == "0xff4142ffff800111"
  expect outcome.steps.map(step => step.effect)
    == [:plain_read, :cleared(0), :unmapped_read, :popped(0, 2), :unmapped_read]
  expect device.words() == [0x11223344, 0, 0x4344]
}

test "a read that stops just short of a register doesn't fire it" {
  var device = sample()
  expect device.read(span(0, 4)).value.hex() == "0x11223344"
  expect device.read(span(6, 2)).value.hex() == "0xffff"
  expect device.states == sample().states
}

test "reading a FIFO a byte at a time pops it twice" {
  var device = sample()
  expect device.read(span(8, 1)).value.hex() == "0x42"
  expect device.read(span(9, 1)).value.hex() == "0x43"
  expect device.states[2].queue.size == 1
}

test "a write in the middle of a register keeps the bytes on both sides" {
  var device = sample()
  outcome = device.write(span(1, 2), number(2, [0xef, 0xbe]))
  expect outcome.steps.map(step => step.effect) == [:written(0x11223344, 0x11beef44)]
  expect device.words() == [0x11beef44, 0x8001, 0x4142]
}

test "a write fires no read side effect, and is ignored where nothing is mapped" {
  var device = sample()
  outcome = device.write(span(3, 7), number(7, [1, 2, 3, 4, 5, 6, 7]))
  expect outcome.steps.map(step => step.effect)
    == [:written(0x11223344, 0x01223344), :read_only_write, :unmapped_write, :read_only_write]
  expect device.words() == [0x01223344, 0x8001, 0x4142]
  expect device.read(span(6, 2)).value.hex() == "0xffff"
}
