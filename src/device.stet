// A device: its registers, what they hold, and what a guest's accesses do to them.
import ./behavior {
  Effect, State, astray_if_bits_are_lost, is_read_once, is_same_kind, reports_read, reports_write,
  writes_byte,
}
import ./fields { Field }
import ./lanes { Lanes, same_bytes_are_equal }
import ./layout { Layout, Piece, Register, cover_exactly, fits_by_bits }
import ./span { Offset, Span }
import ./value { Value, are_same_number }

// `states[i]` belongs to `layout.registers[i]`.
pub type Device { pub readonly layout: Layout, pub readonly states: List<State> }
  claim @states.size == @layout.registers.size
  claim every i in 0..@states.size { can_hold(@layout.registers[i], @states[i]) }

// `word` has the bytes that moved, in the register's lanes. It's 0 for an unmapped piece.
pub data Step { piece: Piece, word: u64, effect: Effect }

// What an access became, and the value that it read or wrote.
pub data Outcome { steps: List<Step>, value: Value }

pub fn Outcome.went_astray(self) -> Bool { @steps.any(step => step.effect.went_astray()) }

pub fn Device.new() -> Device {
  claim result.states.is_empty()

  Device { layout: Layout.new(), states: [] }
}

// Adds a register above all the others. Returns false if it doesn't start after the last one ends.
pub fn Device.append(edit self, take register: Register, take state: State) -> Bool {
  proved require can_hold(register, state)
  claim result == (old @layout).registers.all(other => other.span.end <= (old register).span.start)
  claim if result {
    @layout.registers == (old @layout).registers + [old register]
      and identical(@states, old @states + [old state])
  } else {
    identical(self, old self)
  }

  if not @layout.append(register) { return false }
  @states.push(state)
  true
}

// Returns the register's own lanes that a piece of it covers.
pub fn lanes_within(register: Register, piece: Span) -> Lanes {
  require register.span.start <= piece.start, piece.end <= register.span.end
  claim register.span.start + result.start == piece.start
  claim register.span.start + result.end == piece.end

  Lanes { start: Int(piece.start - register.span.start), end: Int(piece.end - register.span.start) }
}

pub fn Device.read(edit self, access: Span) -> Outcome {
  claim is_after_read(old self, self, access)
  claim (old self).reads_as(access, result.value)
  claim are_steps_of(result.steps, @layout.split(access))
  claim every step in result.steps { is_read_report(step, @layout, old @states) }
  claim result.went_astray() == (@touches_unmapped(access) or (old self).loses_bits(access))
  claim every lane: Offset {
    if is_unmapped(@layout, access.start + lane) { result.value.byte(lane) == 0xff }
  }

  var steps = List<Step>(), value = Value.filled(access.size(), 0xff)
  pieces = @layout.split(access)
  for done, piece in pieces {
    invariant every step in steps { is_read_report(step, @layout, old @states) }
    invariant every i in 0..@states.size {
      if is_served(@layout.registers[i], access, pieces[..done]) {
        is_read_once((old @states)[i], @states[i])
          and has_bytes_of(value, access, @layout.registers[i], (old @states)[i].readable_word())
      } else {
        identical(@states[i], (old @states)[i])
      }
    }

    index = piece.register else {
      steps.push(Step { piece, word: 0, effect: :unmapped_read })
      continue
    }

    lanes = lanes_within(@layout.registers[index], piece.span)
    word = @states[index].peek()
    value.insert(piece.span.start - access.start, lanes, word)
    effect = @states[index].fire_read(lanes)
    step = Step { piece, word: lanes.merge(0, word), effect }
    prove word == (old @states)[index].readable_word()
    prove covered_lanes(@layout.registers[index], piece.span) == lanes
    prove reports_read(effect, (old @states)[index], lanes)
    prove is_read_report(step, @layout, old @states)
    steps.push(step)
  }

  proof read_goes_astray(old self, access, steps)
  Outcome { steps, value }
}

pub fn Device.write(edit self, access: Span, value: Value) -> Outcome {
  require value.size == access.size()

  claim is_after_write(old self, self, access, value)
  claim are_steps_of(result.steps, @layout.split(access))
  claim identical(result.value, value)
  claim result.went_astray() == @touches_unmapped(access)
  claim every step in result.steps {
    is_write_report(step, access, value, @layout, old @states, @states)
  }

  var steps = List<Step>()
  pieces = @layout.split(access)
  for done, piece in pieces {
    invariant are_steps_of(steps, pieces[..done])
    invariant every step in steps {
      is_write_report(step, access, value, @layout, old @states, @states)
    }

    invariant every i in 0..@states.size {
      if is_served(@layout.registers[i], access, pieces[..done]) {
        keeps_the_rest(access, @layout.registers[i], (old @states)[i], @states[i])
          and takes_bytes_of(value, access, @layout.registers[i], (old @states)[i], @states[i])
      } else {
        identical(@states[i], (old @states)[i])
      }
    }

    index = piece.register else {
      steps.push(Step { piece, word: 0, effect: :unmapped_write })
      continue
    }

    lanes = lanes_within(@layout.registers[index], piece.span)
    word = value.extract(piece.span.start - access.start, lanes)
    proof same_bytes_are_equal(lanes.merge(0, word), word)
    prove identical(@states[index], (old @states)[index])
    prove every earlier in steps { earlier.piece.register != index }
    step = Step { piece, word, effect: @states[index].write(lanes, word) }
    prove every earlier in steps {
      is_write_report(earlier, access, value, @layout, old @states, @states)
    }

    prove is_write_report(step, access, value, @layout, old @states, @states)
    steps.push(step)
  }

  proof finds_unmapped(self, access, steps)
  Outcome { steps, value }
}

// Changes a register from the device's side, so its behavior doesn't apply.
pub fn Device.set(edit self, index: Size, word: u64) {
  require index < @states.size
  proved require @can_set(index, word)
  claim is_after_set(old self, self, index, word)

  @states[index].word = word
}

// Changes one field from the device's side, so its behavior doesn't apply.
pub fn Device.set_field(edit self, index: Size, field: Field, value: u64) {
  require index < @states.size
  proved require @has_field(index, field) and value <= field.bits.largest()
  claim is_after_set_field(old self, self, index, field, value)

  word = field.bits.with_value(@states[index].word, value)

  // The old word has no bits beyond the register's width, and nor does the field.
  proof fits_by_bits(@layout.registers[index], @states[index].word)
  @set(index, word)
}

// Adds an entry to a FIFO from the device's side.
pub fn Device.push(edit self, index: Size, entry: u64) {
  require index < @states.size
  proved require @can_push(index, [entry])
  claim is_after_push(old self, self, index, [entry])

  @states[index].queue.push_back(entry)
}

pub fn Device.push_all(edit self, index: Size, entries: [u64]) {
  proved require @can_push(index, entries)
  claim is_after_push(old self, self, index, entries)

  for entry in entries { @push(index, entry) }
}

// It all fits, and no reserved bit is set.
pub spec fn can_hold(register: Register, state: State) -> Bool {
  has_room_for(register, state) and state.word & state.reserved() == 0
}

// Nothing is wider than the register, and nothing is kept where `show` wouldn't list it.
pub spec fn has_room_for(register: Register, state: State) -> Bool {
  register.fits(state.word)
    and (every field in state.fields.list { register.has_bits(field.bits) })
    and (state.behavior is :fields or state.fields.list.is_empty())
    and (every entry in state.queue.items() { register.fits(entry) })
    and if state.behavior is :fifo { state.word == 0 } else { state.queue.size == 0 }
}

pub spec fn Device.can_set(self, index: Size, word: u64) -> Bool {
  index < @states.size
    and @states[index].behavior is not :fifo
    and @layout.registers[index].fits(word)
    and word & @states[index].reserved() == 0
}

pub spec fn Device.has_field(self, index: Size, field: Field) -> Bool {
  index < @states.size and @states[index].fields.list.has(field)
}

pub spec fn Device.can_push(self, index: Size, entries: [u64]) -> Bool {
  index < @states.size
    and @states[index].behavior is :fifo
    and every entry in entries { @layout.registers[index].fits(entry) }
}

// Each lane has the byte that's at its address, or all ones if no register is there.
pub spec fn Device.reads_as(self, access: Span, value: Value) -> Bool {
  value.size == access.size()
    and (every i in 0..@states.size {
      has_bytes_of(value, access, @layout.registers[i], @states[i].readable_word())
    })
    and every lane in 0..value.size {
      not is_unmapped(@layout, access.start + lane) or value.byte(lane) == 0xff
    }
}

pub spec fn Device.touches_unmapped(self, access: Span) -> Bool {
  any address in access.start..access.end { is_unmapped(@layout, address) }
}

// A read of these bytes would destroy a set bit in some byte that it doesn't cover.
pub spec fn Device.loses_bits(self, access: Span) -> Bool {
  any i in 0..@states.size { loses_bits_of(access, @layout.registers[i], @states[i]) }
}

spec fn loses_bits_of(access: Span, register: Register, state: State) -> Bool {
  register.span.touches(access) and any k in 0..8 {
    not access.has(register.span.start + k) and byte_of(state.destroyed_by_read(), k) != 0
  }
}

proof fn finds_unmapped(device: Device, access: Span, steps: [Step]) {
  require are_steps_of(steps, device.layout.split(access))
  claim device.touches_unmapped(access) == any step in steps { step.piece.register is none }

  pieces = device.layout.split(access)
  cover_exactly(pieces, access.start, access.end)
  prove every step in steps {
    if step.piece.register is none { is_unmapped(device.layout, step.piece.span.start) }
  }
}

proof fn step_goes_astray(device: Device, access: Span, step: Step) {
  require device.layout.is_piece_of(access, step.piece)
  require is_read_report(step, device.layout, device.states)
  claim step.effect.went_astray() == match step.piece.register {
    some(i) => loses_bits_of(access, device.layout.registers[i], device.states[i])
    none => true
  }

  if step.piece.register is some(i) {
    register = device.layout.registers[i]
    prove register.fits(device.states[i].destroyed_by_read())
    if covered_lanes(register, step.piece.span) is some(lanes) {
      astray_if_bits_are_lost(step.effect, device.states[i], lanes)
    }
  }
}

proof fn read_goes_astray(device: Device, access: Span, steps: [Step]) {
  require are_steps_of(steps, device.layout.split(access))
  require every step in steps { is_read_report(step, device.layout, device.states) }
  claim steps.any(step => step.effect.went_astray())
    == (device.touches_unmapped(access) or device.loses_bits(access))

  finds_unmapped(device, access, steps)
  prove every step in steps {
    step.effect.went_astray() == match step.piece.register {
      some(i) => loses_bits_of(access, device.layout.registers[i], device.states[i])
      none => true
    }
  } by {
    step_goes_astray(device, access, step)
  }

  prove every i in 0..device.states.size {
    if device.layout.registers[i].span.touches(access) {
      any step in steps { step.piece.register == i }
    }
  }
}

// A read has just one right answer.
pub proof fn reads_as_one_number(device: Device, access: Span, actual: Value, other: Value) {
  require device.reads_as(access, actual)
  claim device.reads_as(access, other) == are_same_number(other, actual)
}

// A read of just one register's bytes gives its readable word.
pub proof fn reads_as_its_word(device: Device, index: Size, value: Value, word: u64) {
  require index < device.states.size

  spec register = device.layout.registers[index]

  require device.reads_as(register.span, value)
  require every k in 0..8 {
    byte_of(word, k) == if k < value.size { value.byte(k) } else { 0 }
  }

  claim word == device.states[index].readable_word()

  readable = device.states[index].readable_word()
  prove register.fits(readable)
  same_bytes_are_equal(word, readable)
}

// A read of just one register's bytes touches nothing unmapped, and leaves no bit unread.
pub proof fn whole_read_never_strays(device: Device, index: Size) {
  require index < device.states.size

  spec register = device.layout.registers[index]

  claim not device.touches_unmapped(register.span) and not device.loses_bits(register.span)

  prove register.fits(device.states[index].destroyed_by_read())
  prove every i in 0..device.states.size {
    i == index or not device.layout.registers[i].span.touches(register.span)
  }
}

// A register's side effect fired once if the read touched it, and otherwise it was left alone.
pub spec fn is_after_read(before: Device, after: Device, access: Span) -> Bool {
  identical(after.layout, before.layout) and every i in 0..after.states.size {
    if after.layout.registers[i].span.touches(access) {
      is_read_once(before.states[i], after.states[i])
    } else {
      identical(after.states[i], before.states[i])
    }
  }
}

// The bytes in the access were written, and nothing else changed.
pub spec fn is_after_write(before: Device, after: Device, access: Span, value: Value) -> Bool {
  identical(after.layout, before.layout) and every i in 0..after.states.size {
    register = after.layout.registers[i]
    keeps_the_rest(access, register, before.states[i], after.states[i])
      and takes_bytes_of(value, access, register, before.states[i], after.states[i])
  }
}

// The register has the word, whatever its behavior.
pub spec fn is_after_set(before: Device, after: Device, index: Size, word: u64) -> Bool {
  changes_only(before, after, index) and after.states[index].word == word
}

// The field has the value, and the register's other bits are unchanged.
pub spec fn is_after_set_field(
  before: Device,
  after: Device,
  index: Size,
  field: Field,
  value: u64,
) -> Bool {
  changes_only(before, after, index) and every k in 0..64 {
    has_bit(after.states[index].word, k)
      == if field.bits.has(k) {
        has_bit(value, k - field.bits.low)
      } else {
        has_bit(before.states[index].word, k)
      }
  }
}

// The FIFO has the entries behind those that it had, in order.
pub spec fn is_after_push(before: Device, after: Device, index: Size, entries: [u64]) -> Bool {
  changes_only(before, after, index)
    and after.states[index].queue.items() == before.states[index].queue.items() + entries
}

// Nothing differs but what this one register holds.
spec fn changes_only(before: Device, after: Device, index: Size) -> Bool {
  identical(after.layout, before.layout)
    and index < before.states.size
    and is_same_kind(before.states[index], after.states[index])
    and every i in 0..before.states.size {
      i == index or identical(after.states[i], before.states[i])
    }
}

spec fn are_steps_of(steps: [Step], pieces: [Piece]) -> Bool {
  steps.size == pieces.size and every i in 0..steps.size { steps[i].piece == pieces[i] }
}

// The register's piece is among those that are `done`, which are the first pieces of the access.
spec fn is_served(register: Register, access: Span, done: [Piece]) -> Bool {
  register.span.touches(access)
    and done.size > 0
    and register.span.start < done[done.size - 1].span.end
}

spec fn is_unmapped(layout: Layout, address: Int) -> Bool {
  every register in layout.registers { not register.span.has(address) }
}

// Each byte that the access shares with the register is in the value, in the lane of its address.
spec fn has_bytes_of(value: Value, access: Span, register: Register, word: u64) -> Bool {
  every address in max(access.start, register.span.start)..min(access.end, register.span.end) {
    value.byte(address - access.start) == byte_of(word, address - register.span.start)
  }
}

// The lanes of the register that the piece covers, or none if the piece isn't inside it.
spec fn covered_lanes(register: Register, piece: Span) -> Lanes? {
  if piece.start < register.span.start or register.span.end < piece.end { return none }
  Lanes { start: Int(piece.start - register.span.start), end: Int(piece.end - register.span.start) }
}

// The step has just the bytes that were read from its register, and says what that did to it.
spec fn is_read_report(step: Step, layout: Layout, before: [State]) -> Bool {
  index = step.piece.register else return step.effect is :unmapped_read and step.word == 0
  register = layout.registers.get(index) else return false
  lanes = covered_lanes(register, step.piece.span) else return false
  index < before.size and reports_read(step.effect, before[index], lanes) and every k in 0..8 {
    byte_of(step.word, k)
      == if lanes.start <= k < lanes.end { byte_of(before[index].readable_word(), k) } else { 0 }
  }
}

// The step has just the bytes that were sent to its register, and says what they did to it.
spec fn is_write_report(
  step: Step,
  access: Span,
  value: Value,
  layout: Layout,
  before: [State],
  after: [State],
) -> Bool {
  index = step.piece.register else return step.effect is :unmapped_write and step.word == 0
  register = layout.registers.get(index) else return false
  index < min(before.size, after.size)
    and reports_write(step.effect, before[index], after[index], step.word)
    and every k in 0..8 {
      address = register.span.start + k
      byte_of(step.word, k)
        == if access.has(address) and register.span.has(address) {
          value.byte(address - access.start)
        } else {
          0
        }
    }
}

// The register's bytes outside the access are unchanged, and nothing was popped.
spec fn keeps_the_rest(access: Span, register: Register, before: State, after: State) -> Bool {
  is_same_kind(before, after) and identical(after.queue, before.queue) and every k in 0..8 {
    address = register.span.start + k
    (access.has(address) and register.span.has(address))
      or byte_of(after.word, k) == byte_of(before.word, k)
  }
}

// Each byte that the access shares with the register was written from the lane of its address.
spec fn takes_bytes_of(
  value: Value,
  access: Span,
  register: Register,
  before: State,
  after: State,
) -> Bool {
  every k in 0..8 {
    address = register.span.start + k
    if access.has(address) and register.span.has(address) {
      writes_byte(before, after, k, value.byte(address - access.start))
    }
  }
}
