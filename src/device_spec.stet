// The terms that a device's claims are stated in. None of this runs.
part of device

// What a register can hold.

// It all fits, and no reserved bit is set.
pub spec fn can_hold(register: Register, state: State) -> Bool {
  has_room_for(register, state) and state.word & state.reserved() == 0
}

// Nothing is wider than the register, and nothing is kept where `show` wouldn't list it.
pub spec fn has_room_for(register: Register, state: State) -> Bool {
  register.fits(state.word)
    and (every field in state.fields.list { register.has_bits(field.bits) })
    and (state.behavior is :fields or state.fields.list.is_empty())
    and (every entry in state.queue.items() { register.fits(entry) })
    and if state.behavior is :fifo { state.word == 0 } else { state.queue.size == 0 }
}

// A read: what it changes, what it gives, and what it reports.

// A register's side effect fired once if the read touched it, and otherwise it was left alone.
pub spec fn is_after_read(before: Device, after: Device, access: Span) -> Bool {
  identical(after.layout, before.layout) and every i in 0..after.states.size {
    if after.layout.registers[i].span.touches(access) {
      is_read_once(before.states[i], after.states[i])
    } else {
      identical(after.states[i], before.states[i])
    }
  }
}

// Each lane has the byte that's at its address, or all ones if no register is there.
pub spec fn Device.reads_as(self, access: Span, value: Value) -> Bool {
  value.size == access.size()
    and (every i in 0..@states.size {
      has_bytes_of(value, access, @layout.registers[i], @states[i].readable_word())
    })
    and every lane in 0..value.size {
      not is_unmapped(@layout, access.start + lane) or value.byte(lane) == 0xff
    }
}

// Each byte that the access shares with the register is in the value, in the lane of its address.
spec fn has_bytes_of(value: Value, access: Span, register: Register, word: u64) -> Bool {
  every address in max(access.start, register.span.start)..min(access.end, register.span.end) {
    value.byte(address - access.start) == byte_of(word, address - register.span.start)
  }
}

// The step has just the bytes that were read from its register, and says what that did to it.
spec fn is_read_report(step: Step, layout: Layout, before: [State]) -> Bool {
  index = step.piece.register else return step.effect is :unmapped_read and step.word == 0
  register = layout.registers.get(index) else return false
  lanes = covered_lanes(register, step.piece.span) else return false
  index < before.size and reports_read(step.effect, before[index], lanes) and every k in 0..8 {
    byte_of(step.word, k)
      == if lanes.start <= k < lanes.end { byte_of(before[index].readable_word(), k) } else { 0 }
  }
}

// The lanes of the register that the piece covers, or none if the piece isn't inside it.
spec fn covered_lanes(register: Register, piece: Span) -> Lanes? {
  if piece.start < register.span.start or register.span.end < piece.end { return none }
  Lanes { start: Int(piece.start - register.span.start), end: Int(piece.end - register.span.start) }
}

// A write: what it changes, and what it reports.

// The bytes in the access were written, and nothing else changed.
pub spec fn is_after_write(before: Device, after: Device, access: Span, value: Value) -> Bool {
  identical(after.layout, before.layout) and every i in 0..after.states.size {
    register = after.layout.registers[i]
    keeps_the_rest(access, register, before.states[i], after.states[i])
      and takes_bytes_of(value, access, register, before.states[i], after.states[i])
  }
}

// The register's bytes outside the access are unchanged, and nothing was popped.
spec fn keeps_the_rest(access: Span, register: Register, before: State, after: State) -> Bool {
  is_same_kind(before, after) and identical(after.queue, before.queue) and every k in 0..8 {
    address = register.span.start + k
    (access.has(address) and register.span.has(address))
      or byte_of(after.word, k) == byte_of(before.word, k)
  }
}

// Each byte that the access shares with the register was written from the lane of its address.
spec fn takes_bytes_of(
  value: Value,
  access: Span,
  register: Register,
  before: State,
  after: State,
) -> Bool {
  every k in 0..8 {
    address = register.span.start + k
    if access.has(address) and register.span.has(address) {
      writes_byte(before, after, k, value.byte(address - access.start))
    }
  }
}

// The step has just the bytes that were sent to its register, and says what they did to it.
spec fn is_write_report(
  step: Step,
  access: Span,
  value: Value,
  layout: Layout,
  before: [State],
  after: [State],
) -> Bool {
  index = step.piece.register else return step.effect is :unmapped_write and step.word == 0
  register = layout.registers.get(index) else return false
  index < min(before.size, after.size)
    and reports_write(step.effect, before[index], after[index], step.word)
    and every k in 0..8 {
      address = register.span.start + k
      byte_of(step.word, k)
        == if access.has(address) and register.span.has(address) {
          value.byte(address - access.start)
        } else {
          0
        }
    }
}

// How a read's or a write's steps follow its pieces.

spec fn are_steps_of(steps: [Step], pieces: [Piece]) -> Bool {
  steps.size == pieces.size and every i in 0..steps.size { steps[i].piece == pieces[i] }
}

// The register's piece is among those that are `done`, which are the first pieces of the access.
spec fn is_served(register: Register, access: Span, done: [Piece]) -> Bool {
  register.span.touches(access)
    and done.size > 0
    and register.span.start < done[done.size - 1].span.end
}

// When an access goes astray.

pub spec fn Device.touches_unmapped(self, access: Span) -> Bool {
  any address in access.start..access.end { is_unmapped(@layout, address) }
}

spec fn is_unmapped(layout: Layout, address: Int) -> Bool {
  every register in layout.registers { not register.span.has(address) }
}

// A read of these bytes would destroy a set bit in some byte that it doesn't cover.
pub spec fn Device.loses_bits(self, access: Span) -> Bool {
  any i in 0..@states.size { loses_bits_of(access, @layout.registers[i], @states[i]) }
}

spec fn loses_bits_of(access: Span, register: Register, state: State) -> Bool {
  register.span.touches(access) and any k in 0..8 {
    not access.has(register.span.start + k) and byte_of(state.destroyed_by_read(), k) != 0
  }
}

// The device's own changes: when each is allowed, and what it does.

pub spec fn Device.can_set(self, index: Size, word: u64) -> Bool {
  index < @states.size
    and @states[index].behavior is not :fifo
    and @layout.registers[index].fits(word)
    and word & @states[index].reserved() == 0
}

// The register has the word, whatever its behavior.
pub spec fn is_after_set(before: Device, after: Device, index: Size, word: u64) -> Bool {
  changes_only(before, after, index) and after.states[index].word == word
}

pub spec fn Device.has_field(self, index: Size, field: Field) -> Bool {
  index < @states.size and @states[index].fields.list.has(field)
}

// The field has the value, and the register's other bits are unchanged.
pub spec fn is_after_set_field(
  before: Device,
  after: Device,
  index: Size,
  field: Field,
  value: u64,
) -> Bool {
  changes_only(before, after, index) and every k in 0..64 {
    has_bit(after.states[index].word, k)
      == if field.bits.has(k) {
        has_bit(value, k - field.bits.low)
      } else {
        has_bit(before.states[index].word, k)
      }
  }
}

pub spec fn Device.can_push(self, index: Size, entries: [u64]) -> Bool {
  index < @states.size
    and @states[index].behavior is :fifo
    and every entry in entries { @layout.registers[index].fits(entry) }
}

// The FIFO has the entries behind those that it had, in order.
pub spec fn is_after_push(before: Device, after: Device, index: Size, entries: [u64]) -> Bool {
  changes_only(before, after, index)
    and after.states[index].queue.items() == before.states[index].queue.items() + entries
}

// Nothing differs but what this one register holds.
spec fn changes_only(before: Device, after: Device, index: Size) -> Bool {
  identical(after.layout, before.layout)
    and index < before.states.size
    and is_same_kind(before.states[index], after.states[index])
    and every i in 0..before.states.size {
      i == index or identical(after.states[i], before.states[i])
    }
}
