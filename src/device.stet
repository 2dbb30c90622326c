// A device: its registers, what they hold, and what a guest's accesses do to them.
part device_spec, device_lemmas

import ./behavior {
  Effect, State, astray_if_bits_are_lost, is_read_once, is_same_kind, reports_read, reports_write,
  writes_byte,
}
import ./fields { Field }
import ./lanes { Lanes, same_bytes_are_equal }
import ./layout { Layout, Piece, Register, cover_exactly, fits_by_bits }
import ./span { Offset, Span }
import ./value { Value, are_same_number }

// `states[i]` belongs to `layout.registers[i]`.
pub type Device { pub readonly layout: Layout, pub readonly states: List<State> }
  claim @states.size == @layout.registers.size
  claim every i in 0..@states.size { can_hold(@layout.registers[i], @states[i]) }

// `word` has the bytes that moved, in the register's lanes. It's 0 for an unmapped piece.
pub data Step { piece: Piece, word: u64, effect: Effect }

// What an access became, and the value that it read or wrote.
pub data Outcome { steps: List<Step>, value: Value }

pub fn Outcome.went_astray(self) -> Bool { @steps.any(step => step.effect.went_astray()) }

pub fn Device.new() -> Device {
  claim result.states.is_empty()

  Device { layout: Layout.new(), states: [] }
}

// Adds a register above all the others. Returns false if it doesn't start after the last one ends.
pub fn Device.append(edit self, take register: Register, take state: State) -> Bool {
  proved require can_hold(register, state)
  claim result == (old @layout).registers.all(other => other.span.end <= (old register).span.start)
  claim if result {
    @layout.registers == (old @layout).registers + [old register]
      and identical(@states, old @states + [old state])
  } else {
    identical(self, old self)
  }

  if not @layout.append(register) { return false }
  @states.push(state)
  true
}

// Returns the register's own lanes that a piece of it covers.
pub fn lanes_within(register: Register, piece: Span) -> Lanes {
  require register.span.start <= piece.start, piece.end <= register.span.end
  claim register.span.start + result.start == piece.start
  claim register.span.start + result.end == piece.end

  Lanes { start: Int(piece.start - register.span.start), end: Int(piece.end - register.span.start) }
}

pub fn Device.read(edit self, access: Span) -> Outcome {
  claim is_after_read(old self, self, access)
  claim (old self).reads_as(access, result.value)
  claim are_steps_of(result.steps, @layout.split(access))
  claim every step in result.steps { is_read_report(step, @layout, old @states) }
  claim result.went_astray() == (@touches_unmapped(access) or (old self).loses_bits(access))
  claim every lane: Offset {
    if is_unmapped(@layout, access.start + lane) { result.value.byte(lane) == 0xff }
  }

  var steps = List<Step>(), value = Value.filled(access.size(), 0xff)
  pieces = @layout.split(access)
  for done, piece in pieces {
    invariant every step in steps { is_read_report(step, @layout, old @states) }
    invariant every i in 0..@states.size {
      if is_served(@layout.registers[i], access, pieces[..done]) {
        is_read_once((old @states)[i], @states[i])
          and has_bytes_of(value, access, @layout.registers[i], (old @states)[i].readable_word())
      } else {
        identical(@states[i], (old @states)[i])
      }
    }

    index = piece.register else {
      steps.push(Step { piece, word: 0, effect: :unmapped_read })
      continue
    }

    lanes = lanes_within(@layout.registers[index], piece.span)
    word = @states[index].peek()
    value.insert(piece.span.start - access.start, lanes, word)
    effect = @states[index].fire_read(lanes)
    step = Step { piece, word: lanes.merge(0, word), effect }
    prove word == (old @states)[index].readable_word()
    prove covered_lanes(@layout.registers[index], piece.span) == lanes
    prove reports_read(effect, (old @states)[index], lanes)
    prove is_read_report(step, @layout, old @states)
    steps.push(step)
  }

  proof read_goes_astray(old self, access, steps)
  Outcome { steps, value }
}

pub fn Device.write(edit self, access: Span, value: Value) -> Outcome {
  require value.size == access.size()

  claim is_after_write(old self, self, access, value)
  claim are_steps_of(result.steps, @layout.split(access))
  claim identical(result.value, value)
  claim result.went_astray() == @touches_unmapped(access)
  claim every step in result.steps {
    is_write_report(step, access, value, @layout, old @states, @states)
  }

  var steps = List<Step>()
  pieces = @layout.split(access)
  for done, piece in pieces {
    invariant are_steps_of(steps, pieces[..done])
    invariant every step in steps {
      is_write_report(step, access, value, @layout, old @states, @states)
    }

    invariant every i in 0..@states.size {
      if is_served(@layout.registers[i], access, pieces[..done]) {
        keeps_the_rest(access, @layout.registers[i], (old @states)[i], @states[i])
          and takes_bytes_of(value, access, @layout.registers[i], (old @states)[i], @states[i])
      } else {
        identical(@states[i], (old @states)[i])
      }
    }

    index = piece.register else {
      steps.push(Step { piece, word: 0, effect: :unmapped_write })
      continue
    }

    lanes = lanes_within(@layout.registers[index], piece.span)
    word = value.extract(piece.span.start - access.start, lanes)
    proof same_bytes_are_equal(lanes.merge(0, word), word)
    prove identical(@states[index], (old @states)[index])
    prove every earlier in steps { earlier.piece.register != index }
    step = Step { piece, word, effect: @states[index].write(lanes, word) }
    prove every earlier in steps {
      is_write_report(earlier, access, value, @layout, old @states, @states)
    }

    prove is_write_report(step, access, value, @layout, old @states, @states)
    steps.push(step)
  }

  proof finds_unmapped(self, access, steps)
  Outcome { steps, value }
}

// Changes a register from the device's side, so its behavior doesn't apply.
pub fn Device.set(edit self, index: Size, word: u64) {
  require index < @states.size
  proved require @can_set(index, word)
  claim is_after_set(old self, self, index, word)

  @states[index].word = word
}

// Changes one field from the device's side, so its behavior doesn't apply.
pub fn Device.set_field(edit self, index: Size, field: Field, value: u64) {
  require index < @states.size
  proved require @has_field(index, field) and value <= field.bits.largest()
  claim is_after_set_field(old self, self, index, field, value)

  word = field.bits.with_value(@states[index].word, value)

  // The old word has no bits beyond the register's width, and nor does the field.
  proof fits_by_bits(@layout.registers[index], @states[index].word)
  @set(index, word)
}

// Adds entries to a FIFO from the device's side.
pub fn Device.push_all(edit self, index: Size, entries: [u64]) {
  proved require @can_push(index, entries)
  claim is_after_push(old self, self, index, entries)

  for entry in entries { @push(index, entry) }
}

fn Device.push(edit self, index: Size, entry: u64) {
  require index < @states.size
  proved require @can_push(index, [entry])
  claim is_after_push(old self, self, index, [entry])

  @states[index].queue.push_back(entry)
}
