// Lemmas about a device. None of this runs.
part of device

// For the claims of `Device.read` and `Device.write`, on when an access goes astray.

proof fn finds_unmapped(device: Device, access: Span, steps: [Step]) {
  require are_steps_of(steps, device.layout.split(access))
  claim device.touches_unmapped(access) == any step in steps { step.piece.register is none }

  pieces = device.layout.split(access)
  cover_exactly(pieces, access.start, access.end)
  prove every step in steps {
    if step.piece.register is none { is_unmapped(device.layout, step.piece.span.start) }
  }
}

proof fn read_goes_astray(device: Device, access: Span, steps: [Step]) {
  require are_steps_of(steps, device.layout.split(access))
  require every step in steps { is_read_report(step, device.layout, device.states) }
  claim steps.any(step => step.effect.went_astray())
    == (device.touches_unmapped(access) or device.loses_bits(access))

  finds_unmapped(device, access, steps)
  prove every step in steps {
    step.effect.went_astray() == should_go_astray(device, access, step)
  } by {
    step_goes_astray(device, access, step)
  }

  prove every i in 0..device.states.size {
    if device.layout.registers[i].span.touches(access) {
      any step in steps { step.piece.register == i }
    }
  }
}

proof fn step_goes_astray(device: Device, access: Span, step: Step) {
  require device.layout.is_piece_of(access, step.piece)
  require is_read_report(step, device.layout, device.states)
  claim step.effect.went_astray() == should_go_astray(device, access, step)

  if step.piece.register is some(i) {
    register = device.layout.registers[i]
    prove register.fits(device.states[i].destroyed_by_read())
    if covered_lanes(register, step.piece.span) is some(lanes) {
      astray_if_bits_are_lost(step.effect, device.states[i], lanes)
    }
  }
}

// The step of a read is unmapped, or its register loses bits.
spec fn should_go_astray(device: Device, access: Span, step: Step) -> Bool {
  index = step.piece.register else return true
  index < device.states.size
    and loses_bits_of(access, device.layout.registers[index], device.states[index])
}

// For a session's claims, on when a read is a mismatch or a finding.

// A read has just one right answer.
pub proof fn reads_as_one_number(device: Device, access: Span, actual: Value, other: Value) {
  require device.reads_as(access, actual)
  claim device.reads_as(access, other) == are_same_number(other, actual)
}

// A read of just one register's bytes gives its readable word.
pub proof fn reads_as_its_word(device: Device, index: Size, value: Value, word: u64) {
  require index < device.states.size

  spec register = device.layout.registers[index]

  require device.reads_as(register.span, value)
  require every k in 0..8 {
    byte_of(word, k) == if k < value.size { value.byte(k) } else { 0 }
  }

  claim word == device.states[index].readable_word()

  readable = device.states[index].readable_word()
  prove register.fits(readable)
  same_bytes_are_equal(word, readable)
}

// A read of just one register's bytes touches nothing unmapped, and leaves no bit unread.
pub proof fn whole_read_never_strays(device: Device, index: Size) {
  require index < device.states.size

  spec register = device.layout.registers[index]

  claim not device.touches_unmapped(register.span) and not device.loses_bits(register.span)

  prove register.fits(device.states[index].destroyed_by_read())
}
