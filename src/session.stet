// Runs commands against a device, one line at a time.
import ./command { Command, Parser }
import ./device {
  Device, is_after_push, is_after_read, is_after_set, is_after_set_field, is_after_write,
  reads_as_one_number, reads_as_its_word, whole_read_never_strays,
}
import ./event { Event, FieldValue, Reading }
import ./fields { Field }
import ./report
import ./span { Span }
import ./value { Value }

pub type Session {
  pub readonly device: Device,
  at_reset: Device,
  parser: Parser,
  pub readonly mismatches: Int = 0,  // reads whose value wasn't the one that their line expected
  pub readonly has_quit: Bool = false,
}
  claim @parser.is_for(@device) and @parser.is_for(@at_reset)
  claim every method { identical(@at_reset, old @at_reset) }
  claim every method { @mismatches >= old @mismatches }  // Not even `reset` forgets one.

// The lines to print for a line of input, and whether they report a finding: an access that
// mismatched, touched an unmapped byte or lost set bits.
pub data Reply { text: Text = "", is_finding: Bool = false }

pub fn Session.new(take device: Device) -> Session {
  claim identical(result.device, old device) and identical(result.at_reset, old device)
  claim result.mismatches == 0

  Session { parser: Parser.new(device), at_reset: device, device }
}

pub fn Session.run(edit self, line: Str, is_quiet: Bool = false) -> Reply {
  spec parser = old @parser

  // A line does just what its command says, and is only refused if it can't be parsed.
  claim if fails { identical(self, old self) }
  claim if parser.parse(line) returns parsed {
    succeeds and match parsed {
      some(command) => is_after(command, old self, self)
      none => identical(self, old self)
    }
  }

  // A read reaches the device once, as it was typed, and its outcome is what's reported. Showing or
  // checking a read never reads again, which would fire its side effects twice.
  claim Device.read.calls.size <= 1
  claim if parser.parse(line) returns some(:read(_, _) | :read_field(_, _, _)) {
    Device.read called
  }

  claim before Device.read(device, access) {
    parser.parse(line) returns some(command) and is_read_of(command, device, access)
  }

  claim every Device.read(_, access) returned outcome {
    succeeds
      and if not is_quiet or (old self).must_report(line) {
        result.text.starts_with(report.access(:read, access, outcome, @device))
      }
  }

  // The same goes for a write.
  claim Device.write.calls.size <= 1
  claim if parser.parse(line) returns some(:write(_, _)) { Device.write called }
  claim before Device.write(_, access, sent) {
    parser.parse(line) returns some(:write(span, value))
      and access == span
      and identical(sent, value)
  }

  claim every Device.write(_, access, _) returned outcome {
    succeeds
      and if not is_quiet or (old self).must_report(line) {
        result.text == report.access(:write, access, outcome, @device)
      }
  }

  claim counts_mismatches(old self, self)
  claim if succeeds { result.is_finding == (old self).must_report(line) }

  // A line prints what its command does, and a mismatch is never silent.
  claim if parser.parse(line) returns some(_) { Session.answer called }
  claim before Session.answer(_, command, quiet) {
    parser.parse(line) returns some(parsed) and identical(command, parsed) and quiet == is_quiet
  }

  claim every Session.answer(_, _, _) returned reply { succeeds and result == reply }
  claim if @mismatches > old @mismatches { succeeds and result.text.size > 0 }

  command = @parser.parse(line) else return Reply {}
  @answer(command, is_quiet)
}

// This alone decides what a quiet line prints: a finding, or what `show` or `help` asks for.
fn Session.answer(edit self, take command: Command, is_quiet: Bool) -> Reply {
  proved require command.suits(@device)

  event = @apply(command)
  is_finding = event.is_finding()
  is_asked_for = event is :show(_) | :help
  if is_quiet and not is_finding and not is_asked_for { return Reply {} }
  Reply { text: event.text(@device), is_finding }
}

fn Session.apply(edit self, take command: Command) -> Event {
  proved require command.suits(@device)
  claim if old command is :show(_) | :help { identical(self, old self) }
  claim is_after(old command, old self, self)
  claim result.is_finding() == is_finding(old command, old @device)
  claim result.suits(@device)

  event: Event = match take command {
    :read(span, expected) => :read(@read(span, expected))
    :read_field(register, field, expected) => :read(@read_field(register, field, expected))
    :write(span, value) => :write(span, @device.write(span, value))
    :set(register, word) => {
      @device.set(register, word)
      :set(register)
    }
    :set_field(register, field, value) => {
      @device.set_field(register, field, value)
      :set(register)
    }
    :push(register, entries) => {
      @device.push_all(register, entries)
      :push(register, entries.size)
    }
    :show(registers) => :show(registers)
    :reset => {
      @device = @at_reset
      :reset
    }
    :help => :help
    :quit => {
      @has_quit = true
      :quit
    }
  }

  if event.is_mismatch() { @mismatches += 1 }
  event
}

fn Session.read(edit self, span: Span, expected: Value?) -> Reading {
  outcome = @device.read(span)
  value = expected else return Reading { span, outcome, mismatch: none }
  proof reads_as_one_number(old @device, span, outcome.value, value)
  mismatch = if value.is_same_number(outcome.value) { none } else { some(value.hex()) }
  Reading { span, outcome, mismatch }
}

// Reads the field's whole register, as a driver has to. So no byte is unmapped, and no bit is lost.
fn Session.read_field(edit self, index: Size, take field: Field, expected: u64?) -> Reading {
  proved require index < @device.states.size
  claim not result.outcome.went_astray()

  proof whole_read_never_strays(@device, index)
  span = @device.layout.registers[index].span
  outcome = @device.read(span)
  word = outcome.value.extract(0, @device.layout.registers[index].lanes())
  proof reads_as_its_word(old @device, index, outcome.value, word)
  mismatch = if expected is some(value) and not field.has_value(word, value) {
    some(report.field_hex(value))
  } else {
    none
  }

  got = field.bits.value_in(word)
  Reading { span, outcome, field: FieldValue { name: take field.name, value: got }, mismatch }
}

// Only here to be proved. A quiet command has the same effect as any other, and prints either all
// that it would have printed, or nothing.
pub fn quiet_only_drops_routine_output(session: Session, command: Command) -> ProofOnly<Bool> {
  proved require command.suits(session.device)
  claim result

  var usual = copy session, quiet = copy session
  usual_output = usual.answer(command, is_quiet: false).text
  quiet_output = quiet.answer(command, is_quiet: true).text
  spec is_wanted = is_finding(command, session.device) or command is :show(_) | :help
  prove identical(quiet, usual)
  proof_only(identical(quiet, usual) and quiet_output == if is_wanted { usual_output } else { "" })
}

// The command asks for a read of just these bytes.
spec fn is_read_of(command: Command, device: Device, access: Span) -> Bool {
  match command {
    :read(span, _) => access == span
    :read_field(register, _, _) => device.layout.registers.get(register)?.span == access
    else => false
  }
}

// The command, and nothing else, happened to the session.
spec fn is_after(command: Command, before: Session, after: Session) -> Bool {
  after.mismatches == before.mismatches + (if is_mismatch(command, before.device) { 1 } else { 0 })
    and after.has_quit == (before.has_quit or command is :quit)
    and match command {
      :read(span, _) => is_after_read(before.device, after.device, span)
      :read_field(register, _, _) => before.device.layout.registers.get(register) is some(whole)
        and is_after_read(before.device, after.device, whole.span)
      :write(span, value) => is_after_write(before.device, after.device, span, value)
      :set(register, word) => is_after_set(before.device, after.device, register, word)
      :set_field(register, field, value) =>
        is_after_set_field(before.device, after.device, register, field, value)
      :push(register, entries) => is_after_push(before.device, after.device, register, entries)
      :reset => identical(after.device, before.at_reset)
      :show(_) | :help | :quit => identical(after.device, before.device)
    }
}

// Even a quiet replay has to report this line's access.
pub spec fn Session.must_report(self, line: Str) -> Bool {
  @parser.parse(line) returns some(command) and is_finding(command, @device)
}

// It's an access that mismatches, touches an unmapped byte or loses set bits. A read of a field
// covers just its whole register, so it can only mismatch, as `Session.read_field` claims.
spec fn is_finding(command: Command, device: Device) -> Bool {
  is_mismatch(command, device) or match command {
    :read(span, _) => device.touches_unmapped(span) or device.loses_bits(span)
    :write(span, _) => device.touches_unmapped(span)
    else => false
  }
}

spec fn is_mismatch(command: Command, device: Device) -> Bool {
  match command {
    :read(span, some(expected)) => not device.reads_as(span, expected)
    :read_field(register, field, some(expected)) => device.states.get(register) is some(state)
      and field.bits.value_in(state.readable_word()) != expected
    else => false
  }
}

// Some read wasn't what its line expected.
pub spec fn a_comparison_failed() -> Bool {
  Value.is_same_number returned false or Field.has_value returned false
}

// The count has gone up if a comparison failed, and otherwise it's the same.
pub spec fn counts_mismatches(before: Session, after: Session) -> Bool {
  if a_comparison_failed() {
    after.mismatches > before.mismatches
  } else {
    after.mismatches == before.mismatches
  }
}
