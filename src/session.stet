// Runs commands against a device, one line at a time.
import ./command { Command, Parser, help }
import ./device {
  Device, is_after_push, is_after_read, is_after_set, is_after_set_field, is_after_write,
  reads_as_one_number, reads_as_its_word,
}
import ./fields { Field }
import ./report
import ./span { Span }
import ./value { Value }

pub type Session {
  pub readonly device: Device,
  at_reset: Device,
  parser: Parser,
  pub readonly mismatches: Int = 0,  // reads whose value wasn't the one that their line expected
  pub readonly findings: Int = 0,  // accesses that mismatched, touched unmapped bytes or lost bits
  pub readonly has_quit: Bool = false,
}
  claim @parser.is_for(@device) and @parser.is_for(@at_reset)
  claim every method { identical(@at_reset, old @at_reset) }
  claim every method { @mismatches >= old @mismatches }  // Not even `reset` forgets one.

pub fn Session.new(take device: Device) -> Session {
  claim identical(result.device, old device) and identical(result.at_reset, old device)
  claim result.mismatches == 0

  Session { parser: Parser.new(device), at_reset: device, device }
}

// Returns the lines to print. If it's quiet, only a finding, `show` and `help` have any.
pub fn Session.run(edit self, line: Str, is_quiet: Bool = false) -> Text {
  spec parser = old @parser

  // A line does just what its command says, and is only refused if it can't be parsed.
  claim if fails { identical(self, old self) }
  claim if parser.parse(line) returns parsed {
    succeeds and match parsed {
      some(command) => is_after(command, old self, self)
      none => identical(self, old self)
    }
  }

  // A read reaches the device once, as it was typed, and its outcome is what's reported. Showing or
  // checking a read never reads again, which would fire its side effects twice.
  claim Device.read.calls.size <= 1
  claim if parser.parse(line) returns some(:read(_, _) | :read_field(_, _, _)) {
    Device.read called
  }

  claim before Device.read(device, access) {
    parser.parse(line) returns some(command) and is_read_of(command, device, access)
  }

  claim every Device.read(_, access) returned outcome {
    succeeds
      and if not is_quiet or (old self).must_report(line) {
        result.starts_with(report.access(:read, access, outcome, @device))
      }
  }

  // The same goes for a write.
  claim Device.write.calls.size <= 1
  claim if parser.parse(line) returns some(:write(_, _)) { Device.write called }
  claim before Device.write(_, access, sent) {
    parser.parse(line) returns some(:write(span, value))
      and access == span
      and identical(sent, value)
  }

  claim every Device.write(_, access, _) returned outcome {
    succeeds
      and if not is_quiet or (old self).must_report(line) {
        result == report.access(:write, access, outcome, @device)
      }
  }

  claim counts_mismatches(old self, self)

  // A line prints what its command does, and a mismatch is never silent.
  claim if parser.parse(line) returns some(_) { Session.apply called }
  claim before Session.apply(_, command, quiet) {
    parser.parse(line) returns some(parsed) and identical(command, parsed) and quiet == is_quiet
  }

  claim every Session.apply(_, _, _) returned output { succeeds and result == output }
  claim if @mismatches > old @mismatches { succeeds and result.size > 0 }

  command = @parser.parse(line) else return ""
  @apply(command, is_quiet)
}

fn Session.apply(edit self, command: Command, is_quiet: Bool) -> Text {
  proved require command.suits(@device)
  claim if command is :show(_) | :help { identical(self, old self) }
  claim is_after(command, old self, self)

  match command {
    :read(span, expected) => @read(span, expected, is_quiet)
    :read_field(register, field, expected) => @read_field(register, field, expected, is_quiet)
    :write(span, value) => {
      outcome = @device.write(span, value)
      went_astray = outcome.went_astray()
      if went_astray { @findings += 1 }
      if is_quiet and not went_astray { "" } else { report.access(:write, span, outcome, @device) }
    }
    :set(register, word) => {
      @device.set(register, word)
      if is_quiet { "" } else { report.registers(@device, [register]) }
    }
    :set_field(register, field, value) => {
      @device.set_field(register, field, value)
      if is_quiet { "" } else { report.registers(@device, [register]) }
    }
    :push(register, entries) => {
      @device.push_all(register, entries)
      if is_quiet { "" } else { report.pushed(@device, register, entries.size) }
    }
    :show(registers) => report.registers(@device, registers)
    :reset => {
      @device = @at_reset
      if is_quiet { "" } else { "every register is back as the map has it\n" }
    }
    :help => help()
    :quit => {
      @has_quit = true
      ""
    }
  }
}

fn Session.read(edit self, span: Span, expected: Value?, is_quiet: Bool) -> Text {
  outcome = @device.read(span)
  proof if expected is some(value) { reads_as_one_number(old @device, span, outcome.value, value) }
  differs = expected is some(value) and not value.is_same_number(outcome.value)
  if differs or outcome.went_astray() { @findings += 1 } else if is_quiet { return "" }

  var text = report.access(:read, span, outcome, @device)
  if differs and expected is some(value) {
    @mismatches += 1
    text.add("  MISMATCH: expected {value.hex()}\n")
  }

  text
}

// Reads the field's whole register, as a driver has to.
fn Session.read_field(
  edit self,
  index: Size,
  field: Field,
  expected: u64?,
  is_quiet: Bool,
) -> Text {
  proved require index < @device.states.size
  claim is_after(:read_field(index, field, expected), old self, self)

  span = @device.layout.registers[index].span
  outcome = @device.read(span)
  word = outcome.value.extract(0, @device.layout.registers[index].lanes())
  proof reads_as_its_word(old @device, index, outcome.value, word)
  differs = expected is some(value) and not field.has_value(word, value)
  if differs { @findings += 1 } else if is_quiet { return "" }

  var text = report.access(:read, span, outcome, @device)
  text.add("  field {field.name} {report.field_hex(field.bits.value_in(word))}\n")
  if differs and expected is some(value) {
    @mismatches += 1
    text.add("  MISMATCH: expected {report.field_hex(value)}\n")
  }

  text
}

// Only here to be proved. A quiet command has the same effect as any other, and prints either all
// that it would have printed, or nothing.
pub fn quiet_only_drops_routine_output(session: Session, command: Command) -> ProofOnly<Bool> {
  proved require command.suits(session.device)
  claim result

  var usual = copy session, quiet = copy session
  usual_output = usual.apply(command, is_quiet: false)
  quiet_output = quiet.apply(command, is_quiet: true)
  spec is_wanted = is_finding(command, session.device) or command is :show(_) | :help
  prove identical(quiet, usual) by { cases command }
  prove quiet_output == if is_wanted { usual_output } else { "" } by { cases command }
  proof_only(identical(quiet, usual) and quiet_output == if is_wanted { usual_output } else { "" })
}

// The command asks for a read of just these bytes.
spec fn is_read_of(command: Command, device: Device, access: Span) -> Bool {
  match command {
    :read(span, _) => access == span
    :read_field(register, _, _) => device.layout.registers.get(register)?.span == access
    else => false
  }
}

// The command, and nothing else, happened to the session.
spec fn is_after(command: Command, before: Session, after: Session) -> Bool {
  after.mismatches == before.mismatches + (if is_mismatch(command, before.device) { 1 } else { 0 })
    and after.findings == before.findings + (if is_finding(command, before.device) { 1 } else { 0 })
    and after.has_quit == (before.has_quit or command is :quit)
    and match command {
      :read(span, _) => is_after_read(before.device, after.device, span)
      :read_field(register, _, _) => before.device.layout.registers.get(register) is some(whole)
        and is_after_read(before.device, after.device, whole.span)
      :write(span, value) => is_after_write(before.device, after.device, span, value)
      :set(register, word) => is_after_set(before.device, after.device, register, word)
      :set_field(register, field, value) =>
        is_after_set_field(before.device, after.device, register, field, value)
      :push(register, entries) => is_after_push(before.device, after.device, register, entries)
      :reset => identical(after.device, before.at_reset)
      :show(_) | :help | :quit => identical(after.device, before.device)
    }
}

// Even a quiet replay has to report this line's access.
pub spec fn Session.must_report(self, line: Str) -> Bool {
  @parser.parse(line) returns some(command) and is_finding(command, @device)
}

// It's an access that mismatches, touches an unmapped byte or loses set bits. A read of a field
// covers just its whole register, so it can only mismatch.
spec fn is_finding(command: Command, device: Device) -> Bool {
  is_mismatch(command, device) or match command {
    :read(span, _) => device.touches_unmapped(span) or device.loses_bits(span)
    :write(span, _) => device.touches_unmapped(span)
    else => false
  }
}

spec fn is_mismatch(command: Command, device: Device) -> Bool {
  match command {
    :read(span, some(expected)) => not device.reads_as(span, expected)
    :read_field(register, field, some(expected)) => device.states.get(register) is some(state)
      and field.bits.value_in(state.readable_word()) != expected
    else => false
  }
}

// Some read wasn't what its line expected.
pub spec fn a_comparison_failed() -> Bool {
  Value.is_same_number returned false or Field.has_value returned false
}

// The count has gone up if a comparison failed, and otherwise it's the same.
pub spec fn counts_mismatches(before: Session, after: Session) -> Bool {
  if a_comparison_failed() {
    after.mismatches > before.mismatches
  } else {
    after.mismatches == before.mismatches
  }
}
