// What a command did, and the text that says so. The text is made in a separate step, so that a
// quiet replay spends no time on what it won't print.
import ./command { help }
import ./device { Device, Outcome }
import ./report
import ./span { Span }

// A register is given by its index.
pub type Event =
  | read(Reading)
  | write(Span, Outcome)
  | set(register: Size)
  | push(register: Size, count: Size)
  | show(registers: List<Size>)
  | reset
  | help
  | quit

pub data Reading {
  span: Span,
  outcome: Outcome,
  field: FieldValue? = none,  // the field that the command named, if any
  mismatch: Text?,            // the value that was expected, in hexadecimal, if the read differed
}

pub data FieldValue { name: Text, value: u64 }

pub fn Event.is_mismatch(self) -> Bool { self is :read(reading) and reading.mismatch is not none }

// A finding is an access that mismatched, touched an unmapped byte or lost set bits.
pub fn Event.is_finding(self) -> Bool {
  match self {
    :read(reading) => @is_mismatch() or reading.outcome.went_astray()
    :write(_, outcome) => outcome.went_astray()
    :set(_) | :push(_, _) | :show(_) | :reset | :help | :quit => false
  }
}

// Returns the lines to print. `device` is as the command left it.
pub fn Event.text(self, device: Device) -> Text {
  proved require @suits(device)

  match self {
    :read(reading) => reading.text(device)
    :write(span, outcome) => report.access(:write, span, outcome, device)
    :set(register) => report.registers(device, [register])
    :push(register, count) => report.pushed(device, register, count)
    :show(registers) => report.registers(device, registers)
    :reset => "every register is back as the map has it\n"
    :help => help()
    :quit => ""
  }
}

fn Reading.text(self, device: Device) -> Text {
  proved require report.can_show(@span, @outcome, device.layout)
  claim result.starts_with(report.access(:read, @span, @outcome, device))

  var text = report.access(:read, @span, @outcome, device)
  if @field is some(field) {
    text.add("  field {field.name} {report.field_hex(field.value)}\n")
  }

  if @mismatch is some(expected) { text.add("  MISMATCH: expected {expected}\n") }
  text
}

// It names only the device's registers.
pub spec fn Event.suits(self, device: Device) -> Bool {
  match self {
    :read(reading) => report.can_show(reading.span, reading.outcome, device.layout)
    :write(span, outcome) => report.can_show(span, outcome, device.layout)
    :set(register) | :push(register, _) => register < device.states.size
    :show(registers) => every register in registers { register < device.states.size }
    :reset | :help | :quit => true
  }
}
