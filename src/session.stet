// Runs commands against a device, one line at a time.
import ./command { Command, Parser, help }
import ./device { Device }
import ./report
import ./span { Span }
import ./value { Value }

pub type Session {
  pub readonly device: Device,
  at_reset: Device,
  parser: Parser,
  pub readonly mismatches: Int = 0,  // reads whose value wasn't the one that their line expected
  pub readonly has_quit: Bool = false,
}
  claim @parser.is_for(@device) and @parser.is_for(@at_reset)

pub fn Session.new(take device: Device) -> Session {
  Session { parser: Parser.new(device), at_reset: device, device }
}

// Returns the lines to print.
pub fn Session.run(edit self, line: Str) -> Text {
  claim if fails { identical(self, old self) }

  // Showing or checking a read never reads again, which would fire its side effects twice.
  claim Device.read.calls.size <= 1

  command = @parser.parse(line) else return ""
  @apply(command)
}

fn Session.apply(edit self, command: Command) -> Text {
  proved require command.suits(@device)
  claim if command is :show(_) | :help { identical(self, old self) }

  match command {
    :read(span, expected) => @read(span, expected)
    :write(span, value) => {
      outcome = @device.write(span, value)
      report.access(:write, span, outcome, @device.layout)
    }
    :set(register, word) => {
      @device.set(register, word)
      report.registers(@device, [register])
    }
    :push(register, entries) => {
      for entry in entries { @device.push(register, entry) }
      report.pushed(@device, register, entries.size)
    }
    :show(registers) => report.registers(@device, registers)
    :reset => {
      @device = @at_reset
      "every register is back as the map has it\n"
    }
    :help => help()
    :quit => {
      @has_quit = true
      ""
    }
  }
}

fn Session.read(edit self, span: Span, expected: Value?) -> Text {
  outcome = @device.read(span)
  var text = report.access(:read, span, outcome, @device.layout)
  if expected is some(value) and not value.is_same_number(outcome.value) {
    @mismatches += 1
    text.add("  MISMATCH: expected {value.hex()}\n")
  }

  text
}
