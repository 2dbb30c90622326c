// Runs commands against a device, one line at a time.
import ./command { Command, Parser }
import ./device { Device }
import ./report
import ./span { Span }
import ./value { Value }

pub type Session {
  pub readonly device: Device,
  parser: Parser,
  pub readonly mismatches: Int = 0,  // reads whose value wasn't the one that their line expected
}

pub fn Session.new(take device: Device) -> Session {
  Session { parser: Parser.new(device.layout), device }
}

// Returns the lines to print.
pub fn Session.run(edit self, line: Str) -> Text {
  claim if fails { identical(self, old self) }

  command = @parser.parse(line) else return ""
  @apply(command)
}

fn Session.apply(edit self, command: Command) -> Text {
  match command {
    :read(span, expected) => @read(span, expected)
    :write(span, value) => {
      outcome = @device.write(span, value)
      report.access(:write, span, outcome, @device.layout)
    }
  }
}

fn Session.read(edit self, span: Span, expected: Value?) -> Text {
  outcome = @device.read(span)
  var text = report.access(:read, span, outcome, @device.layout)
  if expected is some(value) and not value.is_same_number(outcome.value) {
    @mismatches += 1
    text.add("  MISMATCH: expected {value.hex()}\n")
  }

  text
}
