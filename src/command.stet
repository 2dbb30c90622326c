// Reads the commands that are typed at the prompt or recorded in a trace.
import unicode
import ./behavior { State, is_same_kind }
import ./device { Device }
import ./fields { Field }
import ./layout { Register }
import ./span { Offset, Span }
import ./syntax {
  Mistake, parse_field_value, parse_offset, parse_value, parse_word, past_the_end, refuse_reserved,
  span_at, starts_like_name, tokens_of,
}
import ./value { Value }

// A register is given by its index.
pub type Command =
  | read(Span, expected: Value?)
  | read_field(register: Size, Field, expected: u64?)
  | write(Span, Value)
  | set(register: Size, word: u64)
  | set_field(register: Size, Field, value: u64)
  | push(register: Size, entries: List<u64>)
  | show(registers: List<Size>)
  | reset
  | help
  | quit

// A case's name is the token that begins its command.
pub table Verb | operands: Str             | purpose: Str {
  read         | "WHERE [WIDTH] [= VALUE]" | "read as the driver, and compare with VALUE (or r)"
  write        | "WHERE [WIDTH] VALUE"     | "write as the driver (or w)"
  set          | "NAME VALUE"              | "change a register as the device itself would"
  push         | "NAME VALUE..."           | "add entries to a FIFO as the device itself would"
  show         | "[NAME...]"               | "list registers, with no side effects"
  reset        | ""                        | "put every register back as the map has it"
  help         | ""                        | "print this"
  quit         | ""                        | "leave (or Ctrl-D)"
}

pub fn Verb.parse(token: Str) -> Verb? {
  match token {
    "r" => :read
    "w" => :write
    else => Verb.from_name(token)
  }
}

fn Verb.usage(self) -> Text {
  if @operands == "" { @name } else { "{@name} {@operands}" }
}

pub fn help() -> Text {
  unicode.format_table(Verb.all.map(verb => [verb.usage(), "{verb.purpose}"]), [])
    + "WHERE is an address, NAME or NAME+OFFSET. WIDTH is in bytes, and a bare NAME needs none.\n"
    + "read, set and show also take a field's full name, such as CSR.DONE, with no width or offset.\n"
    + "Numbers look like 26, 0x1a or 0b11010. Lane 0 is the lowest address and the lowest byte.\n"
}

// Knows a device's registers and fields by name.
pub type Parser {
  registers: List<Register>,
  states: List<State>,  // kept only for their behaviors and fields
  indexes: Map<Text, Size>,
  fields: Map<Text, (Size, Field)>,  // each with its register's index
}
  claim @states.size == @registers.size
  claim every name, index in @indexes { index < @registers.size and @registers[index].name == name }
  claim every _, found in @fields {
    found.0 < @states.size and @states[found.0].fields.list.has(found.1)
  }

pub fn Parser.new(device: Device) -> Parser {
  claim result.is_for(device)

  var indexes = Map<Text, Size>()
  for index, register in device.layout.registers { indexes[register.name] = index }
  states = device.states.map(state => State { behavior: state.behavior, fields: state.fields })
  var fields = Map<Text, (Size, Field)>()
  for index, state in states {
    for field in state.fields.list { fields[field.name] = (index, field) }
  }

  Parser { registers: device.layout.registers, states, indexes, fields }
}

// Its copies of the registers, their behaviors and their fields agree with the device.
pub spec fn Parser.is_for(self, device: Device) -> Bool {
  @registers == device.layout.registers
    and every i in 0..@states.size { is_same_kind(@states[i], device.states[i]) }
}

// It names only the device's registers, and its data fits where it goes.
pub spec fn Command.suits(self, device: Device) -> Bool {
  match self {
    :read(span, expected) => if expected is some(value) { value.size == span.size() } else { true }
    :read_field(register, field, _) => device.has_field(register, field)
    :write(span, value) => value.size == span.size()
    :set(register, word) => device.can_set(register, word)
    :set_field(register, field, value) =>
      device.has_field(register, field) and value <= field.bits.largest()
    :push(register, entries) => device.can_push(register, entries)
    :show(registers) => every register in registers { register < device.states.size }
    :reset | :help | :quit => true
  }
}

// Returns none for a line that's blank or only a comment.
pub fn Parser.parse(self, line: Str) -> Command? {
  claim every device: Device {
    if succeeds and result is some(command) and @is_for(device) { command.suits(device) }
  }

  tokens = tokens_of(line)
  first = try tokens.first()
  verb = Verb.parse(first) else fail Mistake { message: "'{first}' isn't a command: try help" }
  command = @parse_operands(verb, tokens[1..])
    else fail Mistake { message: "expected {verb.usage()}" }
  command
}

// Returns none if the operands don't have the verb's shape.
fn Parser.parse_operands(self, verb: Verb, operands: [Str]) -> Command? {
  claim every device: Device {
    if succeeds and result is some(command) and @is_for(device) { command.suits(device) }
  }

  match verb {
    :read => {
      at = operands.find("=") else return @parse_read(operands, none)
      [_, expected] = operands[at..] else return none
      @parse_read(operands[..at], expected)
    }
    :write => {
      value = try operands.last()
      span = try @parse_span(operands[..operands.size - 1])
      :write(span, parse_value(value, span.size()))
    }
    :set => {
      [name, value] = operands else return none
      if @fields.get(name) is some((register, field)) {
        return :set_field(register, field, parse_field_value(value, field))
      }

      index = @index_of(name)
      if @states[index].behavior is :fifo { fail Mistake { message: "{name} is a FIFO: use push" } }
      word = parse_word(value, @registers[index])
      refuse_reserved(word, @registers[index], @states[index].reserved())
      :set(index, word)
    }
    :push => {
      [name, _, ..] = operands else return none
      index = @index_of(name)
      if @states[index].behavior is not :fifo {
        fail Mistake { message: "{name} isn't a FIFO: use set" }
      }

      :push(index, operands[1..].map(value => parse_word(value, @registers[index])))
    }
    :show if operands.is_empty() => :show(List.filled_by(@registers.size, index => index))
    :show => :show(operands.map(name => @fields.get(name)?.0 else @index_of(name)))
    :reset | :help | :quit if not operands.is_empty() => none
    :reset => :reset
    :help => :help
    :quit => :quit
  }
}

fn Parser.parse_read(self, place: [Str], expected: Str?) -> Command? {
  if place is [name] and @fields.get(name) is some((register, field)) {
    return :read_field(register, field, expected.map(token => parse_field_value(token, field)))
  }

  span = try @parse_span(place)
  :read(span, expected.map(token => parse_value(token, span.size())))
}

// Only a register's bare name can do without a width.
fn Parser.parse_span(self, tokens: [Str]) -> Span? {
  match tokens {
    [place, width] => span_at(@parse_address(place), parse_offset(width))
    [name] if starts_like_name(name) and not name.has('+') => @registers[@index_of(name)].span
    [place] => fail Mistake { message: "an access at {place} needs a width in bytes" }
    else => none
  }
}

// Reads an address, NAME or NAME+OFFSET.
fn Parser.parse_address(self, token: Str) -> Offset {
  if not starts_like_name(token) { return parse_offset(token) }
  (name, after_plus) = token.cut('+')
  start = @registers[@index_of(name)].span.start
  offset = after_plus else return start
  Offset.of(start + parse_offset(offset)) else fail past_the_end()
}

fn Parser.index_of(self, name: Str) -> Size {
  claim if succeeds { result < @registers.size and @registers[result].name == name }

  if @indexes.get(name) is some(index) { return index }
  if not @fields.has(name) { fail Mistake { message: "no register is named '{name}'" } }
  fail Mistake { message: "{name} is a field: use read, set or show, with no width or offset" }
}
