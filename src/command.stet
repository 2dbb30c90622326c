// Reads the commands that are typed at the prompt or recorded in a trace.
import ./layout { Layout, Register }
import ./register_map { starts_like_name }
import ./span { Offset, Span }
import ./syntax { Mistake, parse_offset, parse_value, past_the_end, span_at, words_of }
import ./value { Value }

pub type Command = read(Span, expected: Value?) | write(Span, Value)

// A case's name is the word that begins its command.
pub table Verb | operands: Str {
  read         | "WHERE [WIDTH] [= VALUE]"
  write        | "WHERE [WIDTH] VALUE"
}

pub fn Verb.parse(word: Str) -> Verb? {
  match word {
    "r" => :read
    "w" => :write
    else => Verb.from_name(word)
  }
}

pub fn Verb.usage(self) -> Text { "{@name} {@operands}" }

// Knows a device's registers by name.
pub type Parser { registers: List<Register>, indexes: Map<Text, Size> }

pub fn Parser.new(layout: Layout) -> Parser {
  var indexes = Map<Text, Size>()
  for index, register in layout.registers { indexes[register.name] = index }
  Parser { registers: layout.registers, indexes }
}

// Returns none for a line that's blank or only a comment.
pub fn Parser.parse(self, line: Str) -> Command? {
  words = words_of(line)
  first = try words.first()
  verb = Verb.parse(first) else fail Mistake { message: "'{first}' isn't a command" }
  command = @parse_operands(verb, words[1..])
    else fail Mistake { message: "expected {verb.usage()}" }
  command
}

// Returns none if the operands don't have the verb's shape.
fn Parser.parse_operands(self, verb: Verb, operands: [Str]) -> Command? {
  match verb {
    :read => {
      at = operands.find("=") else return :read(try @parse_span(operands), none)
      [_, expected] = operands[at..] else return none
      span = try @parse_span(operands[..at])
      :read(span, parse_value(expected, span.size()))
    }
    :write => {
      value = try operands.last()
      span = try @parse_span(operands[..operands.size - 1])
      :write(span, parse_value(value, span.size()))
    }
  }
}

// Only a register's bare name can do without a width.
fn Parser.parse_span(self, words: [Str]) -> Span? {
  match words {
    [place, width] => span_at(@parse_address(place), parse_offset(width))
    [name] if starts_like_name(name) and not name.has('+') => @registers[@index_of(name)].span
    [place] => fail Mistake { message: "an access at {place} needs a width in bytes" }
    else => none
  }
}

// Reads an address, NAME or NAME+OFFSET.
fn Parser.parse_address(self, word: Str) -> Offset {
  if not starts_like_name(word) { return parse_offset(word) }
  (name, after_plus) = word.cut('+')
  start = @registers[@index_of(name)].span.start
  offset = after_plus else return start
  Offset.of(start + parse_offset(offset)) else fail past_the_end()
}

fn Parser.index_of(self, name: Str) -> Size {
  @indexes.get(name) else fail Mistake { message: "no register is named '{name}'" }
}
