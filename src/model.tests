// Compares a session, from the text that goes in to the text that comes out, with a model that
// works one byte at a time, and one bit at a time in fields. The model shares no code with the
// program.
import ./register_map
import ./session { Session }

type Kind = rw | ro | wo | rc | w1c | w1s | fifo | fields
type FieldKind = Kind where it is not :fifo | :fields
type BitCount = Int where 1 <= it <= 64
type Gap = Int where 0 <= it <= 2
type Width = Int where 1 <= it <= 8
type AccessWidth = Int where 1 <= it <= 40
type Skip = Int where 0 <= it <= 12

// A field that begins `gap` bits after the one before it, and is cut short at its register's end.
type FieldPlan { gap: Gap, count: BitCount, kind: FieldKind }

// A register that begins `gap` bytes after the one before it. If it has `fields`, that's its kind.
type Plan { gap: Gap, width: Width, kind: Kind, seed: u8, fields: List<FieldPlan>? }

// A value for any width. Some of its highest bytes may be zeros.
type Data { seed: u8, zeros: u8 }

// A `pick` chooses one of the registers, or of the addresses in the map.
type Place =
  | address(pick: u8, AccessWidth)
  | past_name(pick: u8, offset: Skip, AccessWidth)
  | at_name(pick: u8, AccessWidth)
  | bare_name(pick: u8)

type Expectation = right | wrong(lane: u8) | too_wide

type Step =
  | read(Place, Expectation?)
  | write(Place, Data)
  | write_too_wide(Place)
  | set(pick: u8, Data)
  | set_allowed_bits(pick: u8, Data)
  | read_field(pick: u8, Expectation?)
  | set_field(pick: u8, Data)
  | show_field(pick: u8)
  | push(pick: u8, Data, more: List<Data>)
  | reset

const address_count: i128 = 1 << 64

// The middle of the map is at this address, unless that would put it outside the address space.
table Region | middle: i128 {
  bottom     | 0
  at_16_bits | 0x1_0000
  at_32_bits | 0x1_0000_0000
  at_63_bits | 0x8000_0000_0000_0000
  top        | 0x1_0000_0000_0000_0000
}

type ModeledField { name: Text, low: Int, count: Int, kind: Kind }

// Only a FIFO has more or fewer entries than one.
type Modeled {
  name: Text,
  start: i128,
  width: Int,
  kind: Kind,
  entries: List<List<u8>>,
  fields: List<ModeledField>,
}

// Accesses begin at the `extent` addresses from `base` on.
type Model {
  base: i128,
  extent: Int,
  registers: List<Modeled>,
  at_reset: List<Modeled>,
  mismatches: Int = 0,
}

fn pattern(seed: Int, width: Int) -> List<u8> {
  List.filled_by(width, i => u8.wrap(seed * 91 + i * 53 + 7))
}

fn Data.bytes(self, width: Int) -> List<u8> {
  significant = width - Int(@zeros) % (width + 1)
  pattern(@seed, significant) + List.filled(width - significant, u8(0))
}

fn digits(bytes: [u8]) -> Text { bytes.reversed().map(byte => byte.hex(2)).join("") }

fn hex(bytes: [u8]) -> Text { "0x{digits(bytes)}" }

fn address_text(address: i128) -> Text {
  var text = digits(List.filled_by(8, i => u8((address >> (8 * i)) & 0xff)))
  while text.size > 4 and text[0] == '0' { text = "{text[1..]}" }
  "0x{text}"
}

fn addresses_text(first: i128, count: Int) -> Text {
  address_text(first) + if count == 1 { "" } else { "-{address_text(first + count - 1)}" }
}

fn positions_text(noun: Str, first: Int, count: Int) -> Text {
  if count == 1 { "{noun} {first}" } else { "{noun}s {first}-{first + count - 1}" }
}

// For unmapped bytes and leading zeros, where a long run is shown as a count.
fn filler_text(byte: Str, count: Int) -> Text {
  if count > 16 { "[{byte}*{count}]" } else { byte.repeat(count) }
}

fn typed_value_text(bytes: [u8]) -> Text {
  significant = (bytes.find_last_where(byte => byte != 0) else -1) + 1
  "0x{filler_text("00", bytes.size - significant)}{digits(bytes[..significant])}"
}

// Returns the lines with single spaces, since the model doesn't line up columns.
fn squeezed(text: Str) -> List<Text> { text.lines().map(line => line.words().list().join(" ")) }

fn bit_at(bytes: [u8], bit: Int) -> Bool { (bytes[bit / 8] >> (bit % 8)) & 1 == 1 }

fn put_bit(edit bytes: List<u8>, bit: Int, is_set: Bool) {
  if bit_at(bytes, bit) != is_set { bytes[bit / 8] ^= u8(1) << (bit % 8) }
}

fn planned_fields(plan: Plan) -> List<ModeledField> {
  var fields = List<ModeledField>(), end = 0
  for index, field in plan.fields else [] {
    low = end + field.gap
    end = min(low + field.count, 8 * plan.width)
    if low >= end { break }
    fields.push(ModeledField { name: ".F{index}", low, count: end - low, kind: field.kind })
  }

  fields
}

fn ModeledField.value(self, bytes: [u8]) -> i128 {
  var value: i128 = 0
  for bit in reverse @low..@low + @count {
    value = 2 * value + if bit_at(bytes, bit) { 1 } else { 0 }
  }

  value
}

fn ModeledField.text(self) -> Text {
  "{@name} {if @count == 1 { "" } else { "{@low + @count - 1}:" }}{@low} {@kind.name}"
}

fn short_hex(value: i128) -> Text { "0x{u64(value).to_radix(16)}" }

// Returns none for a reserved bit.
fn Modeled.kind_of(self, bit: Int) -> Kind? {
  if @kind is not :fields { return @kind }
  @fields.first_where(field => field.low <= bit < field.low + field.count)?.kind
}

fn Modeled.without_reserved(self, bytes: [u8]) -> List<u8> {
  var kept = copy bytes
  for bit in 0..8 * @width {
    if @kind_of(bit) is none { put_bit(edit kept, bit, false) }
  }

  kept
}

fn Model.new(region: Region, plans: [Plan]) -> Model {
  extent = max(plans.sum(plan => plan.gap + plan.width), 1)
  base = min(max(region.middle - extent / 2, 0), address_count - extent)
  var registers = List<Modeled>(), end = base
  for index, plan in plans {
    kind = if plan.fields is none { plan.kind } else { Kind.fields }
    count = if kind is :fifo { Int(plan.seed) % 4 } else { 1 }
    start = end + plan.gap
    fields = planned_fields(plan)
    empty = Modeled { name: "R{index}", start, width: plan.width, kind, entries: [], fields }
    entries =
      List.filled_by(count, i => empty.without_reserved(pattern(Int(plan.seed) + i, plan.width)))
    registers.push(Modeled { ..empty, entries })
    end = start + plan.width
  }

  Model { base, extent, at_reset: registers, registers }
}

// The registers and their fields are listed out of order.
fn Model.map_lines(self) -> List<Text> {
  var lines = List<Text>()
  for r in @registers.sorted_by(listed => listed.start % 7) {
    lines.push("{r.name} {r.start} {r.width} {r.kind.name} {r.contents()}")
    for field in r.fields.sorted_by(listed => listed.low % 5) { lines.push(field.text()) }
  }

  lines
}

fn Modeled.contents(self) -> Text { @entries.map(entry => hex(entry)).join(" ") }

fn Modeled.row(self) -> Text {
  contents = if @kind is :fifo { "[{@contents()}]" } else { @contents() }
  lines = @fields.map(field => "\n{@name}{field.text()} {short_hex(field.value(@entries[0]))}")
  "{addresses_text(@start, @width)} {@name} {@kind.name} {contents}{lines.join("")}"
}

fn Modeled.changes_since(self, before: [u8]) -> Text {
  var text = ""
  for field in @fields {
    (was, now) = (field.value(before), field.value(@entries[0]))
    if was != now {
      text.add("\n{@name}{field.text()} {short_hex(was)} -> {short_hex(now)}")
    }
  }

  text
}

fn Model.listing(self) -> Text {
  if @registers.is_empty() { "no registers" } else { @registers.map(r => r.row()).join("\n") }
}

// Shows bytes that begin at the register's byte `first`, with dots for its others.
fn Modeled.in_place(self, first: Int, bytes: [u8]) -> Text {
  "0x{"..".repeat(@width - first - bytes.size)}{digits(bytes)}{"..".repeat(first)}"
}

// Returns the bytes, and what happened.
fn Modeled.read(edit self, first: Int, count: Int) -> (List<u8>, Text) {
  if @kind is :fields { return @read_fields(first, count) }
  zeros = List.filled(count, u8(0))
  if @kind is :wo { return (zeros, "write-only, reads as zeros") }
  if @entries.is_empty() { return (zeros, "FIFO is empty, reads as zeros") }

  var unread = copy @entries[0], bytes = List<u8>()
  for at in first..first + count { bytes.push(replace(edit unread[at], 0)) }
  loss = if unread.all(byte => byte == 0) { "" } else { ", lost {hex(unread)} unread" }
  if @kind is :rc {
    @entries[0] = List.filled(@width, u8(0))
    return (bytes, "cleared{loss}")
  }

  if @kind is not :fifo { return (bytes, "") }
  _ = @entries.remove(0)
  (bytes, "popped, {@entries.size} left{loss}")
}

fn Modeled.read_fields(edit self, first: Int, count: Int) -> (List<u8>, Text) {
  before = copy @entries[0]
  var bytes = List.filled(count, u8(0)), lost = List.filled(@width, u8(0))
  for bit in 0..8 * @width {
    kind = @kind_of(bit) else continue
    if kind is :wo or not bit_at(before, bit) { continue }
    if first <= bit / 8 < first + count {
      put_bit(edit bytes, bit - 8 * first, true)
    } else if kind is :rc {
      put_bit(edit lost, bit, true)
    }

    if kind is :rc { put_bit(edit @entries[0], bit, false) }
  }

  if not @fields.any(field => field.kind is :rc) { return (bytes, "") }
  loss = if lost.all(byte => byte == 0) { "" } else { ", lost {hex(lost)} unread" }
  (bytes, "cleared{loss}{@changes_since(before)}")
}

fn Modeled.write_fields(edit self, first: Int, bytes: [u8]) -> Text {
  before = copy @entries[0]
  var ignored = List.filled(@width, u8(0))
  for bit in 8 * first..8 * (first + bytes.size) {
    is_one = bit_at(bytes, bit - 8 * first)
    match @kind_of(bit) {
      none => put_bit(edit ignored, bit, is_one)
      some(:rw | :wo) => put_bit(edit @entries[0], bit, is_one)
      some(:w1c) if is_one => put_bit(edit @entries[0], bit, false)
      some(:w1s) if is_one => put_bit(edit @entries[0], bit, true)
      else => {}
    }
  }

  note = if ignored.all(byte => byte == 0) { "" } else { ", reserved {hex(ignored)} ignored" }
  "was {hex(before)}, now {@contents()}{note}{@changes_since(before)}"
}

// Returns what happened.
fn Modeled.write(edit self, first: Int, bytes: [u8]) -> Text {
  if @kind is :fields { return @write_fields(first, bytes) }
  if @kind is :ro | :rc | :fifo { return "read-only, write ignored" }
  before = @contents()
  for i, byte in bytes {
    edit stored = @entries[0][first + i]
    if @kind is :w1c {
      stored -= stored & byte
    } else if @kind is :w1s {
      stored |= byte
    } else {
      stored = byte
    }
  }

  "was {before}, now {@contents()}"
}

// Neighboring lanes of an access whose addresses have the same owner.
type Run { lane: Int, count: Int, owner: Size? }

fn Model.runs(self, start: i128, width: Int) -> List<Run> {
  var runs = List<Run>()
  for lane in 0..width {
    owner = @registers.find_where(r => r.start <= start + lane < r.start + r.width)
    if runs.is_empty() or runs[runs.size - 1].owner != owner {
      runs.push(Run { lane, count: 0, owner })
    }

    runs[runs.size - 1].count += 1
  }

  runs
}

fn heading(verb: Str, start: i128, width: Int) -> Text {
  "{verb} {width.with_noun("byte", "bytes")} at {address_text(start)}\n"
}

// Returns the bytes and the report.
fn Model.read(edit self, start: i128, width: Int) -> (List<u8>, Text) {
  var report = heading("read", start, width), value = "", all_bytes = List<u8>()
  for run in @runs(start, width) {
    report.add(addresses_text(start + run.lane, run.count))
    lanes = positions_text("lane", run.lane, run.count)
    index = run.owner else {
      report.add(" (unmapped) -> {lanes} reads as all ones\n")
      value = filler_text("ff", run.count) + value
      all_bytes.grow_by(run.count, 0xff)
      continue
    }

    edit register = @registers[index]
    first = Int(start + run.lane - register.start)
    (bytes, effect) = register.read(first, run.count)
    report.add(" {register.name} {positions_text("byte", first, run.count)} -> {lanes}")
    report.add(" {register.in_place(first, bytes)} {effect}\n")
    value = digits(bytes) + value
    all_bytes.extend(bytes)
  }

  (all_bytes, report + "value 0x{value}\n")
}

// Returns the report.
fn Model.write(edit self, start: i128, written: [u8]) -> Text {
  var report = heading("write", start, written.size)
  for run in @runs(start, written.size) {
    report.add(addresses_text(start + run.lane, run.count))
    lanes = positions_text("lane", run.lane, run.count)
    index = run.owner else {
      report.add(" (unmapped) <- {lanes} write ignored\n")
      continue
    }

    edit register = @registers[index]
    first = Int(start + run.lane - register.start)
    bytes = written[run.lane..run.lane + run.count]
    effect = register.write(first, bytes)
    report.add(" {register.name} {positions_text("byte", first, run.count)} <- {lanes}")
    report.add(" {register.in_place(first, bytes)} {effect}\n")
  }

  report + "value {typed_value_text(written)}\n"
}

// A line to type, and what it should print, or none if it should be refused.
type Turn { line: Text, output: Text? }

// How a place is typed, and the bytes that it stands for.
type Target { tokens: Text, start: i128, width: Int }

fn Target.is_past_the_end(self) -> Bool { @start + @width > address_count }

// The smallest number that doesn't fit.
fn too_wide(width: Int) -> Text { "0x1{"00".repeat(width)}" }

fn Model.index_of(self, pick: u8) -> Size? {
  if @registers.is_empty() { none } else { Int(pick) % @registers.size }
}

// Returns none if the place needs a register, and the map has none.
fn Model.target(self, place: Place) -> Target? {
  match place {
    :address(pick, width) => {
      start = @base + Int(pick) % @extent
      tokens = if pick % 2 == 0 { "{start} {width}" } else { "{address_text(start)} {width}" }
      Target { tokens, start, width }
    }
    :past_name(pick, offset, width) => {
      register = @registers[try @index_of(pick)]
      Target { tokens: "{register.name}+{offset} {width}", start: register.start + offset, width }
    }
    :at_name(pick, width) => {
      register = @registers[try @index_of(pick)]
      Target { tokens: "{register.name} {width}", start: register.start, width }
    }
    :bare_name(pick) => {
      register = @registers[try @index_of(pick)]
      Target { tokens: register.name, start: register.start, width: register.width }
    }
  }
}

fn Model.read_turn(edit self, target: Target, expectation: Expectation?) -> Turn {
  line = "read {target.tokens}"
  if target.is_past_the_end() { return Turn { line, output: none } }
  if expectation is some(:too_wide) {
    return Turn { line: "{line} = {too_wide(target.width)}", output: none }
  }

  (bytes, report) = @read(target.start, target.width)
  if expectation is none { return Turn { line, output: report } }
  some(:wrong(lane)) = expectation
    else return Turn { line: "{line} = {hex(bytes)}", output: report }

  var wrong = copy bytes
  wrong[Int(lane) % wrong.size] ^= u8(1) << (lane % 8)
  @mismatches += 1
  Turn {
    line: "{line} = {hex(wrong)}",
    output: "{report}MISMATCH: expected {typed_value_text(wrong)}",
  }
}

// Chooses among all the map's fields, and also returns its register's index.
fn Model.field(self, pick: u8) -> (Int, ModeledField)? {
  var fields = List<(Int, ModeledField)>()
  for index, register in @registers {
    for field in register.fields { fields.push((index, field)) }
  }

  if fields.is_empty() { none } else { fields[Int(pick) % fields.size] }
}

fn Model.read_field_turn(edit self, pick: u8, expectation: Expectation?) -> Turn? {
  (index, field) = try @field(pick)
  name = @registers[index].name + field.name
  if expectation is some(:too_wide) {
    return Turn { line: "read {name} = {i128(1) << field.count}", output: none }
  }

  (bytes, report) = @read(@registers[index].start, @registers[index].width)
  got = field.value(bytes)
  output = "{report}field {name} {short_hex(got)}\n"
  if expectation is none { return Turn { line: "read {name}", output } }
  some(:wrong(bit)) = expectation else return Turn { line: "read {name} = {got}", output }
  wrong = got ^ (i128(1) << (Int(bit) % field.count))
  @mismatches += 1
  Turn { line: "read {name} = {wrong}", output: "{output}MISMATCH: expected {short_hex(wrong)}" }
}

fn Modeled.set_turn(edit self, bytes: [u8]) -> Turn {
  line = "set {@name} {hex(bytes)}"
  if @kind is :fifo or @without_reserved(bytes) != bytes { return Turn { line, output: none } }
  @entries[0] = bytes
  Turn { line, output: @row() }
}

// Returns none if the step needs a register or a field, and the map has none.
fn Model.turn(edit self, step: Step) -> Turn? {
  match step {
    :read(place, expectation) => @read_turn(try @target(place), expectation)
    :write(place, written) => {
      target = try @target(place)
      bytes = written.bytes(target.width)
      output = if target.is_past_the_end() { none } else { some(@write(target.start, bytes)) }
      Turn { line: "write {target.tokens} {hex(bytes)}", output }
    }
    :write_too_wide(place) => {
      target = try @target(place)
      Turn { line: "write {target.tokens} {too_wide(target.width)}", output: none }
    }
    :set(pick, word) => {
      edit register = @registers[try @index_of(pick)]
      register.set_turn(word.bytes(register.width))
    }
    :set_allowed_bits(pick, word) => {
      edit register = @registers[try @index_of(pick)]
      register.set_turn(register.without_reserved(word.bytes(register.width)))
    }
    :read_field(pick, expectation) => @read_field_turn(pick, expectation)
    :set_field(pick, word) => {
      (index, field) = try @field(pick)
      edit register = @registers[index]
      bytes = word.bytes(register.width)
      for bit in field.low..field.low + field.count {
        put_bit(edit register.entries[0], bit, bit_at(bytes, bit))
      }

      Turn { line: "set {register.name}{field.name} {field.value(bytes)}", output: register.row() }
    }
    :show_field(pick) => {
      (index, field) = try @field(pick)
      Turn { line: "show {@registers[index].name}{field.name}", output: @registers[index].row() }
    }
    :push(pick, first, more) => {
      edit register = @registers[try @index_of(pick)]
      entries = ([first] + more).map(entry => entry.bytes(register.width))
      line = "push {register.name} {entries.map(entry => hex(entry)).join(" ")}"
      if register.kind is not :fifo { return Turn { line, output: none } }
      register.entries.extend(entries)
      output = "pushed {entries.size} to {register.name}, {register.entries.size} waiting"
      Turn { line, output }
    }
    :reset => {
      @registers = @at_reset
      Turn { line: "reset", output: "every register is back as the map has it" }
    }
  }
}

// With -q, a line only prints if it's a `show`, or an access that mismatches, touches an unmapped
// byte or loses set bits.
fn Turn.quieted(self) -> Turn {
  output = @output else return self
  if @line.starts_with("show") { return self }
  if ["MISMATCH", "(unmapped)", " lost "].any(reason => output.contains(reason)) { return self }
  Turn { line: @line, output: "" }
}

fn compare_session(region: Region, plans: [Plan], steps: [Step]) {
  for is_quiet in [false, true] { compare_steps(Model.new(region, plans), steps, is_quiet) }
}

fn compare_steps(take model: Model, steps: [Step], is_quiet: Bool) {
  var session = Session.new(register_map.parse(model.map_lines()))
  for step in steps {
    var turn = model.turn(step) else continue
    if is_quiet { turn = turn.quieted() }
    if turn.output is some(output) {
      expect squeezed(session.run(turn.line, is_quiet).text) == squeezed(output)
    } else {
      expect session.run(turn.line, is_quiet) fails _
    }

    expect squeezed(session.run("show", is_quiet).text) == squeezed(model.listing())
    expect session.mismatches == model.mismatches
  }
}

test "a session matches the model" (region: Region, plans: List<Plan>, steps: List<Step>) {
  compare_session(region, plans, steps)
}

// Generated maps seldom have fields in a register's high bytes, so these are filled to the top.
test "a long session on many fields matches the model" (
  seed: u8,
  kinds: [FieldKind; 32],
  steps: [Step; 30],
) {
  fields = List.filled_by(kinds.size, i => FieldPlan {
    gap: i % 3,
    count: 1 + (Int(seed) + 5 * i) % 7,
    kind: kinds[i],
  })

  compare_session(
    :bottom,
    [
      Plan { gap: 0, width: 8, kind: :fields, seed, fields },
      Plan { gap: 0, width: 3, kind: :fields, seed, fields: fields.reversed() },
    ],
    steps,
  )
}

const vocabulary: List<Text> = [
  "read", "write", "set", "push", "show", "=", "A", "F", "A+1", "F+", "+", "0", "1", "9", "0x", "é",
  "0xffffffffffffffff", "0x10000000000000000", "0x10000000000000001", "F+0x10000000000000000", "#",
  "S", "S.X", "S.X+1", "63:0", "64", "0:1", ":",
]

test "no line makes it panic" (verb: u8, operands: List<u8>, noise: Text) {
  line =
    ([verb % 5] + operands.first_items(4)).map(n => vocabulary[Int(n) % vocabulary.size]).join(" ")
  var session =
    Session.new(register_map.parse(["A 1 8 rw", "F 9 1 fifo 1", "S 10 8 fields", ".X 63:1 rc"]))
  for text in [line, noise, line + noise, "A {line.cut(' ').1 else noise} rw"] {
    _ = session.run(text).text catch _ { "" }
    _ = register_map.parse([text]) catch _ { continue }
  }

  for text in [".{noise}", ".X {noise} rw", ".X {line.cut(' ').1 else noise} rw"] {
    _ = register_map.parse(["S 0 8 fields", text]) catch _ { continue }
  }
}
