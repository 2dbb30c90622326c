// Compares a session, from the text that goes in to the text that comes out, with a model that
// works one byte at a time. The model shares no code with the program.
import ./register_map
import ./session { Session }

type Kind = rw | ro | wo | rc | w1c | w1s | fifo
type Gap = Int where 0 <= it <= 2
type Width = Int where 1 <= it <= 8
type Start = Int where 0 <= it <= 20
type AccessWidth = Int where 1 <= it <= 16

// A register that begins `gap` bytes after the one before it.
type Plan { gap: Gap, width: Width, kind: Kind, seed: u8 }
type Access { start: Start, width: AccessWidth, is_write: Bool, seed: u8 }

// Only a FIFO has more or fewer entries than one.
type Modeled { start: Int, width: Int, kind: Kind, entries: List<List<u8>> }

fn pattern(seed: Int, width: Int) -> List<u8> {
  List.filled_by(width, i => u8.wrap(seed * 91 + i * 53 + 7))
}

fn hex(bytes: [u8]) -> Text { "0x" + bytes.reversed().map(byte => byte.hex(2)).join("") }

fn build(plans: [Plan]) -> List<Modeled> {
  var registers = List<Modeled>(), end = 0
  for plan in plans {
    count = if plan.kind is :fifo { Int(plan.seed) % 4 } else { 1 }
    entries = List.filled_by(count, i => pattern(Int(plan.seed) + i, plan.width))
    registers.push(Modeled { start: end + plan.gap, width: plan.width, kind: plan.kind, entries })
    end += plan.gap + plan.width
  }

  registers
}

fn Modeled.has(self, address: Int) -> Bool { @start <= address < @start + @width }

fn Modeled.contents(self) -> Text { @entries.map(entry => hex(entry)).join(" ") }

fn model_read(edit registers: List<Modeled>, addresses: [Int]) -> List<u8> {
  bytes = addresses.map(address => {
    register = registers.first_where(candidate => candidate.has(address)) else return u8(0xff)
    if register.kind is :wo or register.entries.is_empty() { return u8(0) }
    register.entries[0][address - register.start]
  })

  for edit register in registers {
    if not addresses.any(address => register.has(address)) { continue }
    if register.kind is :rc { register.entries[0] = List.filled(register.width, u8(0)) }
    if register.kind is :fifo and register.entries.size > 0 { _ = register.entries.remove(0) }
  }

  bytes
}

fn model_write(edit registers: List<Modeled>, address: Int, byte: u8) {
  for edit register in registers {
    if not register.has(address) or register.kind is :ro | :rc | :fifo { continue }
    edit stored = register.entries[0][address - register.start]
    if register.kind is :w1c {
      stored -= stored & byte
    } else if register.kind is :w1s {
      stored |= byte
    } else {
      stored = byte
    }
  }
}

// Returns a name for each address, from the rows of a report.
fn reported_owners(report: Str) -> List<(Int, Text)> {
  var owners = List<(Int, Text)>()
  for row in report.lines().filter(line => line.starts_with("  0x")) {
    words = row.words().list()
    ends = words[0].split('-').map(end => end[2..].parse_digits(16) else panic("an address"))
    for address in ends[0]..=ends[ends.size - 1] { owners.push((address, "{words[1]}")) }
  }

  owners
}

fn owner(registers: [Modeled], address: Int) -> Text {
  register = registers.first_where(candidate => candidate.has(address)) else return "(unmapped)"
  "R{register.start}"
}

test "a session matches the model" (plans: List<Plan>, accesses: List<Access>) {
  var registers = build(plans)
  lines = registers.map(r => "R{r.start} {r.start} {r.width} {r.kind.name} {r.contents()}")
  var session = Session.new(register_map.parse(lines.reversed()))
  for access in accesses {
    addresses = List.filled_by(access.width, i => access.start + i)
    var bytes = pattern(access.seed, access.width), line = "read {access.start} {access.width}"
    if access.is_write {
      line = "write {access.start} {access.width} {hex(bytes)}"
      for i, address in addresses { model_write(edit registers, address, bytes[i]) }
    } else {
      bytes = model_read(edit registers, addresses)
    }

    report = session.run(line)
    expect report.ends_with("  value {hex(bytes)}\n")
    expect reported_owners(report) == addresses.map(address => (address, owner(registers, address)))
    for register in registers {
      contents = if register.kind is :fifo {
        "[{register.contents()}]"
      } else {
        register.contents()
      }

      expect session.run("show R{register.start}").ends_with("  {contents}\n")
    }
  }
}

const vocabulary: List<Text> = [
  "read", "write", "set", "push", "show", "=", "A", "F", "A+1", "F+", "+", "0", "1", "9", "0x", "é",
  "0xffffffffffffffff", "0x10000000000000000", "0x10000000000000001", "F+0x10000000000000000", "#",
]

test "no line makes it panic" (verb: u8, operands: List<u8>, noise: Text) {
  line =
    ([verb % 5] + operands.first_items(4)).map(n => vocabulary[Int(n) % vocabulary.size]).join(" ")
  var session = Session.new(register_map.parse(["A 1 8 rw", "F 9 1 fifo 1"]))
  for text in [line, noise, line + noise, "A {line.cut(' ').1 else noise} rw"] {
    _ = session.run(text) catch _ { "" }
    _ = register_map.parse([text]) catch _ { continue }
  }
}
