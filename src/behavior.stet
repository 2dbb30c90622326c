// What one register does when it's read or written.
import ./fields { Fields }
import ./lanes { Lane, Lanes, same_bytes_are_equal }

// A case's name is its token in a register map.
pub type Behavior =
  | rw      // read-write
  | ro      // read-only
  | wo      // write-only
  | rc      // read-to-clear
  | w1c     // write-one-to-clear
  | w1s     // write-one-to-set
  | fifo    // a read pops an entry
  | fields  // each bit has its field's behavior, or is reserved

// What happened to one piece of an access. `lost` has the set bits that a read destroyed in lanes
// that it didn't cover, which the driver can now never see. `reserved` has the reserved bits
// that a write tried to set.
pub type Effect =
  | plain_read
  | write_only_read
  | cleared(lost: u64)
  | cleared_fields(before: u64, after: u64, lost: u64)
  | popped(lost: u64, entries_left: Size)
  | underflow
  | written(before: u64, after: u64)
  | written_fields(before: u64, after: u64, reserved: u64)
  | read_only_write
  | unmapped_read
  | unmapped_write

// The piece was unmapped, or reading it lost set bits.
pub fn Effect.went_astray(self) -> Bool {
  match self {
    :unmapped_read | :unmapped_write => true
    :cleared(lost) | :cleared_fields(_, _, lost) | :popped(lost, _) => lost != 0
    :plain_read | :write_only_read | :underflow => false
    :written(_, _) | :written_fields(_, _, _) | :read_only_write => false
  }
}

// A FIFO keeps its entries in `queue`, oldest first. Every other register keeps a `word`.
pub data State {
  behavior: Behavior,
  word: u64 = 0,
  queue: Deque<u64> = Deque(),
  fields: Fields = Fields.new(),
}

// Returns a word with ones in the reserved bits. Only a `fields` register has any.
pub fn State.reserved(self) -> u64 {
  claim every k in 0..64 {
    has_bit(result, k) == (@behavior is :fields and @fields.reserves(k))
  }

  if @behavior is :fields { @fields.reserved() } else { 0 }
}

// Returns the word that a read would see now, with no side effect.
pub fn State.peek(self) -> u64 {
  claim result == @readable_word()

  match @behavior {
    :rw | :ro | :rc | :w1c | :w1s => @word
    :wo => 0
    :fifo => @queue.first() else 0
    :fields => @word & ~@fields.mask_of(:wo)
  }
}

// Fires the side effect of a read. It acts on the whole register, whichever lanes are read.
pub fn State.fire_read(edit self, lanes: Lanes) -> Effect {
  claim is_read_once(old self, self)
  claim reports_read(result, old self, lanes)

  // No bit vanishes unnoticed, from a word or from a FIFO: the bits that are reported as lost are
  // just those that vanished without being read.
  claim result.lost_bits() == vanished_bits(old self, self) & ~((old self).peek() & lanes.mask())

  // In a `fields` register, the rc fields become zero, and no other field's bit changes.
  claim every field in @fields.list {
    @behavior is not :fields or every k in field.bits.low..=field.bits.high {
      has_bit(@word, k) == (has_bit(old @word, k) and field.behavior is not :rc)
    }
  }

  lost = @peek() & ~lanes.mask()
  match @behavior {
    :rw | :ro | :w1c | :w1s => :plain_read
    :wo => :write_only_read
    :rc => {
      @word = 0
      :cleared(lost)
    }
    :fifo => if @queue.pop_front() is none { :underflow } else { :popped(lost, @queue.size) }
    :fields => {
      to_clear = @fields.mask_of(:rc)
      if to_clear == 0 { return :plain_read }
      before = @word
      @word &= ~to_clear
      prove to_clear & @fields.mask_of(:wo) == 0
      prove lost & to_clear == lanes.merge(before & ~@word, 0)
      :cleared_fields(before, @word, lost & to_clear)
    }
  }
}

pub fn State.write(edit self, lanes: Lanes, incoming: u64) -> Effect {
  claim is_same_kind(old self, self) and identical(@queue, old @queue)
  claim reports_write(result, old self, self, lanes.merge(0, incoming))
  claim every k in 0..8 {
    if not lanes.has(k) { byte_of(@word, k) == byte_of(old @word, k) }
  }

  claim every k in lanes.start..lanes.end { writes_byte(old self, self, k, byte_of(incoming, k)) }
  claim @word & @reserved() == old @word & @reserved()

  before = @word
  whole = match @behavior {
    :rw | :wo => incoming
    :w1c => before & ~incoming
    :w1s => before | incoming
    :fields => @fields.written(before, incoming)
    :ro | :rc | :fifo => return :read_only_write
  }

  @word = lanes.merge(before, whole)
  if @behavior is not :fields { return :written(before, @word) }
  :written_fields(before, @word, lanes.merge(0, incoming) & @reserved())
}

pub spec fn State.readable_word(self) -> u64 {
  if @behavior is :fifo {
    return if @queue.size > 0 { @queue[0] } else { 0 }
  }

  if @behavior is :fields { return @word & ~@fields.mask_of(:wo) }
  if @behavior is :wo { 0 } else { @word }
}

// The set bits that any read of the register would clear or pop.
pub spec fn State.destroyed_by_read(self) -> u64 {
  match @behavior {
    :rc | :fifo => @readable_word()
    :fields => @word & @fields.mask_of(:rc)
    :rw | :ro | :wo | :w1c | :w1s => 0
  }
}

// They have the same behavior and the same fields, whatever they hold.
pub spec fn is_same_kind(a: State, b: State) -> Bool {
  a.behavior == b.behavior and identical(a.fields, b.fields)
}

// A read-to-clear register or field is zero, a FIFO has lost just its oldest entry, and nothing
// else changed.
pub spec fn is_read_once(before: State, after: State) -> Bool {
  pops = if before.behavior is :fifo and before.queue.size > 0 { 1 } else { 0 }
  word = match before.behavior {
    :rc => 0
    :fields => before.word & ~before.fields.mask_of(:rc)
    else => before.word
  }

  is_same_kind(before, after)
    and after.word == word
    and after.queue.size == before.queue.size - pops
    and every i in 0..after.queue.size { after.queue[i] == before.queue[i + pops] }
}

// The effect says what a read of these lanes did, with the bits that were lost and the entries
// left.
pub spec fn reports_read(effect: Effect, before: State, lanes: Lanes) -> Bool {
  match before.behavior {
    :rw | :ro | :w1c | :w1s => effect is :plain_read
    :wo => effect is :write_only_read
    :rc => effect is :cleared(lost) and is_all_but(lost, before.word, lanes)
    :fifo if before.queue.size == 0 => effect is :underflow
    :fifo => effect is :popped(lost, entries_left)
      and is_all_but(lost, before.queue[0], lanes)
      and entries_left == before.queue.size - 1
    :fields if before.fields.list.all(field => field.behavior is not :rc) => effect is :plain_read
    :fields => effect is :cleared_fields(was, now, lost)
      and was == before.word
      and now == was & ~before.fields.mask_of(:rc)
      and is_all_but(lost, was & ~now, lanes)
  }
}

pub proof fn astray_if_bits_are_lost(effect: Effect, before: State, lanes: Lanes) {
  require reports_read(effect, before, lanes)
  claim effect.went_astray() == any k in 0..8 {
    not lanes.has(k) and byte_of(before.destroyed_by_read(), k) != 0
  }

  if effect is :cleared(lost) | :cleared_fields(_, _, lost) | :popped(lost, _) {
    prove is_all_but(lost, before.destroyed_by_read(), lanes)
    if every k in 0..8 { byte_of(lost, k) == 0 } { same_bytes_are_equal(lost, 0) }
  } else {
    prove before.destroyed_by_read() == 0
  }
}

// The set bits that were cleared in the word, or that were in an entry that was popped.
pub spec fn vanished_bits(before: State, after: State) -> u64 {
  popped = if after.queue.size < before.queue.size { before.queue[0] } else { 0 }
  (before.word & ~after.word) | popped
}

pub spec fn Effect.lost_bits(self) -> u64 {
  if self is :cleared(lost) | :cleared_fields(_, _, lost) | :popped(lost, _) { lost } else { 0 }
}

// `rest` has the word's bytes on both sides of the lanes, and zeros in them.
pub spec fn is_all_but(rest: u64, word: u64, lanes: Lanes) -> Bool {
  every k in 0..8 {
    byte_of(rest, k) == if lanes.start <= k < lanes.end { 0 } else { byte_of(word, k) }
  }
}

// The effect has the register's word before and after a write, and the reserved bits that were
// sent, or says that it was ignored.
pub spec fn reports_write(effect: Effect, before: State, after: State, sent: u64) -> Bool {
  match before.behavior {
    :rw | :wo | :w1c | :w1s => effect == :written(before.word, after.word)
    :fields => effect == :written_fields(before.word, after.word, sent & before.reserved())
    :ro | :rc | :fifo => effect is :read_only_write and after.word == before.word
  }
}

// The byte in this lane was written as the register's behavior says, or as each bit's field does.
pub spec fn writes_byte(before: State, after: State, lane: Lane, incoming: u8) -> Bool {
  was = byte_of(before.word, lane)
  now = byte_of(after.word, lane)
  match before.behavior {
    :rw | :wo => now == incoming
    :w1c => now == was & ~incoming
    :w1s => now == was | incoming
    :ro | :rc | :fifo => now == was
    :fields => every k in 0..8 {
      before.fields.writes_bit(8 * lane + k, before.word, after.word, has_bit(incoming, k))
    }
  }
}
