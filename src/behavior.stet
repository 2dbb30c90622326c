// What one register does when it's read or written.
import ./lanes { Lanes }

// A case's name is its word in a register map.
pub type Behavior =
  | rw    // read-write
  | ro    // read-only
  | wo    // write-only
  | rc    // read-to-clear
  | w1c   // write-one-to-clear
  | w1s   // write-one-to-set
  | fifo  // a read pops an entry

// What happened to one piece of an access. `lost` has the set bits that a read destroyed in lanes
// that it didn't cover, which the driver can now never see.
pub type Effect =
  | plain_read
  | write_only_read
  | cleared(lost: u64)
  | popped(lost: u64, entries_left: Size)
  | underflow
  | written(before: u64, after: u64)
  | read_only_write
  | unmapped_read
  | unmapped_write

// A FIFO keeps its entries in `queue`, oldest first. Every other register keeps a `word`.
pub data State { behavior: Behavior, word: u64 = 0, queue: Deque<u64> = Deque() }

// Returns the word that a read would see now, with no side effect.
pub fn State.peek(self) -> u64 {
  claim result == @readable_word()

  match @behavior {
    :rw | :ro | :rc | :w1c | :w1s => @word
    :wo => 0
    :fifo => @queue.first() else 0
  }
}

// Fires the side effect of a read. It acts on the whole register, whichever lanes are read.
pub fn State.fire_read(edit self, lanes: Lanes) -> Effect {
  claim is_read_once(old self, self)
  claim reports_read(result, old self, lanes)

  // No bit vanishes unnoticed: one that the read destroys was either read or is reported as lost.
  claim if result is :cleared(lost) | :popped(lost, _) {
    (((old self).peek() & lanes.mask()) | lost) == (old self).peek()
  }

  lost = @peek() & ~lanes.mask()
  match @behavior {
    :rw | :ro | :w1c | :w1s => :plain_read
    :wo => :write_only_read
    :rc => {
      @word = 0
      :cleared(lost)
    }
    :fifo => if @queue.pop_front() is none { :underflow } else { :popped(lost, @queue.size) }
  }
}

pub fn State.write(edit self, lanes: Lanes, incoming: u64) -> Effect {
  claim @behavior == old @behavior and identical(@queue, old @queue)
  claim reports_write(result, old self, self)
  claim every k in 0..8 {
    if not lanes.has(k) { byte_of(@word, k) == byte_of(old @word, k) }
  }

  claim every k in lanes.start..lanes.end {
    byte_of(@word, k) == written_byte(@behavior, byte_of(old @word, k), byte_of(incoming, k))
  }

  before = @word
  whole = match @behavior {
    :rw | :wo => incoming
    :w1c => before & ~incoming
    :w1s => before | incoming
    :ro | :rc | :fifo => return :read_only_write
  }

  @word = lanes.merge(before, whole)
  :written(before, @word)
}

pub spec fn State.readable_word(self) -> u64 {
  if @behavior is :fifo {
    return if @queue.size > 0 { @queue[0] } else { 0 }
  }

  if @behavior is :wo { 0 } else { @word }
}

// A read-to-clear register is zero, a FIFO has lost just its oldest entry, and nothing else
// changed.
pub spec fn is_read_once(before: State, after: State) -> Bool {
  pops = if before.behavior is :fifo and before.queue.size > 0 { 1 } else { 0 }
  after.behavior == before.behavior
    and after.word == (if before.behavior is :rc { 0 } else { before.word })
    and after.queue.size == before.queue.size - pops
    and every i in 0..after.queue.size { after.queue[i] == before.queue[i + pops] }
}

// The effect says what a read of these lanes did, with the bits that were lost and the entries
// left.
pub spec fn reports_read(effect: Effect, before: State, lanes: Lanes) -> Bool {
  match before.behavior {
    :rw | :ro | :w1c | :w1s => effect is :plain_read
    :wo => effect is :write_only_read
    :rc => effect is :cleared(lost) and is_all_but(lost, before.word, lanes)
    :fifo if before.queue.size == 0 => effect is :underflow
    :fifo => effect is :popped(lost, entries_left)
      and is_all_but(lost, before.queue[0], lanes)
      and entries_left == before.queue.size - 1
  }
}

// `rest` has the word's bytes on both sides of the lanes, and zeros in them.
pub spec fn is_all_but(rest: u64, word: u64, lanes: Lanes) -> Bool {
  every k in 0..8 {
    byte_of(rest, k) == if lanes.start <= k < lanes.end { 0 } else { byte_of(word, k) }
  }
}

// The effect has the register's word before and after a write, or says that it was ignored.
pub spec fn reports_write(effect: Effect, before: State, after: State) -> Bool {
  match before.behavior {
    :rw | :wo | :w1c | :w1s => effect == :written(before.word, after.word)
    :ro | :rc | :fifo => effect is :read_only_write and after.word == before.word
  }
}

pub spec fn written_byte(behavior: Behavior, before: u8, incoming: u8) -> u8 {
  match behavior {
    :rw | :wo => incoming
    :w1c => before & ~incoming
    :w1s => before | incoming
    :ro | :rc | :fifo => before
  }
}
