// What one register does when it's read or written.
import ./lanes { Lanes }

// A case's name is its word in a register map.
pub type Behavior =
  | rw    // read-write
  | ro    // read-only
  | wo    // write-only
  | rc    // read-to-clear
  | w1c   // write-one-to-clear
  | w1s   // write-one-to-set
  | fifo  // a read pops an entry

// What happened to one piece of an access. `lost` has the set bits that a read destroyed in lanes
// that it didn't cover, which the driver can now never see.
pub type Effect =
  | plain_read
  | write_only_read
  | cleared(lost: u64)
  | popped(lost: u64, entries_left: Size)
  | underflow
  | written(before: u64, after: u64)
  | read_only_write
  | unmapped_read
  | unmapped_write

// A FIFO keeps its entries in `queue`, oldest first. Every other register keeps a `word`.
pub data State { behavior: Behavior, word: u64 = 0, queue: Deque<u64> = Deque() }

// Returns the word that a read would see now, with no side effect.
pub fn State.peek(self) -> u64 {
  claim result == @readable_word()

  match @behavior {
    :rw | :ro | :rc | :w1c | :w1s => @word
    :wo => 0
    :fifo => @queue.first() else 0
  }
}

// Fires the side effect of a read. It acts on the whole register, whichever lanes are read.
pub fn State.fire_read(edit self, lanes: Lanes) -> Effect {
  claim is_read_once(old self, self)
  claim reports_read(result, old self)

  lost = @peek() & ~lanes.mask()
  match @behavior {
    :rw | :ro | :w1c | :w1s => :plain_read
    :wo => :write_only_read
    :rc => {
      @word = 0
      :cleared(lost)
    }
    :fifo => if @queue.pop_front() is none { :underflow } else { :popped(lost, @queue.size) }
  }
}

pub fn State.write(edit self, lanes: Lanes, incoming: u64) -> Effect {
  claim @behavior == old @behavior and identical(@queue, old @queue)
  claim every k in 0..8 {
    if not lanes.has(k) { byte_of(@word, k) == byte_of(old @word, k) }
  }

  claim every k in lanes.start..lanes.end {
    byte_of(@word, k) == written_byte(@behavior, byte_of(old @word, k), byte_of(incoming, k))
  }

  before = @word
  whole = match @behavior {
    :rw | :wo => incoming
    :w1c => before & ~incoming
    :w1s => before | incoming
    :ro | :rc | :fifo => return :read_only_write
  }

  @word = lanes.merge(before, whole)
  :written(before, @word)
}

pub spec fn State.readable_word(self) -> u64 {
  if @behavior is :fifo {
    return if @queue.size > 0 { @queue[0] } else { 0 }
  }

  if @behavior is :wo { 0 } else { @word }
}

// A read-to-clear register is zero, a FIFO has lost just its oldest entry, and nothing else
// changed.
pub spec fn is_read_once(before: State, after: State) -> Bool {
  pops = if before.behavior is :fifo and before.queue.size > 0 { 1 } else { 0 }
  after.behavior == before.behavior
    and after.word == (if before.behavior is :rc { 0 } else { before.word })
    and after.queue.size == before.queue.size - pops
    and every i in 0..after.queue.size { after.queue[i] == before.queue[i + pops] }
}

// A clear or a pop is reported when it happens, and only then.
pub spec fn reports_read(effect: Effect, before: State) -> Bool {
  (effect is :cleared(_)) == (before.behavior is :rc)
    and (effect is :popped(_, _)) == (before.behavior is :fifo and before.queue.size > 0)
}

pub spec fn written_byte(behavior: Behavior, before: u8, incoming: u8) -> u8 {
  match behavior {
    :rw | :wo => incoming
    :w1c => before & ~incoming
    :w1s => before | incoming
    :ro | :rc | :fifo => before
  }
}
