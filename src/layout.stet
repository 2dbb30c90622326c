// Where the registers are, and how an access is split among them.
import ./bits { Bits }
import ./lanes { Lanes }
import ./span { Offset, Span }

pub const max_register_bytes = 8

pub data Register { name: Text, span: Span } where span.end - span.start <= max_register_bytes

pub fn Register.lanes(self) -> Lanes { Lanes { start: 0, end: Int(@span.size()) } }

// The word has no bits beyond the register's width.
pub spec fn Register.fits(self, word: u64) -> Bool {
  every k in 0..8 { @span.start + k < @span.end or byte_of(word, k) == 0 }
}

pub proof fn fits_by_bits(register: Register, word: u64) {
  claim register.fits(word)
    == every k in 0..64 { k < 8 * register.lanes().end or not has_bit(word, k) }
}

pub spec fn Register.has_bits(self, bits: Bits) -> Bool {
  bits.high < 8 * (@span.end - @span.start)
}

pub type Layout { pub readonly registers: List<Register> = [] }
  // The registers are in address order, and no two share a byte.
  claim every j in 0..@registers.size {
    every i in 0..j { @registers[i].span.end <= @registers[j].span.start }
  }

// The part of an access that lands on one register, given by its index, or on unmapped bytes.
pub data Piece { span: Span, register: Size? }

pub fn Layout.new() -> Layout { Layout {} }

// Adds a register above all the others. Returns false if it doesn't start after the last one ends.
pub fn Layout.append(edit self, take register: Register) -> Bool {
  claim result == (old @registers).all(other => other.span.end <= (old register).span.start)
  claim @registers == if result { old @registers + [old register] } else { old @registers }

  if @registers.last() is some(last) and last.span.end > register.span.start { return false }
  @registers.push(register)
  true
}

// The pieces run from `start` to `end`, and each begins where the one before it ends.
pub spec fn are_back_to_back(pieces: [Piece], start: Int, end: Int) -> Bool {
  if pieces.size == 0 { return start == end }
  pieces[0].span.start == start
    and pieces[pieces.size - 1].span.end == end
    and every i in 1..pieces.size { pieces[i - 1].span.end == pieces[i].span.start }
}

pub proof fn cover_exactly(pieces: [Piece], start: Int, end: Int) {
  require are_back_to_back(pieces, start, end)
  claim every piece in pieces { start <= piece.span.start and piece.span.end <= end }
  claim every address in start..end {
    any piece in pieces { piece.span.has(address) }
  }

  if pieces.last() is some(last) {
    cover_exactly(pieces[..pieces.size - 1], start, last.span.start)
  }
}

// The piece is all that the access shares with its register, or else it touches no register.
pub spec fn Layout.is_piece_of(self, access: Span, piece: Piece) -> Bool {
  index = piece.register
    else return every register in @registers { not register.span.touches(piece.span) }

  index < @registers.size
    and piece.span.start == max(access.start, @registers[index].span.start)
    and piece.span.end == min(access.end, @registers[index].span.end)
}

// Takes time for the registers that the access touches, however wide the gaps between them are.
pub fn Layout.split(self, access: Span) -> List<Piece> {
  claim are_back_to_back(result, access.start, access.end)
  claim every piece in result { @is_piece_of(access, piece) }

  // A register gets exactly one piece if the access touches it, and otherwise none.
  claim every index in 0..@registers.size {
    result.count(piece => piece.register == index)
      == if @registers[index].span.touches(access) { 1 } else { 0 }
  }

  var pieces = List<Piece>(), at = access.start
  var next = @registers.partition_point(register => register.span.end <= access.start)
  while at < access.end {
    invariant every index in 0..@registers.size {
      pieces.count(piece => piece.register == index)
        == if index < next and @registers[index].span.touches(access) { 1 } else { 0 }
    }

    var end = access.end, target: Size? = none
    if @registers.get(next) is some(register) {
      if register.span.start <= at {
        end = min(end, register.span.end)
        target = next
        next += 1
      } else {
        end = min(end, register.span.start)
      }
    }

    pieces.push(Piece { span: Span { start: at, end }, register: target })
    at = end
  }

  pieces
}
