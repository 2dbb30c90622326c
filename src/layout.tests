import ./span { address_space }

fn layout_of(spans: [(Offset, Offset)]) -> Layout {
  var layout = Layout.new()
  for (start, end) in spans {
    expect layout.append(Register { name: "R{start}", span: Span { start, end } })
  }

  layout
}

fn piece(start: Offset, end: Offset, register: Size?) -> Piece {
  Piece { span: Span { start, end }, register }
}

test "an access is cut at each edge of a register" {
  layout = layout_of([(0, 4), (4, 6), (8, 16)])
  expect layout.split(Span { start: 3, end: 10 })
    == [piece(3, 4, 0), piece(4, 6, 1), piece(6, 8, none), piece(8, 10, 2)]
  expect layout.split(Span { start: 9, end: 12 }) == [piece(9, 12, 2)]
  expect layout.split(Span { start: 6, end: 8 }) == [piece(6, 8, none)]
}

test "a gap is one piece, however wide it is" {
  everything = Span { start: 0, end: address_space }
  expect layout_of([]).split(everything) == [piece(0, address_space, none)]
  expect layout_of([(address_space - 2, address_space)]).split(everything)
    == [piece(0, address_space - 2, none), piece(address_space - 2, address_space, 0)]
}

test "a register can't share a byte with another" {
  var layout = layout_of([(0, 4)])
  expect not layout.append(Register { name: "LATE", span: Span { start: 3, end: 5 } })
  expect layout.registers.size == 1
}
