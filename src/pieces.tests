import ./lining { everywhere }

const sheet = Span { from: 100, to: 200 }

fn diagonal(from: Millimeters, to: Millimeters) -> Segment {
  Segment { start: Point { chainage: from, offset: from }, end: Point { chainage: to, offset: to } }
}

test "a trace becomes a prediction at the face" {
  expect Piece.cut([diagonal(0, 300)], sheet, 130, everywhere)
    == Piece { observed: [diagonal(100, 130)], inferred: [], predicted: [diagonal(130, 200)] }
}

test "a sheet may be all dug, or all ahead" {
  trace = [diagonal(0, 300)]
  expect Piece.cut(trace, sheet, 200, everywhere)
    == Piece { observed: [diagonal(100, 200)], inferred: [], predicted: [] }
  expect Piece.cut(trace, sheet, 99, everywhere)
    == Piece { observed: [], inferred: [], predicted: [diagonal(100, 200)] }
}

test "a fracture that lies in the face is observed" {
  across = Segment {
    start: Point { chainage: 130, offset: -9 },
    end: Point { chainage: 130, offset: 9 },
  }

  expect Piece.cut([across], sheet, 130, everywhere)
    == Piece { observed: [across], inferred: [], predicted: [] }
}

expect Piece.cut([diagonal(0, 99), diagonal(201, 300)], sheet, 130, everywhere).is_empty()

const followed = Span { from: 120, to: 150 }

test "a trace is inferred on both sides of what was seen, in its own order" {
  expect Piece.cut([diagonal(0, 300)], sheet, 170, followed) == Piece {
    observed: [diagonal(120, 150)],
    inferred: [diagonal(100, 120), diagonal(150, 170)],
    predicted: [diagonal(170, 200)],
  }

  expect Piece.cut([diagonal(300, 0)], sheet, 170, followed).inferred
    == [diagonal(170, 150), diagonal(120, 100)]
}

test "nothing is inferred if the trace was seen from the sheet's edge to the face" {
  expect Piece.cut([diagonal(0, 300)], sheet, 150, Span { from: 100, to: 150 }).inferred.is_empty()
}

test "a long seen stretch doesn't lengthen a trace" {
  expect Piece.cut([diagonal(130, 140)], sheet, 170, followed)
    == Piece { observed: [diagonal(130, 140)], inferred: [], predicted: [] }
}
