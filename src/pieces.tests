const sheet = Span { from: 100, to: 200 }

fn diagonal(from: Millimeters, to: Millimeters) -> Segment {
  Segment { start: Point { chainage: from, offset: from }, end: Point { chainage: to, offset: to } }
}

test "a trace becomes a prediction at the face" {
  expect Piece.cut([diagonal(0, 300)], sheet, 130)
    == Piece { observed: [diagonal(100, 130)], predicted: [diagonal(130, 200)] }
}

test "a sheet may be all dug, or all ahead" {
  trace = [diagonal(0, 300)]
  expect Piece.cut(trace, sheet, 200) == Piece { observed: [diagonal(100, 200)], predicted: [] }
  expect Piece.cut(trace, sheet, 99) == Piece { observed: [], predicted: [diagonal(100, 200)] }
}

test "a fracture that lies in the face is observed" {
  across = Segment {
    start: Point { chainage: 130, offset: -9 },
    end: Point { chainage: 130, offset: 9 },
  }

  expect Piece.cut([across], sheet, 130) == Piece { observed: [across], predicted: [] }
}

expect Piece.cut([diagonal(0, 99), diagonal(201, 300)], sheet, 130).is_empty()
