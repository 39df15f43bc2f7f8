import ./drawings { corners_from, crown_y, face_x, left_edge }
import ./layout
import ./lining { Span }
import ./pages
import ./samples { north_tunnel }

fn frames(scale: layout.Scale) -> List<Text> {
  tunnel = north_tunnel()
  sheets = layout.sheets(Span { from: 103_000, to: 160_000 }, scale, tunnel.section)
  sheets.map(sheet => draw(sheet, tunnel, "").xml())
}

test "only rock beyond the face is tinted and called predicted" {
  expect frames(100).map(frame => frame.contains(">FACE<")) == [false, true, false]
  expect frames(100).map(frame => frame.contains(">PREDICTED<")) == [false, true, true]
  expect not frames(100)[0].contains(symbols.undug_tint)
  expect pages.marks(frames(100)[1]).any(mark => {
    mark.text("fill") == symbols.undug_tint
      and mark.text("d").ends_with("Z")
      and mark.lines() == [corners_from(face_x)]
  })
}

test "the ruler numbers round chainages within what's drawn" {
  expect [100, 105, 106, 125].map(meters => frames(100)[0].contains(">{meters}<"))
    == [false, true, false, true]
  expect [110, 115, 150].map(meters => frames(200)[0].contains(">{meters}<")) == [true, false, true]
}

test "a narrow strip names only its sides" {
  expect frames(200)[0].contains(">LEFT WALL<")
  expect frames(500)[0].contains(">LEFT<") and not frames(500)[0].contains("WALL")
}

// At 1:100 the springlines are 30 mm from the strip's top and bottom edges.
test "each side's name is beside that side, with the left wall on top" {
  (name, y) = each(
    ("LEFT WALL", 63.0),
    ("LEFT ARCH", 117.27),
    ("CROWN", crown_y),
    ("RIGHT ARCH", 195.81),
    ("RIGHT WALL", 250.08),
  )
  expect pages.marks(frames(100)[0]).any(mark => mark.words == name and mark.spot().y == y)
}

test "the ruler across the strip numbers every meter, from foot to foot" {
  beside = pages.marks(frames(100)[1]).filter(mark => mark.spot().x < left_edge)
  expect beside.filter_map(mark => mark.words.to_int()) == List.filled_by(21, at => at - 10)
}
