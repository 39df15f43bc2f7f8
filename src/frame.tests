import ./layout
import ./lining { Span }
import ./pages
import ./samples { north_tunnel }

fn frames(scale: layout.Scale) -> List<Text> {
  tunnel = north_tunnel()
  sheets = layout.sheets(Span { from: 103_000, to: 160_000 }, scale, tunnel.section)
  sheets.map(sheet => draw(sheet, tunnel, "").xml())
}

test "only rock beyond the face is tinted and called predicted" {
  expect frames(100).map(frame => frame.contains(">FACE<")) == [false, true, false]
  expect frames(100).map(frame => frame.contains(">PREDICTED<")) == [false, true, true]
  expect not frames(100)[0].contains(symbols.undug_tint)
  tinted = "M178.00,48.00 278.00,48.00 278.00,265.08 178.00,265.08Z' fill='{symbols.undug_tint}'"
  expect frames(100)[1].contains(tinted)
}

test "the ruler numbers round chainages within what's drawn" {
  expect [100, 105, 106, 125].map(meters => frames(100)[0].contains(">{meters}<"))
    == [false, true, false, true]
  expect [110, 115, 150].map(meters => frames(200)[0].contains(">{meters}<")) == [true, false, true]
}

test "a narrow strip names only its sides" {
  expect frames(200)[0].contains(">LEFT WALL<")
  expect frames(500)[0].contains(">LEFT<") and not frames(500)[0].contains("WALL")
}

// At 1:100 the strip runs from y = 48 to 265.08, with the springlines 30 from its edges.
test "each side's name is beside that side, with the left wall on top" {
  (name, y) = each(
    ("LEFT WALL", 63.0),
    ("LEFT ARCH", 117.27),
    ("CROWN", 156.54),
    ("RIGHT ARCH", 195.81),
    ("RIGHT WALL", 250.08),
  )
  expect pages.marks(frames(100)[0]).any(mark => mark.words == name and mark.spot().y == y)
}

test "the ruler across the strip numbers every meter, from foot to foot" {
  beside = pages.marks(frames(100)[1]).filter(mark => mark.spot().x < 28.0)
  expect beside.filter_map(mark => mark.words.to_int()) == List.filled_by(21, at => at - 10)
}
