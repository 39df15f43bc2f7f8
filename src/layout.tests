import ./samples { north_tunnel }

fn edges(from: Millimeters, to: Millimeters) -> List<(Int, Int)> {
  sheet_spans(Span { from, to }, 100).map(span => (span.from / 1000, span.to / 1000))
}

test "sheets begin at round chainages, and there's none to spare" {
  expect edges(110_000, 150_001) == [(100, 125), (125, 150), (150, 175)]
  expect edges(100_000, 150_000) == [(100, 125), (125, 150)]
  expect edges(-1, 1) == [(-25, 0), (0, 25)]
  expect edges(0, 0) == [(0, 25)]
}

test "a larger tunnel gets a smaller scale" {
  (size, scale) = each((3000, 50), (8000, 100), (12_000, 200), (1_000_000, 20_000))
  expect Section.of(size, size, size / 2).map(fitting_scale) == scale
}

test "the scale changes where the strip and its footer would no longer fit on A3" {
  (wall, scale) = each((3246, 100), (3247, 200))
  expect Section.of(10_000, wall + 5000, wall).map(fitting_scale) == scale
}

// The longest lining that the options allow is nearly a whole circle.
expect Section.of(100, 1_000_000, 0).map(fitting_scale) == 20_000

test "at 1:200, a meter is 5 mm both ways" {
  sheet = sheets(Span { from: 110_000, to: 160_000 }, 200, north_tunnel().section)[1]
  expect sheet.drawn == Span { from: 150_000, to: 160_000 }
  expect sheet.place(Point { chainage: 150_000, offset: -10_854 }) == vec2(28.0, 48.0)
  expect sheet.place(Point { chainage: 151_000, offset: -9854 }) == vec2(33.0, 53.0)
}
