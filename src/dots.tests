// How inferred traces look. That labels keep off their ends is tested in labels.tests.
import random
import vectors { vec2 }
import server/scenarios
import ./atlas { Atlas }
import ./drawings { crown_y, drawings, face_x, ink_on_wall, right_edge, top_edge, x_at }
import ./main { with_tool }
import ./pages { marks }
import ./readings { Reading }
import ./runs { expect_listing, saved_sheets, wide_tunnel }
import ./samples {
  as_fault, fracture, meeting_right_wall, north_tunnel, random_readings, seen_only_where_measured,
}
import ./survey { Survey }

// ---- Dots look like dots, and break no solid line ----

// How wide a dot is, and how far it has to be from the next, in twentieths of a millimeter. `runs`
// is the fewest dots and gaps that 15 mm may have between them.
table DotSize | narrowest: Int | widest: Int | gap: Int | runs: Int {
  joint       | 6              | 11          | 12       | 20
  fault       | 22             | 25          | 25       | 11
}

fn expect_dots(inks: [Text], size: DotSize) {
  runs = inks.map(ink => ink != "white").chunks_by(is_inked => is_inked)
  expect runs.size >= size.runs
  for run in runs[1..runs.size - 1] {
    expect if run[0] { size.narrowest <= run.size <= size.widest } else { run.size >= size.gap }
  }
}

// Returns dotted traces that run together down the right wall, at about 133 m.
fn dotted_bundle(seed: Int, count: Size) -> List<Reading> {
  var rng = random.new(seed)
  List.filled_by(count, _ => {
    chainage = 133_000 + rng.between(-10, 10)
    seen_only_where_measured(meeting_right_wall(chainage, F64(rng.between(125, 160))))
  })
}

test "any bundle of inferred traces looks dotted" {
  expect_dots(ink_on_wall(dotted_bundle(each(0..5), each(1, 2, 8)), 133_000), :joint)
}

test "a bundle of inferred faults looks dotted" {
  expect_dots(ink_on_wall(dotted_bundle(each(0..5), each(1, 2, 8)).map(as_fault), 133_000), :fault)
}

test "dots never hide or break a solid line, whichever row comes first" {
  var readings = dotted_bundle(each(0..3), 8)
  readings.insert(each(0, 8), fracture(133_000, 0, 0.0, 90.0))
  expect ink_on_wall(readings, 133_000).all(ink => ink != "white")
}

test "a fault's dots never hide or break a solid line, even where they're over the frame" {
  chainage = each(133_000, 140_000)
  fault = as_fault(seen_only_where_measured(meeting_right_wall(chainage, 135.0)))
  var readings: List<Reading> = [fault]
  readings.insert(each(0, 1), fracture(chainage, 0, 0.0, 90.0))
  expect ink_on_wall(readings, chainage).all(ink => ink != "white")
}

// ---- Dots and the frame ----

test "dots that reach the face or the strip's edge don't break its line" {
  (at, x) = each((0, right_edge - 0.1), (1, face_x - 0.3))
  page = marks(drawings([seen_only_where_measured(fracture(130_000, 0, 90.0, 90.0))])[at])
  expect pages.stroke_at(page, vec2(x, crown_y + 0.36)) == svg.ink
}

test "the face's line doesn't hide a dotted trace that lies in the face" {
  in_face = seen_only_where_measured(meeting_right_wall(140_000, 135.0))
  expect_dots(ink_on_wall([in_face], 140_000), :joint)
}

test "the strip's outline doesn't hide a dotted trace that runs along it" {
  in_edge = seen_only_where_measured(meeting_right_wall(125_000, 135.0))
  expect_dots(ink_on_wall([in_edge], 125_000), :joint)

  page = marks(drawings([seen_only_where_measured(fracture(110_000, 10_854, 0.0, 0.0))])[1])
  inks = List.filled_by(300, step => {
    pages.stroke_at(page, vec2(x_at(126_200) + F64(step) / 20.0, top_edge)) else "white"
  })

  expect_dots(inks, :joint)
}

test "a fault's dots don't break the face's line, and aren't hidden by it or the outline" {
  ending = as_fault(seen_only_where_measured(fracture(130_000, 0, 90.0, 90.0)))
  expect pages.stroke_at(marks(drawings([ending])[1]), vec2(face_x - 0.3, crown_y + 0.66))
    == svg.ink

  for chainage in [140_000, 125_000] {
    along = as_fault(seen_only_where_measured(meeting_right_wall(chainage, 135.0)))
    expect_dots(ink_on_wall([along], chainage), :fault)
  }
}

// ---- A fault's short inferred stretches ----

fn expect_clear_dots(drawing: Str) {
  page = marks(drawing)
  for trace in page.filter(mark => mark.fracture is not none and mark.is_dotted()) {
    for line in trace.lines() {
      is_long_enough = pages.dots_along(line, 2.49).size > 1
      if trace.number("stroke-width") == 1.2 and is_long_enough {
        expect pages.shows_clear_dot(page, trace, line)
      }
    }
  }
}

// The stretches run from the solid part to the disc's rim, to the face or to the sheet's edge.
test "each inferred stretch of a fault that's 2.5 mm or longer has a clear dot" {
  (direction, length) =
    (each(90.0, 60.0, 120.0, 25.0, 155.0), each(250, 260, 300, 370, 500, 760, 1100, 1300))
  (chainage, is_endless) = each((132_000, false), (132_000, true), (139_000, true), (126_000, true))
  forward = direction.to_radians().sin()
  (run, reach) = (lengths.nearest(F64(length) * forward), lengths.nearest(1500.0 * forward))
  whole = if is_endless {
    Span { from: 125_000, to: 140_000 }
  } else {
    Span { from: chainage - reach, to: chainage + reach }
  }

  fault = Reading {
    ..as_fault(fracture(chainage, 0, direction, 90.0)),
    id: "F",
    persistence: if is_endless { :endless } else { :disc(3000) },
    seen: Span { from: min(whole.from + run, chainage), to: max(whole.to - run, chainage) },
  }

  expect_clear_dots(drawings([fault])[1])
}

test "an inferred stretch of a fault that bends has a clear dot, at any scale" {
  reading = as_fault(random_readings(:discs, each(0..4))[each(0..30)])
  survey = Survey(north_tunnel(), [reading], 20.0, none)
  atlas = Atlas(survey, Span { from: 100_000, to: 160_000 }, each(200, 500, 1000, 2000))
  for sheet in atlas.sheets { expect_clear_dots(atlas.draw(sheet, "")) }
}

test "half a meter of inferred fault has a dot, at either end and before the face" with scenarios {
  contents = """
    id,chainage,place,dip,dip_direction,persistence,seen_from,seen_to,fault
    F1,104,R2,0,0,5,102,106,yes
    F2,105,crown,90,90,,102,109.5,yes
    """
  listing = """
    Ungrouped: 2 fractures
      id  chainage  dir/dip  fault  seen  inferred  predicted
      F1  104       000/00   yes    4     1         -
      F2  105       090/90   yes    7.5   2.5       to 130 or further

    """
  with_tool(() => {
    expect_listing(contents, "{wide_tunnel} --face 110", listing)
    page = saved_sheets()[0]
    dotted = page.filter(mark => mark.fracture is not none and mark.is_dotted())
    expect dotted.flat_map(
      trace => trace.lines().map(line => pages.shows_clear_dot(page, trace, line))
    ) == [true, true, true, true]
  })
}

// The level fault is inferred from 132.75 to 133 m on the right wall, and the other runs down it.
test "another fault's dots don't rub out a short stretch's only dot" {
  level = Reading {
    ..fracture(131_000, 9000, 0.0, 0.0),
    persistence: :disc(4000),
    seen: Span { from: 129_000, to: 132_750 },
  }

  var readings: List<Reading> = [
    seen_only_where_measured(meeting_right_wall(each(132_880, 132_950, 133_000), 135.0)),
  ]
  readings.insert(each(0, 1), level)
  expect_clear_dots(drawings(readings.map(as_fault))[1])
}

test "the face's line doesn't hide the dot of a short stretch that lies in it" {
  reading = Reading { ..fracture(139_990, 9000, each(0.0, 180.0), 88.0), persistence: :disc(1000) }
  fault = Reading { ..as_fault(reading), seen: Span { from: 139_000, to: 139_990 } }
  expect_clear_dots(drawings([fault])[1])
}

test "a fault's stretch under 2.5 mm has a dot, as far from the solid part as it can be" {
  length = each(5, 40, 90, 130)
  fault = Reading {
    ..as_fault(fracture(132_000, 0, 90.0, 90.0)),
    persistence: :disc(3000),
    seen: Span { from: 130_500 + length, to: 133_500 - length },
  }

  dotted =
    marks(drawings([fault])[1]).filter(mark => mark.fracture is not none and mark.is_dotted())
  expect dotted.flat_map(mark => mark.dots_on(mark.lines()[0])).map(dot => dot.x).sorted()
      is [left, right]
    and left.is_near(x_at(130_500), 0.11)
    and right.is_near(x_at(133_500), 0.11)
}
