// A prediction never looks like an observation. labels.tests checks that labels leave it a gap.
import random
import vectors { vec2 }
import server/scenarios
import ./drawings {
  bottom_edge, corners_from, crown_y, drawings, face_x, left_edge, right_edge, top_edge, wall_y,
  x_at, y_at,
}
import ./main { with_tool }
import ./pages { marks, trace_lines }
import ./readings { Reading }
import ./runs { expect_listing, saved_sheets, wide_tunnel }
import ./samples { as_fault, fracture, meeting_right_wall, random_readings }
import ./symbols { undug_tint }

// ---- Dashes and tint are beyond the face, and only there ----

test "traces are dashed beyond the face, and only there" {
  face = each(100_000, 125_000, 137_500, 175_000)
  for at, drawing in drawings(random_readings(:planes, each(0..10), face), face) {
    divide = x_at(face, sheet: at)
    for line in trace_lines(drawing) {
      expect line.spots.all(
        spot => left_edge <= spot.x <= right_edge and top_edge <= spot.y <= bottom_edge
      )
      expect line.spots.all(spot => if line.is_dashed {
        spot.x >= divide
      } else {
        spot.x <= divide
      })
    }
  }
}

test "a prediction is thinner than an observation, the key shows both, and nothing else is dashed" {
  page = marks(drawings([fracture(137_000, 0, 135.0, 90.0)])[1])
  [dashed, solid] = page.filter(mark => mark.fracture is not none) else panic("there are two lines")
  expect solid.dash_pattern().is_empty() and dashed.is_dashed()
  expect 0.2 <= dashed.number("stroke-width") <= 0.7 * solid.number("stroke-width")
  expect page.count(mark => not mark.dash_pattern().is_empty()) == 2

  for (trace, words) in [(solid, "rock that has been dug"), (dashed, "rock not yet dug")] {
    row = page.first_where(mark => mark.words.ends_with(words)) else panic("the key has this row")
    sample = page.first_where(mark => {
      mark.lines() is [[start, _]]
        and start.x > pages.legend_left
        and start.y.is_near(row.number("y"), 2.0)
    }) else panic("the row has a line")

    expect trace.text("fill") == "none"
    for style in ["stroke", "stroke-width", "stroke-dasharray"] {
      expect sample.text(style) == trace.text(style)
    }
  }
}

test "all the undug rock and no other is tinted, under the traces so that it can't hide one" {
  face = each(100_000, 125_000, 137_500, 175_000)
  for at, drawing in drawings(random_readings(:planes, 0, face), face) {
    page = marks(drawing)
    left = max(x_at(face, sheet: at), left_edge)
    tint = page.find_where(mark => mark.text("fill") == undug_tint and mark.region() == :strip)
    headings = page.filter(mark => mark.words == "PREDICTED")
    if left >= right_edge {
      expect tint is none and headings.is_empty()
      continue
    }

    ground = tint else panic("the undug rock has a ground")
    expect page[ground].lines()[0] == corners_from(left)
      and page[..ground].all(mark => mark.fracture is none)
    expect headings is [heading] and heading.spot().x > left
  }
}

// ---- Gaps stay open ----

// Takes whether there's ink at each tenth of a millimeter along a line. Its dashes and gaps have to
// be from 1 to 3 mm long.
fn expect_dashes(is_inked: [Bool]) {
  runs = is_inked.chunks_by(inked => inked).map(run => run.size)
  expect runs.size >= 5 and runs[1..runs.size - 1].all(tenths => 10 <= tenths <= 30)
}

// Looks down the right wall at 143 m, a tenth of a millimeter at a time, for dashes and gaps.
fn expect_dashes_on_wall(readings: [Reading]) {
  x = x_at(143_000)
  near = marks(drawings(readings)[1]).filter(mark => mark.distance_to(vec2(x, wall_y)) < 1.0)
  is_inked = List.filled_by(150, step => {
    pages.stroke_at(near, vec2(x, wall_y - 10.0 + F64(step) / 10.0)) is some(ink)
      and ink != undug_tint
  })

  expect_dashes(is_inked)
}

test "two predictions that run together don't fill each other's gaps" {
  expect_dashes_on_wall([135.0, 139.0].map(direction => meeting_right_wall(143_000, direction)))
}

test "any bundle of predictions looks dashed, whatever their families" {
  var rng = random.new(each(0..5))
  expect_dashes_on_wall(List.filled_by(each(2, 3, 8), _ => {
    meeting_right_wall(143_000 + rng.between(-10, 10), F64(rng.between(110, 145)))
  }))
}

test "a bundle of predicted faults looks dashed" {
  var rng = random.new(each(0..5))
  expect_dashes_on_wall(List.filled_by(each(1, 2, 8), _ => {
    as_fault(meeting_right_wall(143_000 + rng.between(-10, 10), F64(rng.between(110, 145))))
  }))
}

// The fault runs along the crown, and dies out this many tenths of a millimeter beyond the face.
test "a fault's prediction shows a gap between two dashes, however short it is" {
  tenths = each(6, 15, 28, 35, 42, 46, 48, 60)
  fault = Reading { ..fracture(139_000, 0, 90.0, 90.0), persistence: :disc(2000 + 20 * tenths) }
  page = marks(drawings([as_fault(fault)])[1])
  is_inked = List.filled_by(tenths, step => {
    pages.stroke_at(page, vec2(face_x + 0.05 + F64(step) / 10.0, crown_y + 0.5)) == "#555555"
  })

  expect is_inked.chunks_by(inked => inked).map(run => run[0]) is [true, false, true, ..]
}

// ---- Predictions that overlap the face ----

// Returns a fracture that crosses the face at a slant, which is often so slight that its prediction
// runs along the face's line.
fn grazing_face(edit rng: random.Rng) -> Reading {
  tilt = rng.float() * [0.3, 2.0, 40.0][rng.below(3)]
  Reading {
    ..fracture(140_000, rng.between(-3000, 9000), 0.0, 90.0 - tilt),
    persistence: if rng.chance(0.3) { :disc(rng.between(200, 1500)) } else { :endless },
    is_fault: rng.chance(0.6),
  }
}

test "only a prediction's dashes may cover anything on dug rock" {
  var rng = random.new(each(0..20))
  behind = fracture(140_000 - rng.below(70), 0, 0.0, 90.0)
  readings =
    List.filled_by(each(1, 4), _ => grazing_face(edit rng)) + [behind].first_items(rng.below(2))
  page = marks(drawings(readings)[1]).filter(mark => {
    mark.lines().any(line => line.any(spot => spot.x.is_near(face_x, 1.0)))
  })

  dug = page.filter(mark => not mark.is_dashed() and mark.text("stroke") != undug_tint)
  for _ in 0..60 {
    beside = y_at(readings[rng.below(readings.size)].offset)
    spot = vec2(face_x - 0.01 - 0.8 * rng.float(), beside + 12.0 * rng.float())
    expect page.last_where(mark => mark.strokes(spot))?.is_dashed() == true
      or pages.stroke_at(page, spot) == pages.stroke_at(dug, spot)
  }
}

// They run down the right wall, less than 0.1 mm beyond the face, with their dashes out of step.
test "predictions that run together along the face look dashed on both sides of it" {
  var rng = random.new(each(0..4))
  is_fault = each(false, true)
  readings = List.filled_by(each(1, 2, 5), _ => {
    Reading { ..fracture(140_000, rng.between(3000, 6000), 0.0, 89.94), is_fault }
  })

  near = marks(drawings(readings)[1]).filter(mark => mark.distance_to(vec2(face_x, wall_y)) < 1.0)
  dug_x = face_x - if is_fault { 0.4 } else { 0.03 }
  for (x, between) in [(dug_x, svg.ink), (face_x + 0.1, undug_tint)] {
    inks =
      List.filled_by(150, step => pages.stroke_at(near, vec2(x, wall_y - 10.0 + F64(step) / 10.0)))
    expect inks.all(ink => ink == between or ink == near[near.size - 1].text("stroke"))
    expect_dashes(inks.map(ink => ink != between))
  }
}

test "an observed joint shows between a fault's dashes" with scenarios {
  contents = """
    id,chainage,place,dip,dip_direction,fault
    K1,109.95,L1,90,0,no
    F1,110,L4,89,0,yes
    """
  listing = """
    Ungrouped: 2 fractures
      id  chainage  dir/dip  fault  predicted
      K1  109.95    000/90   -      -
      F1  110       000/89   yes    to 110.1

    """
  with_tool(() => {
    expect_listing(contents, "{wide_tunnel} --face 110", listing)
    page = saved_sheets()[0]

    // K1 is a quarter of a millimeter behind the face. F1's dashes repeat every 4.2 mm.
    (face, first_gap) = (left_edge + 50.0, top_edge + 3.5)
    for gap in 0..4 {
      y = first_gap + 4.2 * F64(gap)
      expect pages.stroke_at(page, vec2(face - 0.25, y)) == "#555555"
      expect pages.stroke_at(page, vec2(face - 0.55, y)) is none
      expect pages.stroke_at(page, vec2(face + 0.2, y)) == undug_tint
    }
  })
}
