// A *sign* is what tells a line from an observed one. That's a gap with some dash on both sides, or
// a fault's dot. A label on a line has to leave one of its signs in sight.
part of labels

// How much of the dash on each side belongs to the sign.
const flank = 0.6

// A sign takes up this much more paper on each side than its line does.
const sign_margin = 0.1

// A sign is covered by another trace that's this near, since the clearing under a trace is up to
// this much wider on each side.
const trace_margin = 0.2

// A symbol has a white rim, and its strokes are only its outline, so this has to reach well inside.
const symbol_margin = 0.7

// With the sign's own margin, this just clears the face's line, which is 0.9 wide.
const face_margin = 0.4

// It takes up the paper within `radius` of its spots. One that's at its line's end isn't whole.
data Sign { spots: List<Spot>, radius: F64, is_whole: Bool }

// Returns the signs of each line of a prediction.
fn gap_signs(sheet: Sheet, crossing: Crossing) -> List<List<Sign>> {
  weight = crossing.weight()
  sheet.lines(crossing.piece.predicted).map(line => {
    length = geometry.length(line)
    dashes.gaps(length, weight).filter(gap => gap.to < length).map(gap => Sign {
      spots: geometry.spots_between(line, max(gap.from - flank, 0.0), gap.to + flank, 8),
      radius: weight.dash_width / 2.0 + sign_margin,
      is_whole: gap.to + flank <= length,
    })
  })
}

// Returns the signs of each inferred line of a fault. A joint's dots are too close to need this.
fn dot_signs(sheet: Sheet, face: Millimeters, crossing: Crossing) -> List<List<Sign>> {
  if not crossing.reading.is_fault { return [] }
  dots.fault_lines(sheet, face, crossing.piece).map(line => {
    line.dot_distances().map(distance => Sign {
      spots: [geometry.spot_along(line.spots, distance)],
      radius: Weight.heavy.width / 2.0 + sign_margin,
      is_whole: dots.clearance <= distance <= line.length - dots.clearance,
    })
  })
}

fn Sign.is_under(self, area: Area) -> Bool { @spots.any(spot => area.distance_to(spot) < @radius) }

// Where no sign of a line is sure to be seen, the label has to keep off all of them.
fn Paper.leaves_signs(self, area: Area, side: Side) -> Bool {
  side.signs.all(line => {
    not line.any(sign => sign.is_under(area))
      or line.any(sign => not sign.is_under(area) and @is_exposed(sign, side))
  })
}

// Returns whether a sign is clear of the face, of symbols, of other traces, and of its own trace
// where that doubles back.
fn Paper.is_exposed(self, sign: Sign, side: Side) -> Bool {
  sign.is_whole and sign.spots.all(spot => {
    point = Area { corner: spot, opposite: spot }
    is_crossed = @strokes.any(stroke => {
      reach = sign.radius + if stroke.is_symbol { symbol_margin } else { trace_margin }
      (stroke.is_symbol or stroke.owner != side.owner)
        and stroke.may_be_within(reach, point)
        and stroke.distance_to(point) < reach
    })

    if is_crossed or (spot.x - @face_x).abs() < sign.radius + face_margin { return false }

    // Two signs overlap if they're within two radii. This one always counts itself.
    signs_here = side.signs.sum(line => line.count(other => {
      other.spots.any(its => (its - spot).length() < 2.0 * sign.radius)
    }))

    signs_here == 1
  })
}
