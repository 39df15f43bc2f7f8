// Measures which fracture a label is nearest to, since that's the one that it seems to name.
part of labels

// A label has to be this much nearer to its own fracture than to any other, and is kept this much
// nearer if it can be, since its text doesn't quite fill its box.
const least_lead = 0.1
const clear_lead = 1.0

// A straight piece of a trace or of a symbol's outline. A round symbol is one of no length.
data Stroke { owner: Size, start: Spot, end: Spot, radius: F64, is_symbol: Bool }

fn strokes_of(sheet: Sheet, crossing: Crossing, owner: Size) -> List<Stroke> {
  piece = crossing.piece
  var strokes = (piece.observed + piece.inferred + piece.predicted).map(segment => {
    (start, end) = (sheet.place(segment.start), sheet.place(segment.end))
    Stroke { owner, start, end, radius: crossing.weight().width / 2.0, is_symbol: false }
  })

  spot = crossing.measured_spot(sheet) else return strokes
  match symbols.shape(crossing.group, spot, strip.symbol_radius) {
    :circle(radius) =>
      strokes.push(Stroke { owner, start: spot, end: spot, radius, is_symbol: true })
    :polygon(corners) => for at, start in corners {
      end = corners[(at + 1) % corners.size]
      strokes.push(Stroke { owner, start, end, radius: 0.0, is_symbol: true })
    }
  }

  strokes
}

// This is only right for an area that the stroke doesn't cross.
fn Stroke.distance_to(self, area: Area) -> F64 {
  (near, far) = (area.corner, area.opposite)
  var distance = min(area.distance_to(@start), area.distance_to(@end))
  for corner in [near, vec2(far.x, near.y), far, vec2(near.x, far.y)] {
    distance = min(distance, geometry.distance_to(corner, @start, @end))
  }

  distance - @radius
}

// A quick test, which goes by the box around the stroke.
fn Stroke.may_be_within(self, distance: F64, area: Area) -> Bool {
  apart = (@start.min(@end) - area.opposite).max(area.corner - @start.max(@end)).max(vec2(0.0, 0.0))
  apart.length_squared() <= (distance + @radius).powi(2)
}

// The strokes that can matter to a label beside one trace.
type Nearby { own: List<Stroke>, others: List<Stroke> }

fn Nearby.of(side: Side, size: Spot, strokes: [Stroke]) -> Nearby {
  trace = Area.holding(side.spots)
  area = Area { corner: trace.corner - size, opposite: trace.opposite + size }
  near = strokes.filter(stroke => stroke.may_be_within(2.0 * max_distance + clear_lead, area))
  Nearby {
    own: near.filter(stroke => stroke.owner == side.owner),
    others: near.filter(stroke => stroke.owner != side.owner),
  }
}

// Returns how much nearer an empty area is to its own fracture than to any other, up to a clear
// lead. Its own trace is measured to the middle, so that a fault gains nothing by its width.
fn Nearby.lead(self, area: Area) -> F64? {
  var to_trace = F64.infinity(), to_either = F64.infinity()
  for stroke in @own {
    if not stroke.may_be_within(min(to_trace, max_distance), area) { continue }
    distance = stroke.distance_to(area) + if stroke.is_symbol { 0.0 } else { stroke.radius }
    if not stroke.is_symbol { to_trace = min(to_trace, distance) }
    to_either = min(to_either, distance)
  }

  if to_trace > max_distance { return none }

  var lead = clear_lead
  for stroke in @others {
    to_own = if stroke.is_symbol { to_either } else { to_trace }
    if not stroke.may_be_within(to_own + lead, area) { continue }
    lead = min(lead, stroke.distance_to(area) - to_own)
    if lead < least_lead { return none }
  }

  lead
}
