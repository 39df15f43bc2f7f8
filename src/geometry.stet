// Spots, lines and boxes on the paper, in millimeters from its top left corner. A line is the list
// of the spots that it passes through.
import vectors { Vec2 }

pub type Spot = Vec2<F64>

pub fn whole_part(length: F64) -> Int {
  length.floor().to_int() else panic("a spot is on the paper")
}

pub fn length(spots: [Spot]) -> F64 {
  var total = 0.0
  for at in 1..spots.size { total += (spots[at] - spots[at - 1]).length() }
  total
}

// Returns the spot that's `distance` along a line through these spots, or else the line's end.
pub fn spot_along(spots: [Spot], distance: F64) -> Spot {
  var rest = distance
  for at in 1..spots.size {
    step = (spots[at] - spots[at - 1]).length()
    if rest < step { return spots[at - 1].mix(spots[at], rest / step) }
    rest -= step
  }

  spots[spots.size - 1]
}

// Returns `count` spots at even steps from one distance along a line to another.
pub fn spots_between(line: [Spot], from: F64, to: F64, count: Size) -> List<Spot> {
  List.filled_by(count, at => spot_along(line, from + (to - from) * F64(at) / F64(count - 1)))
}

// Returns how near a straight line comes to a spot.
pub fn distance_to(spot: Spot, start: Spot, end: Spot) -> F64 {
  (along, away) = (end - start, spot - start)
  if start == end { return away.length() }
  (away - along * (away.dot(along) / along.length_squared()).clamp(0.0, 1.0)).length()
}

// A box whose sides are level and upright, by its top left and bottom right corners.
pub data Area { corner: Spot, opposite: Spot }

pub fn Area.around(middle: Spot, size: Spot) -> Area {
  Area { corner: middle - size / 2.0, opposite: middle + size / 2.0 }
}

pub fn Area.holding(spots: [Spot]) -> Area {
  var corner = spots[0], opposite = spots[0]
  for spot in spots { (corner, opposite) = (corner.min(spot), opposite.max(spot)) }
  Area { corner, opposite }
}

pub fn Area.nearest_to(self, spot: Spot) -> Spot { spot.max(@corner).min(@opposite) }

pub fn Area.distance_to(self, spot: Spot) -> F64 { (@nearest_to(spot) - spot).length() }
