// A plain model of a tunnel and its fractures, written from README.md in meters and degrees. It
// imports none of the program, so that one slip can't change both.
import random
import vectors { Vec2, Vec3, vec2, vec3 }

pub data Site {
  heading: F64 = 0.0,
  gradient: F64 = 0.0,
  width: F64 = 10.0,
  height: F64 = 8.0,
  wall: F64 = 3.0,
  face: F64 = 140.0,
  ahead: F64 = 20.0,
}

pub data Row {
  id: Text,
  chainage: F64,
  place: Text,
  dip: F64,
  direction: F64,
  persistence: F64? = none,
  seen_from: F64? = none,
  seen_to: F64? = none,
  is_fault: Bool = false,
}

pub fn Site.options(self) -> Text {
  "--heading {@heading} --gradient {@gradient} --width {@width} --height {@height} --wall {@wall}"
    + " --face {@face} --ahead {@ahead}"
}

// The table has the optional columns only if some row needs one.
pub fn table_of(rows: [Row]) -> Text {
  is_wide = rows.any(row => row.optional_cells().any(cell => cell != ""))
  has_faults = rows.any(row => row.is_fault)
  var text = "id,chainage,place,dip,dip_direction"
  if is_wide { text.add(",persistence,seen_from,seen_to") }
  if has_faults { text.add(",fault") }
  for row in rows {
    text.add("\n{row.id},{row.chainage},{row.place},{row.dip},{row.direction}")
    if is_wide { text.add(",{row.optional_cells().join(",")}") }
    if has_faults {
      text.add(if row.is_fault { ",yes" } else { ",no" })
    }
  }

  text + "\n"
}

fn Row.optional_cells(self) -> List<Text> {
  [@persistence, @seen_from, @seen_to].map(cell => cell.map(meters => "{meters}") else "")
}

// Returns the height of the arch's center, which is as far from the crown as from a wall's top.
fn Site.center(self) -> F64 {
  (@height.powi(2) - @wall.powi(2) - (@width / 2.0).powi(2)) / (2.0 * (@height - @wall))
}

fn Site.radius(self) -> F64 { @height - @center() }
pub fn Site.springline(self) -> F64 { @radius() * (@width / 2.0).atan2(@wall - @center()) }
pub fn Site.foot(self) -> F64 { @springline() + @wall }

// Returns the distance along the lining from the crown to where a row was measured.
pub fn Site.offset(self, row: Row) -> F64 {
  if row.place == "crown" { return 0.0 }
  if row.place.to_float() is some(offset) { return offset }
  above_floor = row.place[1..].to_float() else panic("a side has a height")
  from_crown = if above_floor <= @wall {
    @foot() - above_floor
  } else {
    @radius() * ((above_floor - @center()) / @radius()).acos()
  }

  if row.place.starts_with("L") { -from_crown } else { from_crown }
}

// Returns the east, north and up of a point on the lining, from the floor's middle at chainage 0.
fn Site.in_mountain(self, chainage: F64, offset: F64) -> Vec3<F64> {
  turn = offset.clamp(-@springline(), @springline()) / @radius()
  right = @radius() * turn.sin()
  above = @center() + @radius() * turn.cos() - max(offset.abs() - @springline(), 0.0)
  slope = vec2(100.0, @gradient) / vec2(100.0, @gradient).length()
  (level, up) = (chainage * slope.x - above * slope.y, chainage * slope.y + above * slope.x)
  (sine, cosine) = (@heading.to_radians().sin(), @heading.to_radians().cos())
  vec3(level * sine + right * cosine, level * cosine - right * sine, up)
}

// Returns the signed distance from a row's plane to a point on the lining.
pub fn Site.distance(self, row: Row, chainage: F64, offset: F64) -> F64 {
  (dip, direction) = (row.dip.to_radians(), row.direction.to_radians())
  strike = vec3(direction.cos(), -direction.sin(), 0.0)
  downhill = vec3(direction.sin() * dip.cos(), direction.cos() * dip.cos(), -dip.sin())
  step = @in_mountain(chainage, offset) - @in_mountain(row.chainage, @offset(row))
  step.dot(strike.cross(downhill))
}

// Returns how far a point of a row's plane is outside its disc. That's negative for one inside.
pub fn Site.past_rim(self, row: Row, chainage: F64, offset: F64) -> F64 {
  step = @in_mountain(chainage, offset) - @in_mountain(row.chainage, @offset(row))
  step.length() - (row.persistence else F64.infinity()) / 2.0
}

// Returns how far a chainage is outside the stretch that was seen. That's negative for one inside.
pub fn Row.past_seen(self, chainage: F64) -> F64 {
  max((@seen_from else -F64.infinity()) - chainage, chainage - (@seen_to else F64.infinity()))
}

// Returns (chainage, offset) at even steps around a trace. Its plane mustn't run along the tunnel.
pub fn Site.trace(self, row: Row, steps: Size) -> List<Vec2<F64>> {
  List.filled_by(steps + 1, step => {
    offset = @foot() * (2.0 * F64(step) / F64(steps) - 1.0)
    (near, far) = (@distance(row, 0.0, offset), @distance(row, 1.0, offset))
    vec2(near / (near - far), offset)
  })
}

// Returns where a pole is on an equal-area net of radius 1, on paper whose y grows southward.
pub fn Row.pole_on_net(self) -> Vec2<F64> {
  trend = (@direction + 180.0).to_radians()
  vec2(trend.sin(), -trend.cos()) * (2.0.sqrt() * (@dip / 2.0).to_radians().sin())
}

// Returns readings from the last 40 m before the face: three families of different sizes, the first
// of them steep and recorded from both sides, and some strays.
pub fn random_rows(seed: Int, site: Site, count: Size) -> List<Row> {
  var rng = random.new(seed)
  List.filled_by(count, at => {
    (direction, dip) = match at % 7 {
      0 | 2 | 4 => (40 + 180 * rng.below(2), 82)
      1 | 5 => (170, 50)
      3 => (320, 25)
      else => (rng.below(350), rng.below(82))
    }

    above_floor = F64(rng.below(60)) / 10.0
    places: List<Text> = ["crown", "L{above_floor}", "R{above_floor}", "{rng.between(-5, 5)}"]
    Row {
      id: "K{at}",
      chainage: site.face - F64(rng.below(160)) / 4.0,
      place: places[rng.below(4)],
      dip: F64(dip + rng.below(9)),
      direction: F64(direction + rng.below(9)),
    }
  })
}

// Returns 30 readings from 90 m to the face, every other one in round numbers. So traces often
// begin, turn or lie just on a sheet's edge or the face.
pub fn round_rows(seed: Int, site: Site) -> List<Row> {
  var rng = random.new(seed)
  face = (site.face * 1000.0).round().to_int() else panic("a face is finite")
  List.filled_by(30, at => {
    (millimeters, degrees) = if at % 2 == 0 { (5000, 45) } else { (1, 1) }
    chainage = rng.between(90_000, face) / millimeters * millimeters
    (direction, dip) = (rng.below(360) / degrees * degrees, rng.below(90 / degrees + 1) * degrees)
    offset = rng.between(-10_000, 10_000) / millimeters * millimeters
    Row {
      id: "K{at}",
      chainage: F64(chainage) / 1000.0,
      place: "{F64(offset) / 1000.0}",
      dip: F64(dip),
      direction: F64(direction),
    }
  })
}

// A persistence, and how far a trace was followed before and after its reading.
pub data Limits { size: F64?, before: F64?, after: F64? }

// Draws limits of any size, and leaves some of them blank.
pub fn mixed_limits(edit rng: random.Rng) -> Limits {
  size = F64(rng.between(1, [20, 250, 600][rng.below(3)])) / 10.0
  (before, after) = (F64(rng.below(8)) / 2.0, F64(rng.below(8)) / 2.0)
  Limits {
    size: if rng.chance(0.8) { size } else { none },
    before: if rng.chance(0.7) { before } else { none },
    after: if rng.chance(0.7) { after } else { none },
  }
}

// Draws limits in round numbers, to go with `round_rows`.
pub fn round_limits(edit rng: random.Rng) -> Limits {
  step = [0.1, 1.0, 5.0][rng.below(3)]
  (before, after) = (step * F64(rng.below(4)), step * F64(rng.below(4)))
  Limits { size: step * F64(rng.between(1, 20)), before, after }
}

// Gives each row the persistence and the seen stretch that `draw` picks for it.
pub fn with_limits(
  rows: [Row],
  site: Site,
  seed: Int,
  draw: fn(edit random.Rng) -> Limits = mixed_limits,
) -> List<Row> {
  var rng = random.new(seed)
  rows.map(row => {
    limits = draw(edit rng)
    Row {
      ..row,
      persistence: limits.size,
      seen_from: limits.before.map(meters => row.chainage - meters),
      seen_to: limits.after.map(meters => min(row.chainage + meters, site.face)),
    }
  })
}

// Marks every third row as a fault, starting with the row at `first`, which is 0, 1 or 2.
pub fn with_faults(rows: [Row], first: Size = 0) -> List<Row> {
  List.filled_by(rows.size, at => Row { ..rows[at], is_fault: at % 3 == first })
}
