// A plain model of a tunnel and its fractures, written from README.md in meters and degrees. It
// imports none of the program, so that one slip can't change both.
import random
import vectors { Vec2, vec2 }

pub data Site {
  heading: F64 = 0.0,
  gradient: F64 = 0.0,
  width: F64 = 10.0,
  height: F64 = 8.0,
  wall: F64 = 3.0,
  face: F64 = 140.0,
  ahead: F64 = 20.0,
}

pub data Row { id: Text, chainage: F64, place: Text, dip: F64, direction: F64 }

pub fn Site.options(self) -> Text {
  "--heading {@heading} --gradient {@gradient} --width {@width} --height {@height} --wall {@wall}"
    + " --face {@face} --ahead {@ahead}"
}

pub fn table_of(rows: [Row]) -> Text {
  lines = rows.map(row => "{row.id},{row.chainage},{row.place},{row.dip},{row.direction}\n")
  "id,chainage,place,dip,dip_direction\n" + lines.join("")
}

// Returns the height of the arch's center, which is as far from the crown as from a wall's top.
fn Site.center(self) -> F64 {
  (@height.powi(2) - @wall.powi(2) - (@width / 2.0).powi(2)) / (2.0 * (@height - @wall))
}

fn Site.radius(self) -> F64 { @height - @center() }
pub fn Site.springline(self) -> F64 { @radius() * (@width / 2.0).atan2(@wall - @center()) }
pub fn Site.foot(self) -> F64 { @springline() + @wall }

// Returns the distance along the lining from the crown to where a row was measured.
pub fn Site.offset(self, row: Row) -> F64 {
  if row.place == "crown" { return 0.0 }
  if row.place.to_float() is some(offset) { return offset }
  above_floor = row.place[1..].to_float() else panic("a side has a height")
  from_crown = if above_floor <= @wall {
    @foot() - above_floor
  } else {
    @radius() * ((above_floor - @center()) / @radius()).acos()
  }

  if row.place.starts_with("L") { -from_crown } else { from_crown }
}

// Returns where a pole is on an equal-area net of radius 1, on paper whose y grows southward.
pub fn Row.pole_on_net(self) -> Vec2<F64> {
  trend = (@direction + 180.0).to_radians()
  vec2(trend.sin(), -trend.cos()) * (2.0.sqrt() * (@dip / 2.0).to_radians().sin())
}

// Returns readings from the last 40 m before the face: three families of different sizes, the first
// of them steep and recorded from both sides, and some strays.
pub fn random_rows(seed: Int, site: Site, count: Size) -> List<Row> {
  var rng = random.new(seed)
  List.filled_by(count, at => {
    (direction, dip) = match at % 7 {
      0 | 2 | 4 => (40 + 180 * rng.below(2), 82)
      1 | 5 => (170, 50)
      3 => (320, 25)
      else => (rng.below(350), rng.below(82))
    }

    above_floor = F64(rng.below(60)) / 10.0
    places: List<Text> = ["crown", "L{above_floor}", "R{above_floor}", "{rng.between(-5, 5)}"]
    Row {
      id: "K{at}",
      chainage: site.face - F64(rng.below(160)) / 4.0,
      place: places[rng.below(4)],
      dip: F64(dip + rng.below(9)),
      direction: F64(direction + rng.below(9)),
    }
  })
}
