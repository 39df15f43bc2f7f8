// How a plane lies in the rock, and how alike two planes are.
import vectors { Vec3, vec3 }

// Degrees below the horizontal.
pub type Dip = F64 where 0.0 <= it <= 90.0

// Degrees clockwise from north.
pub type Bearing = F64 where 0.0 <= it <= 360.0, "has to be from 0 to 360"

// A plane as a geologist records it: its steepness, and the direction in which it slopes down.
pub data Orientation { dip: Dip, direction: Bearing }

const pole_length = 1_000_000_000
type Component = Int where -pole_length <= it <= pole_length

// A line at right angles to a plane. It may point out of either side of the plane. Its components
// are whole numbers, so that likenesses are exact, and claims about them can be proved.
pub data Pole { east: Component, north: Component, up: Component }

// `vector` is (east, north, up), and can have any length but zero.
pub fn Pole.along(vector: Vec3<F64>) -> Pole {
  unit = vector.normalize() else panic("a pole needs a direction")
  Pole { east: component(unit.x), north: component(unit.y), up: component(unit.z) }
}

fn component(fraction: F64) -> Component {
  (fraction * F64(pole_length)).round().to_int(-pole_length, pole_length)
    else panic("a unit vector's components are between -1 and 1")
}

// Returns the unit vector (east, north, up).
pub fn Pole.vector(self) -> Vec3<F64> { vec3(F64(@east), F64(@north), F64(@up)) / F64(pole_length) }

// The same plane, seen from its other side.
pub fn Pole.opposite(self) -> Pole { Pole { east: -@east, north: -@north, up: -@up } }

pub fn Pole.dot(self, other: Pole) -> Int {
  @east * other.east + @north * other.north + @up * other.up
}

pub fn Orientation.pole(self) -> Pole {
  (dip, direction) = (@dip.to_radians(), @direction.to_radians())
  Pole.along(vec3(dip.sin() * direction.sin(), dip.sin() * direction.cos(), dip.cos()))
}

pub fn Pole.orientation(self) -> Orientation {
  upward = if @up < 0 { @opposite().vector() } else { @vector() }
  Orientation {
    dip: upward.xy().length().atan2(upward.z).to_degrees(),
    direction: upward.x.atan2(upward.y).to_degrees().floor_mod(360.0),
  }
}

// Writes the dip direction and then the dip, in whole degrees, as in 045/60.
pub fn Orientation.notation(self) -> Text {
  "{(whole_degrees(@direction) % 360).zero_pad(3)}/{whole_degrees(@dip).zero_pad(2)}"
}

fn whole_degrees(angle: F64) -> Int { angle.round().to_int() else panic("an angle is finite") }

// Measures how nearly parallel two planes are, as a multiple of the cosine of their angle. The sign
// is dropped because a steep plane's pole swings to the opposite side as it tips past the vertical.
pub fn likeness(a: Pole, b: Pole) -> Int { a.dot(b).abs() }

pub proof fn likeness_ignores_the_side(a: Pole, b: Pole) {
  claim likeness(a.opposite(), b) == likeness(a, b)
  claim likeness(a, b) == likeness(b, a)
}

// Sloping the opposite way matters less the steeper a plane is, and not at all if it's vertical.
pub proof fn steep_planes_stay_alike(steep: Pole, other: Pole) {
  spec reversed = Pole { east: -steep.east, north: -steep.north, up: steep.up }
  claim (likeness(reversed, other) - likeness(steep, other)).abs()
    <= 2 * (steep.up * other.up).abs()
}

// Two poles and a cosine are each rounded, and each is then off by less than 1.
const rounding_allowance = 3

// Returns the least likeness that two planes have if they're this many degrees apart.
pub fn likeness_at(degrees: F64) -> Int {
  (component(degrees.to_radians().cos()) - rounding_allowance) * pole_length
}

// Returns the most likeness that two means have if they're this many degrees apart. A mean is
// rounded once more than a pole. Beyond a right angle this is negative, which no likeness is.
pub fn most_likeness_at(degrees: F64) -> Int {
  (component(degrees.to_radians().cos()) + 2 * rounding_allowance) * pole_length
}
