// A tunnel's cross section: two upright walls, joined by a circular arch.
//
// A place on it is named by its *offset*, which is the distance along the lining from the crown.
// That's negative on the left and positive on the right, for someone who looks toward the face.
import vectors { Vec2, vec2 }
import ./lengths { Millimeters }

// How far a flat facet may stand off the arch, in millimeters.
const facet_tolerance = 0.25

pub type Section {
  pub readonly width: Millimeters,   // between the walls
  pub readonly height: Millimeters,  // of the crown, above the floor
  pub readonly wall: Millimeters,    // the height of the springline, where the arch begins
} where width > 0, 0 <= wall < height

// An arch that rises by more than half the width bulges out beyond the walls, like a horseshoe.
// Returns none if there's no room for an arch.
pub fn Section.of(width: Millimeters, height: Millimeters, wall: Millimeters) -> Section? {
  if width > 0 and 0 <= wall < height { Section { width, height, wall } } else { none }
}

fn Section.radius(self) -> F64 {
  (half_width, rise) = (F64(@width) / 2.0, F64(@height - @wall))
  (half_width * half_width + rise * rise) / (2.0 * rise)
}

// Returns the length of the arch from the crown down to `depth` below it.
fn Section.arc_down_to(self, depth: Int) -> F64 {
  2.0 * @radius() * (F64(depth) / (2.0 * @radius())).sqrt().asin()
}

// Returns the offset of the place on the right that's this high above the floor, if there is one.
pub fn Section.offset_at_height(self, height: Millimeters) -> Millimeters? {
  if not (0 <= height <= @height) { return none }
  on_arch = @arc_down_to(@height - max(height, @wall))
  on_wall = max(@wall - height, 0)
  lengths.nearest(on_arch) + on_wall
}

// The offset of the top of the right wall.
pub fn Section.springline(self) -> Millimeters { lengths.nearest(@arc_down_to(@height - @wall)) }

// The offset of the foot of the right wall, which is half the width of the unrolled lining.
pub fn Section.foot(self) -> Millimeters { @springline() + @wall }

// Returns how far a place is to the right of the middle of the floor, and how far above it.
pub fn Section.position(self, offset: Millimeters) -> Vec2<F64> {
  if offset.abs() >= @springline() {
    return vec2(F64(offset.sign() * @width) / 2.0, F64(@foot() - offset.abs()))
  }

  radius = @radius()
  angle = F64(offset) / radius
  vec2(radius * angle.sin(), F64(@height) - radius * (1.0 - angle.cos()))
}

// Returns offsets from the left foot to the right, between which the lining is as good as flat.
pub fn Section.facet_edges(self) -> List<Millimeters> {
  springline = @springline()
  widest = lengths.nearest((8.0 * @radius() * facet_tolerance).sqrt())
  count = springline.ceil_div(widest)
  var edges: List<Millimeters> = [-@foot()]
  for step in -count..=count { edges.push(springline * step / count) }
  edges.push(@foot())
  edges.dedup()
  edges
}
