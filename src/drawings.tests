// Draws sheets of the north tunnel without running the command, and names the places on them. The
// numbers are written out, so that they don't depend on the layout that they check.
import vectors { vec2 }
import ./atlas { Atlas }
import ./geometry { Spot }
import ./lengths { Millimeters }
import ./lining { Span }
import ./pages
import ./readings { Reading }
import ./samples { north_tunnel }
import ./survey { Survey }
import ./tunnel { Tunnel }

// Draws three sheets at 1:100, from 100 m to 175 m. The usual face is on the middle one.
pub fn drawings(readings: [Reading], face: Millimeters = 140_000) -> List<Text> {
  survey = Survey(Tunnel { ..north_tunnel(), face }, readings, 20.0, none)
  atlas = Atlas(survey, Span { from: 100_000, to: 175_000 }, 100)
  atlas.sheets.map(sheet => atlas.draw(sheet, "North drive"))
}

// The edges of each strip. The left wall's foot is at the top, and the right wall's at the bottom.
pub const left_edge = 28.0
pub const right_edge = 278.0
pub const top_edge = 48.0
pub const bottom_edge = 265.08

pub const crown_y = 156.54

// Halfway down the right wall.
pub const wall_y = 250.0

// Where the face is on the middle sheet, if it's at 140 m.
pub const face_x = 178.0

// `sheet` counts from 0, so it's the middle one unless you say otherwise.
pub fn x_at(chainage: Millimeters, sheet: Int = 1) -> F64 {
  left_edge + F64(chainage - 100_000 - 25_000 * sheet) / 100.0
}

pub fn y_at(offset: Millimeters) -> F64 { crown_y + F64(offset) / 100.0 }

// Returns the corners of the part of a strip that's to the right of `x`, clockwise from its top
// left.
pub fn corners_from(x: F64) -> List<Spot> {
  [
    vec2(x, top_edge),
    vec2(right_edge, top_edge),
    vec2(right_edge, bottom_edge),
    vec2(x, bottom_edge),
  ]
}

// Returns the ink down 15 mm of the right wall, a twentieth of a millimeter at a time.
pub fn ink_on_wall(readings: [Reading], chainage: Millimeters) -> List<Text> {
  x = x_at(chainage)
  near = pages.marks(drawings(readings)[1]).filter(mark => mark.distance_to(vec2(x, wall_y)) < 1.0)
  List.filled_by(300, step => {
    pages.stroke_at(near, vec2(x, wall_y - 10.0 + F64(step) / 20.0)) else "white"
  })
}
