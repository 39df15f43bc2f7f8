// The circular orientation plot: an equal-area (Schmidt) projection of the lower hemisphere.
import markup
import math { pi }
import vectors { Vec3, vec2, vec3 }
import ./crossing { Crossing }
import ./geometry { Spot }
import ./orientation { Pole }
import ./survey { Survey }
import ./svg { faint_ink, ink, soft_ink }
import ./symbols

const center: Spot = vec2(352.0, 102.0)
const radius = 44.0

// Returns where a unit vector (east, north, up) is plotted. It mustn't point above the horizon.
fn project(downward: Vec3<F64>) -> Spot {
  center + vec2(downward.x, -downward.y) * (radius / (1.0 - downward.z).sqrt())
}

fn pole_spot(pole: Pole) -> Spot {
  project(if pole.up >= 0 { pole.opposite().vector() } else { pole.vector() })
}

fn toward(bearing: F64, distance: F64) -> Spot {
  center + vec2(bearing.to_radians().sin(), -bearing.to_radians().cos()) * distance
}

// Draws the parts of the plot that are the same on every sheet.
pub fn backdrop(survey: Survey) -> Html {
  var plot = net()
  plot.add(heading_arrow(survey.tunnel.heading))
  for index, pole in survey.grouping.centers {
    color = symbols.color(:family(index))
    plot.add(svg.stroke(cone(pole.vector(), 90.0), color, 0.5))

    // A steep family's limit runs off the rim, and comes back on the other side.
    limit = cone(pole.vector(), survey.spread) + cone(-pole.vector(), survey.spread)
    plot.add(svg.stroke(limit, color, 0.2))
  }

  // One dot for each square millimeter keeps a sheet small, however long the tunnel is.
  var dotted = Set<(Int?, Int?)>()
  for reading in survey.readings {
    spot = pole_spot(reading.orientation.pole())
    cell = (spot.x.floor().to_int(), spot.y.floor().to_int())
    if not dotted.has(cell) { plot.add(svg.circle(spot, 0.5, "#9a9a9a")) }
    dotted.add(cell)
  }

  plot
}

// Marks the poles of the fractures that cross one sheet.
pub fn poles(crossings: [Crossing]) -> Html {
  Html.join(crossings.map(crossing => {
    symbols.marker(crossing.group, pole_spot(crossing.reading.orientation.pole()), 1.2)
  }))
}

fn net() -> Html {
  var parts: List<Html> = [
    svg.text(
      "Poles to the fractures",
      center - vec2(0.0, radius + 16.0),
      4.0,
      :middle,
      emphasis: :bold,
    ),
    svg.text(
      "equal area, lower hemisphere",
      center - vec2(0.0, radius + 11.5),
      3.0,
      :middle,
      soft_ink,
    ),
    svg.circle(center, radius, "none", outline: ink),
  ]
  for at, words in [
    "Symbols are the fractures on this sheet, and small dots the others.",
    "An arc is a family's mean plane, and a thin ring its limit.",
  ] {
    parts.push(
      svg.text(words, center + vec2(0.0, radius + 14.0 + 4.0 * F64(at)), 2.8, :middle, soft_ink)
    )
  }

  for dip in [30.0, 60.0] {
    parts.push(svg.stroke(cone(vec3(0.0, 0.0, -1.0), dip), faint_ink, 0.15))
  }

  for bearing in 0..360 by 10 {
    parts.push(svg.line(toward(F64(bearing), radius), toward(F64(bearing), radius + 1.2), ink, 0.2))
  }

  for quarter, name in ["N", "E", "S", "W"] {
    bearing = 90.0 * F64(quarter)
    parts.push(svg.line(center, toward(bearing, radius), faint_ink, 0.15))
    parts.push(svg.text(name, toward(bearing, radius + 6.5) + vec2(0.0, 1.2), 3.4, :middle))
  }

  Html.join(parts)
}

fn heading_arrow(heading: F64) -> Html {
  symbols.arrow(toward(heading + 180.0, radius), toward(heading, radius + 4.0))
}

// Returns a path through the directions that are this many degrees from `axis`, as far as they're
// below the horizon. At 90 degrees, that's the plane whose pole is `axis`.
fn cone(axis: Vec3<F64>, degrees: F64) -> Text {
  directions = cone_directions(axis, degrees)
  if directions.is_empty() { "" } else { svg.through(directions.map(project)) }
}

fn cone_directions(axis: Vec3<F64>, degrees: F64) -> List<Vec3<F64>> {
  // For a vertical axis, any level direction will do.
  level = vec3(axis.y, -axis.x, 0.0).normalize() else vec3(1.0, 0.0, 0.0)
  lowest = axis.cross(level)
  (middle, width) = (axis * degrees.to_radians().cos(), degrees.to_radians().sin())

  // Going around from its lowest point, the cone meets the horizon after `half_turn`.
  drop = -lowest.z * width
  if middle.z > drop + 1e-9 { return [] }
  half_turn = if middle.z <= -drop + 1e-9 { pi } else { min(middle.z / drop, 1.0).acos() }
  List.filled_by(73, step => {
    turn = half_turn * F64(step - 36) / 36.0
    middle + (lowest * turn.cos() + level * turn.sin()) * width
  })
}
