// The empty strip that traces are drawn on: its ground, its rulers and the face.
import markup
import vectors { vec2 }
import ./layout { Sheet }
import ./lengths { Millimeters, in_meters }
import ./section { Section }
import ./svg { faint_ink, ink, soft_ink }
import ./symbols
import ./tunnel { Tunnel }

// `underlay` goes over the rulers' faint lines, and under the strip's outline and the face.
pub fn draw(sheet: Sheet, tunnel: Tunnel, underlay: Html) -> Html {
  strip = sheet.strip()
  Html.join([
    undug_ground(sheet, tunnel.face),
    chainage_ruler(sheet),
    section_ruler(sheet, tunnel.section),
    underlay,
    svg.rectangle(strip.corner, strip.opposite, "none", outline: ink),
    face_line(sheet, tunnel.face),
  ])
}

fn undug_ground(sheet: Sheet, face: Millimeters) -> Html {
  if face >= sheet.drawn.to { return "" }
  ground = sheet.undug(face)
  side = vec2(max(sheet.x(face), 0.0), 0.0)
  Html.join([
    symbols.undug_side(side, vec2(layout.page_width, sheet.bottom() + 5.0) - side),
    svg.rectangle(ground.corner, ground.opposite, symbols.undug_tint),
    svg.text("PREDICTED", ground.corner + vec2(1.5, -5.5), emphasis: :bold),
    svg.text("not yet dug", ground.corner + vec2(1.5, -2.0), emphasis: :italic),
  ])
}

fn face_line(sheet: Sheet, face: Millimeters) -> Html {
  if not sheet.drawn.has(face) { return "" }
  (x, top) = (sheet.x(face), sheet.top())
  Html.join([
    svg.line(vec2(x, top - 8.0), vec2(x, sheet.bottom()), ink, 0.9),
    svg.text("FACE", vec2(x - 1.5, top - 5.5), anchor: :end, emphasis: :bold),
    svg.text("{in_meters(face)} m", vec2(x - 1.5, top - 2.0), anchor: :end),
  ])
}

// Returns the shortest round length that's at least 8 mm on paper.
pub fn tick_length(sheet: Sheet) -> Millimeters {
  var power = 1
  loop {
    for digit in [1, 2, 5] {
      if digit * power >= 8 * sheet.scale { return digit * power }
    }

    power *= 10
  }
}

fn chainage_ruler(sheet: Sheet) -> Html {
  (step, bottom) = (tick_length(sheet), sheet.bottom())
  var ruler: Html = ""
  for tick in sheet.drawn.from.ceil_div(step)..=sheet.drawn.to.floor_div(step) {
    x = sheet.x(tick * step)
    is_numbered = tick % 5 == 0
    ruler.add(
      svg.line(vec2(x, bottom), vec2(x, bottom + if is_numbered { 2.5 } else { 1.2 }), ink, 0.2)
    )
    if is_numbered {
      ruler.add(svg.line(vec2(x, sheet.top()), vec2(x, bottom), faint_ink, 0.15))
      ruler.add(svg.text(in_meters(tick * step), vec2(x, bottom + 6.0), anchor: :middle))
    }
  }

  ruler
}

// Marks the crown and the springlines, and the distance from the crown at both ends of the strip.
fn section_ruler(sheet: Sheet, section: Section) -> Html {
  (left, right, step) = (sheet.x(sheet.drawn.from), sheet.x(sheet.drawn.to), tick_length(sheet))
  var ruler: Html = ""
  for offset in [-section.springline(), 0, section.springline()] {
    y = sheet.y(offset)
    ruler.add(svg.line(vec2(left, y), vec2(right, y), faint_ink, 0.3))
  }

  for tick in -(sheet.foot / step)..=sheet.foot / step {
    y = sheet.y(tick * step)
    ruler.add(svg.line(vec2(left - 1.2, y), vec2(left, y), ink, 0.2))
    ruler.add(svg.line(vec2(right, y), vec2(right + 1.2, y), ink, 0.2))
    ruler.add(svg.text(in_meters(tick * step), vec2(left - 2.0, y + 0.8), 2.3, :end, soft_ink))
  }

  for (name, from_crown) in part_names(sheet, section) {
    ruler.add(svg.upright_text(name, vec2(left - 10.0, sheet.y(0) + from_crown)))
  }

  ruler
}

// Returns the names that the strip has room for, each with its distance from the crown on paper.
fn part_names(sheet: Sheet, section: Section) -> List<(Text, F64)> {
  (arch, wall) = (sheet.on_paper(section.springline()), sheet.on_paper(section.wall))
  var names = List<(Text, F64)>()
  for (side, sign) in [("LEFT", -1.0), ("RIGHT", 1.0)] {
    if arch >= 36.0 and wall >= 10.0 {
      names.push(("{side} ARCH", sign * arch / 2.0))
      names.push(("{side} WALL", sign * (arch + wall / 2.0)))
    } else {
      names.push((side, sign * max((arch + wall) / 2.0, 14.0)))
    }
  }

  names.push(("CROWN", 0.0))
  names
}
