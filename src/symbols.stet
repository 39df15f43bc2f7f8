// How families and traces of each kind look, on the strip and in the legend alike.
import markup
import vectors { vec2 }
import ./families { Group }
import ./geometry { Spot }
import ./svg

// Seven colors and five shapes make 35 different pairs. The shapes survive a gray photocopy.
const colors: List<Text> = [
  "#0072b2", "#d55e00", "#00875f", "#b5499a", "#b58900", "#4b3a9c", "#7a4a21",
]

const shapes: List<List<Spot>> = [
  [vec2(-0.85, -0.85), vec2(0.85, -0.85), vec2(0.85, 0.85), vec2(-0.85, 0.85)],
  [vec2(0.0, -1.3), vec2(1.15, 0.75), vec2(-1.15, 0.75)],
  [vec2(0.0, -1.25), vec2(1.1, 0.0), vec2(0.0, 1.25), vec2(-1.1, 0.0)],
  [vec2(0.0, 1.3), vec2(1.15, -0.75), vec2(-1.15, -0.75)],
  [vec2(-1.1, -1.0), vec2(1.1, 1.0), vec2(1.1, -1.0), vec2(-1.1, 1.0)],
]

pub const undug_tint = "#f1e9d8"

pub fn color(group: Group) -> Text {
  match group {
    :family(index) => colors[index % colors.size]
    :ungrouped => "#555555"
  }
}

pub type Shape = polygon(List<Spot>) | circle(radius: F64)

pub fn shape(group: Group, at: Spot, radius: F64) -> Shape {
  match group {
    :family(index) => :polygon(shapes[index % shapes.size].map(corner => at + corner * radius))
    :ungrouped => :circle(radius * 0.9)
  }
}

pub fn marker(group: Group, at: Spot, radius: F64) -> Html {
  match shape(group, at, radius) {
    :polygon(corners) => svg.polygon(corners, color(group), outline: "white")
    :circle(size) => svg.circle(at, size, color(group), outline: "white")
  }
}

// A heavy line needs longer dashes and more room between its dots, or the dashes would look like
// dots, and the dots would run together.
pub table Weight | width: F64 | dash_width: F64 | dash: F64 | dot_gap: F64 {
  thin           | 0.5        | 0.3             | 1.8       | 1.19
  heavy          | 1.2        | 1.2             | 2.8       | 2.49
}

pub const dash_gap = 1.4

pub fn observed_line(path: Str, group: Group, weight: Weight) -> Html {
  (ink, width) = (color(group), weight.width)
  "<path class='observed' d='{path}' fill='none' stroke='{ink}' stroke-width='{width}'/>\n"
}

// Nothing else on a sheet is dashed. A thin line is also thinner here, and on tinted paper, for
// where it's shorter than a dash.
pub fn predicted_line(path: Str, group: Group, weight: Weight) -> Html {
  (ink, width) = (color(group), weight.dash_width)
  """
    <path class='predicted' d='{path}' fill='none' stroke='{ink}' stroke-width='{width}'
     stroke-dasharray='{weight.dash} {dash_gap}'/>

    """
}

// The id of the clip for anything that has to stop at the face.
pub const undug_clip: Literal = "undug"

// Marks out the paper that such a thing may cover. It draws nothing itself.
pub fn undug_side(corner: Spot, size: Spot) -> Html {
  (x, y) = (svg.number(corner.x), svg.number(corner.y))
  (width, height) = (svg.number(size.x), svg.number(size.y))
  "<clipPath id='{undug_clip}'><rect x='{x}' y='{y}' width='{width}' height='{height}'/></clipPath>\n"
}

// Goes under a predicted line, so that no line below it can fill its gaps. It stops at the face,
// which the width of a line can overlap.
pub fn clearing(path: Str, weight: Weight) -> Html {
  """
    <path d='{path}' fill='none' stroke='{undug_tint}' stroke-width='{weight.dash_width + 0.3}'
     clip-path='url(#{undug_clip})'/>

    """
}

// A dot is a dash of almost no length, with round ends.
const dot_length = 0.01

pub fn dot_spacing(weight: Weight) -> F64 { dot_length + weight.dot_gap }

// One of the dots is `dot_at` along each line of the path.
pub fn inferred_line(path: Str, group: Group, weight: Weight, dot_at: F64 = 0.0) -> Html {
  (ink, width) = (color(group), weight.width)
  offset = svg.number((0.0 - dot_at).floor_mod(dot_spacing(weight)))
  """
    <path class='inferred' d='{path}' fill='none' stroke='{ink}' stroke-width='{width}'
     stroke-dasharray='{dot_length} {weight.dot_gap}' stroke-dashoffset='{offset}'
     stroke-linecap='round'/>

    """
}

// Goes under an inferred line. It's wide enough to part its dots from those of a line beside it.
pub fn clearing_for_dots(path: Str, weight: Weight) -> Html {
  svg.stroke(path, "white", weight.width + 0.4)
}

// Shows the direction of the digging.
pub fn arrow(tail: Spot, tip: Spot) -> Html {
  along = (tip - tail).normalize() else panic("an arrow has a length")
  (neck, side) = (tip - along * 3.5, along.perpendicular() * 1.2)
  Html.join([
    svg.line(tail, neck, svg.ink, 0.3),
    svg.polygon([tip, neck + side, neck - side], svg.ink),
  ])
}
