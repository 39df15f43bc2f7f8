// The few SVG elements that a sheet is made of. Every length is in millimeters of paper.
import markup
import vectors { vec2 }
import ./geometry { Spot }

pub const ink = "#1c1c1c"
pub const soft_ink = "#606060"
pub const faint_ink = "#cfcfcf"

pub fn number(value: F64) -> Text { value.to_fixed(2) }

// Returns a path's data for a line through these spots.
pub fn through(spots: [Spot]) -> Text {
  "M" + spots.map(spot => "{number(spot.x)},{number(spot.y)}").join(" ")
}

// Returns a path's data for several lines.
pub fn through_each(lines: [List<Spot>]) -> Text { lines.map(line => through(line)).join("") }

pub fn stroke(path: Str, color: Str, width: F64) -> Html {
  "<path d='{path}' fill='none' stroke='{color}' stroke-width='{width}'/>\n"
}

pub fn line(from: Spot, to: Spot, color: Str, width: F64) -> Html {
  stroke(through([from, to]), color, width)
}

pub fn polygon(corners: [Spot], fill: Str, outline: Str = "none") -> Html {
  "<path d='{through(corners)}Z' fill='{fill}' stroke='{outline}' stroke-width='0.3'/>\n"
}

pub fn rectangle(corner: Spot, opposite: Spot, fill: Str, outline: Str = "none") -> Html {
  polygon([corner, vec2(opposite.x, corner.y), opposite, vec2(corner.x, opposite.y)], fill, outline)
}

pub fn circle(center: Spot, radius: F64, fill: Str, outline: Str = "none") -> Html {
  (x, y, r) = (number(center.x), number(center.y), number(radius))
  "<circle cx='{x}' cy='{y}' r='{r}' fill='{fill}' stroke='{outline}' stroke-width='0.3'/>\n"
}

pub type Anchor = start | middle | end

pub table Emphasis | weight: Str | style: Str {
  plain            | "normal"    | "normal"
  bold             | "bold"      | "normal"
  italic           | "normal"    | "italic"
}

// `at` is on the text's baseline.
pub fn text(
  words: Str,
  at: Spot,
  size: F64 = 3.0,
  anchor: Anchor = :start,
  color: Str = ink,
  emphasis: Emphasis = :plain,
) -> Html {
  """
    <text x='{number(at.x)}' y='{number(at.y)}' font-size='{size}' text-anchor='{anchor.name}'
     fill='{color}' font-weight='{emphasis.weight}' font-style='{emphasis.style}'>{words}</text>

    """
}

// Text that reads from the bottom up, and is centered on `at`.
pub fn upright_text(words: Str, at: Spot) -> Html {
  level = text(words, at, anchor: :middle, color: soft_ink)
  "<g transform='rotate(-90 {number(at.x)} {number(at.y)})'>{level}</g>\n"
}

pub fn document(title: Str, size: Spot, parts: [Html]) -> Text {
  (width, height) = (number(size.x), number(size.y))
  whole: Html = """
    <svg xmlns='http://www.w3.org/2000/svg' width='{width}mm' height='{height}mm'
     viewBox='0 0 {width} {height}' font-family='Helvetica, Arial, sans-serif'
     stroke-linejoin='round'>
    <title>{title}</title>
    {rectangle(vec2(0.0, 0.0), size, "white")}{parts}</svg>

    """
  whole.xml()
}
