// Reads a finished SVG back, so that tests can judge what a geologist would see.
import html
import vectors { vec2 }
import ./geometry { Spot }
import ./svg

// An element that puts ink on the paper.
pub data Mark {
  tag: html.Tag,
  words: Text = "",
  fracture: Text?,        // the title of the trace that it's a part of
  window: (Spot, Spot)?,  // two corners of the rectangle that it's clipped to
}

// Returns a sheet's marks in the order that they're painted.
pub fn marks(drawing: Str) -> List<Mark> {
  var found = List<Mark>(), inside = "", is_in_trace = false, title = ""
  var windows = Map<Text, (Spot, Spot)>(), clip_id = "", group_clip: Text? = none
  for token in html.tokens(drawing) {
    match token {
      :start(tag) if tag.name == "clippath" => clip_id = tag.get("id") else ""
      :start(tag) if tag.name == "rect" => {
        rect = Mark { tag, fracture: none, window: none }
        corner = vec2(rect.number("x"), rect.number("y"))
        windows["url(#{clip_id})"] =
          (corner, corner + vec2(rect.number("width"), rect.number("height")))
      }
      :start(tag) => {
        inside = tag.name
        if tag.get("class") == "fracture" { (is_in_trace, title) = (true, "") }
        if tag.name == "g" { group_clip = tag.get("clip-path") }
        if tag.name is not "svg" | "g" | "title" {
          clip: Text? = tag.get("clip-path")
          window = (clip else group_clip).map(name => windows[name])
          found.push(Mark { tag, fracture: if is_in_trace { title } else { none }, window })
        }
      }
      :text(words) if inside == "title" => title.add(words)
      :text(words) if inside == "text" => found[found.size - 1].words.add(words)
      :end(name) => {
        inside = ""
        if name == "g" { (is_in_trace, group_clip) = (false, none) }
      }
      else => {}
    }
  }

  found
}

pub fn Mark.text(self, attribute: Str) -> Text { @tag.get(attribute) else "" }
pub fn Mark.number(self, attribute: Str) -> F64 { read_number(@text(attribute)) }

fn read_number(text: Str) -> F64 { text.to_float() else panic("this should be a number") }

// Returns each unbroken line of a path.
pub fn Mark.lines(self) -> List<List<Spot>> {
  @text("d").trim_suffix("Z").split('M').list()[1..].map(line => line.words().map(read_spot))
}

pub fn Mark.length(self) -> F64 {
  var total = 0.0
  for line in @lines() {
    for at in 1..line.size { total += (line[at] - line[at - 1]).length() }
  }

  total
}

fn read_spot(pair: Str) -> Spot {
  [x, y] = pair.split(',').map(read_number) else panic("a spot has two numbers")
  vec2(x, y)
}

// Returns the lengths of the dashes and the gaps in turn, or nothing for a solid line.
pub fn Mark.dash_pattern(self) -> List<F64> { @text("stroke-dasharray").words().map(read_number) }

// Returns how far into its pattern each line starts.
fn Mark.dash_offset(self) -> F64 {
  if @text("stroke-dashoffset") == "" { 0.0 } else { @number("stroke-dashoffset") }
}

// A pattern only counts if a reader can see both its dashes and its gaps, even on a short trace.
pub fn Mark.is_dashed(self) -> Bool {
  not @dash_pattern().is_empty()
    and @dash_pattern().all(length => 1.0 <= length <= 3.0)
    and @text("stroke-linecap") == ""
}

// Dots only count if they're round and large enough to see, with more than a dot between them.
pub fn Mark.is_dotted(self) -> Bool {
  [dash, gap] = @dash_pattern() else return false
  width = @number("stroke-width")
  @text("stroke-linecap") == "round" and dash < 0.05 and width >= 0.4 and gap > 2.0 * width
}

// One unbroken line of a trace.
pub data Line { title: Text, is_dashed: Bool, spots: List<Spot> }

pub fn trace_lines(drawing: Str) -> List<Line> {
  var lines = List<Line>()
  for mark in marks(drawing) {
    title = mark.fracture else continue
    for spots in mark.lines() {
      lines.push(Line { title, is_dashed: mark.is_dashed(), spots })
    }
  }

  lines
}

pub fn Mark.id(self) -> Text? { Text((try @fracture).cut(' ').0) }

// Returns where a text is anchored, or the middle of a shape.
pub fn Mark.spot(self) -> Spot {
  if @tag.name == "text" { return vec2(@number("x"), @number("y")) }
  if @tag.name == "circle" { return vec2(@number("cx"), @number("cy")) }
  corners = @lines().flat_map(line => line)
  vec2(corners.sum(corner => corner.x), corners.sum(corner => corner.y)) / F64(corners.size)
}

// The plot and the legend are to the right of this.
pub const legend_left = 290.0

pub type Region = strip | plot | legend

pub fn Mark.region(self) -> Region {
  if @spot().x < legend_left { :strip } else if @spot().y < 170.0 { :plot } else { :legend }
}

pub fn symbols_in(page: [Mark], region: Region) -> List<Mark> {
  page.filter(
    mark => mark.text("stroke") == "white"
      and mark.text("fill") != "none"
      and mark.region() == region
  )
}

// What tells symbols apart, whatever their size: a color, and which way each corner points.
pub data Look { color: Text, corners: List<(Int, Int)> }

pub fn Mark.look(self) -> Look {
  corners = @lines().flat_map(line => line).map(corner => corner - @spot())
  Look { color: @text("fill"), corners: corners.map(corner => (side(corner.x), side(corner.y))) }
}

fn side(distance: F64) -> Int {
  if distance < -0.2 { -1 } else if distance > 0.2 { 1 } else { 0 }
}

// Returns the rim of the orientation plot.
pub fn rim(page: [Mark]) -> Mark {
  page.filter(mark => mark.tag.name == "circle").max_by(mark => mark.number("r"))
    else panic("a sheet has a plot")
}

// Returns how near a path comes to a spot.
pub fn Mark.distance_to(self, spot: Spot) -> F64 {
  var nearest = F64.infinity()
  for line in @lines() {
    for at in 1..line.size {
      (along, away) = (line[at] - line[at - 1], spot - line[at - 1])
      share = (away.dot(along) / max(along.length_squared(), 1e-9)).clamp(0.0, 1.0)
      nearest = min(nearest, (away - along * share).length())
    }
  }

  nearest
}

// Returns the color of the uppermost line at a spot, not counting the gaps between dashes or dots.
pub fn stroke_at(page: [Mark], spot: Spot) -> Text? {
  page.last_where(mark => mark.strokes(spot))?.text("stroke")
}

pub fn Mark.strokes(self, spot: Spot) -> Bool {
  if @window is some((corner, opposite)) and spot.max(corner).min(opposite) != spot { return false }
  for line in @lines() {
    var done = 0.0
    for at in 1..line.size {
      (along, away) = (line[at] - line[at - 1], spot - line[at - 1])
      unit = along.normalize() else continue
      (ahead, aside) = (away.dot(unit), away.dot(unit.perpendicular()).abs())
      if 0.0 <= ahead <= along.length() and aside <= @number("stroke-width") / 2.0 {
        [dash, gap] = @dash_pattern() else return true
        phase = (done + ahead + @dash_offset()).floor_mod(dash + gap)
        if phase < dash { return true }
        from_dash = vec2(min(phase - dash, dash + gap - phase), aside).length()
        is_round = @text("stroke-linecap") == "round"
        if is_round and from_dash <= @number("stroke-width") / 2.0 { return true }
      }

      done += along.length()
    }
  }

  false
}

// Returns the middle of each dot on an unbroken line.
pub fn dots_along(line: [Spot], spacing: F64, first: F64 = 0.0) -> List<Spot> {
  var dots = List<Spot>(), done = -first
  if first == 0.0 { dots.push(line[0]) }
  for at in 1..line.size {
    length = (line[at] - line[at - 1]).length()
    while F64(dots.size) * spacing < done + length {
      dots.push(line[at - 1].mix(line[at], (F64(dots.size) * spacing - done) / length))
    }

    done += length
  }

  dots
}

// What a sheet's header says that it shows, in meters.
pub data Caption { from: F64, to: F64, scale: F64 }

pub fn caption(page: [Mark]) -> Caption {
  stretch = words_after(page, "seen from above, chainage ")
  scale = read_number(words_after(page, "Scale 1:")[0])
  Caption { from: read_number(stretch[0]), to: read_number(stretch[2]), scale }
}

fn words_after(page: [Mark], opening: Str) -> List<Text> {
  for mark in page {
    if mark.words.cut_text(opening).1 is some(rest) { return rest.words().map(word => Text(word)) }
  }

  panic("the header should say this")
}

// Returns the corners of the strip, clockwise from its top left.
pub fn outline(page: [Mark]) -> List<Spot> {
  frame = page.first_where(mark => mark.text("d").ends_with("Z") and mark.text("fill") == "none")
    else panic("a strip has a frame")
  frame.lines()[0]
}

// A label's box, and the lines of text on it.
pub data Label { corner: Spot, opposite: Spot, box: Mark, lines: List<Text> = [] }

pub fn read_labels(page: [Mark]) -> List<Label> {
  last_trace = page.find_last_where(mark => mark.fracture is not none) else return []
  bottom = outline(page)[2].y
  var found = List<Label>()
  for mark in page[last_trace..] {
    if mark.region() != :strip or mark.spot().y > bottom { break }
    if mark.tag.name == "text" and not found.is_empty() {
      found[found.size - 1].lines.push(mark.words)
    }

    if mark.text("stroke") == "none" and mark.lines() is [[corner, _, opposite, _]] {
      found.push(Label { corner, opposite, box: mark })
    }
  }

  found
}

// A line misses a box if it's wholly to one side of it, or has all four corners on one side.
pub fn Label.hides(self, start: Spot, end: Spot) -> Bool {
  if not @overlaps(start.min(end), start.max(end)) { return false }
  sides = @box.lines()[0].map(corner => (corner - start).dot((end - start).perpendicular()))
  sides.any(side => side < 0.0) and sides.any(side => side > 0.0)
}

pub fn Label.overlaps(self, corner: Spot, opposite: Spot) -> Bool {
  corner.x < @opposite.x
    and corner.y < @opposite.y
    and @corner.x < opposite.x
    and @corner.y < opposite.y
}

pub fn Label.id(self) -> Text { @lines[0].trim_suffix("?") }

fn Label.distance_to_spot(self, spot: Spot) -> F64 {
  (spot.max(@corner).min(@opposite) - spot).length()
}

// Returns how near a path, or the rim of a circle, comes to the label's box.
pub fn Label.distance_to(self, mark: Mark) -> F64 {
  if mark.tag.name == "circle" { return @distance_to_spot(mark.spot()) - mark.number("r") }
  var distances = @box.lines()[0].map(corner => mark.distance_to(corner))
  for line in mark.lines() {
    for at, spot in line {
      if at > 0 and @hides(line[at - 1], spot) { return 0.0 }
      distances.push(@distance_to_spot(spot))
    }
  }

  distances.min() else panic("a box has corners")
}

// What a reader sees at a spot along a trace.
pub type Sight = ink | blank | covered

// Follows one line of a trace, and returns each stretch that looks the same, with its length.
pub fn sights_along(page: [Mark], trace: Mark, line: [Spot]) -> List<(Sight, F64)> {
  (labels, symbols) = (read_labels(page), symbols_in(page, :strip).map(symbol => symbol.spot()))
  spots = dots_along(line, 0.1)[1..]
  near = page.filter(mark => mark.distance_to(line[0]) < trace.length() + 1.0)
  sights: List<Sight> = spots.map(spot => {
    is_covered = labels.any(label => label.overlaps(spot, spot))
      or symbols.any(symbol => (symbol - spot).length() < 1.5)
    if is_covered { return :covered }
    top = near.last_where(mark => mark.strokes(spot)) else return :blank
    if top.text("d") == trace.text("d") and top.fracture == trace.fracture { return :ink }
    if top.fracture is none and top.text("stroke") != svg.ink { :blank } else { :covered }
  })

  sights.chunks_by(sight => sight).map(run => (run[0], F64(run.size) / 10.0))
}

// Returns whether a line of a prediction shows a gap, with some dash on both sides of it.
pub fn shows_gap(page: [Mark], trace: Mark, line: [Spot]) -> Bool {
  sights = sights_along(page, trace, line).map(((sight, length)) => {
    if length > 0.25 { sight.name } else { "speck" }
  })

  sights.join(" ").contains("ink blank ink")
}

// Returns the middle of each dot on one of a dotted mark's lines.
pub fn Mark.dots_on(self, line: [Spot]) -> List<Spot> {
  spacing = @dash_pattern().sum()
  dots_along(line, spacing, (spacing - @dash_offset()).floor_mod(spacing))
}

// Returns whether a line of a fault has a dot that's half a millimeter clear of its solid part and
// its dashes, is under no label, and has nothing over its middle but another solid trace.
pub fn shows_clear_dot(page: [Mark], trace: Mark, line: [Spot]) -> Bool {
  rest = page.filter(mark => mark.fracture == trace.fracture and not mark.is_dotted())
  labels = read_labels(page)
  trace.dots_on(line).any(dot => {
    top = page.last_where(mark => mark.text("class") != "observed" and mark.strokes(dot))
    top?.fracture == trace.fracture
      and rest.all(mark => mark.distance_to(dot) >= 1.1)
      and labels.all(label => label.distance_to_spot(dot) >= 0.6)
  })
}
