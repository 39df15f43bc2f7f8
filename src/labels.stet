// Writes each fracture's id on its trace, as a height is written on a contour. A label never hides
// another trace, a symbol, the face or the strip's edge, and is left out if it would have to.
import markup
import vectors { vec2 }
import ./layout { Sheet }
import ./lengths { Millimeters }
import ./lining { Segment }
import ./strip { Crossing }
import ./svg { Emphasis, Spot }
import ./symbols

const font_size = 2.5
const line_height = 2.7

// A letter is no wider than this in Helvetica or Arial.
table letter_width(letter: Char) -> F64 {
  'M' or 'W' or 'm' or '%' or '@' => 2.55
  'C' or 'D' or 'G' or 'H' or 'N' => 1.95
  'O' or 'Q' or 'R' or 'U' or 'w' => 1.95
  'A'..='Z' or '&'                => 1.7
  ' '..='~'                       => 1.55
  else                            => 2.55
}

data Area { corner: Spot, opposite: Spot }

fn Area.around(middle: Spot, size: Spot) -> Area {
  Area { corner: middle - size / 2.0, opposite: middle + size / 2.0 }
}

// A square millimeter of the paper, by its column and row.
type Cell = (Int, Int)

fn cell_at(spot: Spot) -> Cell { (whole_part(spot.x), whole_part(spot.y)) }

fn whole_part(length: F64) -> Int { length.floor().to_int() else panic("a spot is on the paper") }

// A cell that only one trace passes through may be covered by that trace's own label.
type Use = only_trace(Size) | taken

type Paper { strip: Area, face_x: F64, cells: Map<Cell, Use> = Map() }

fn Paper.new(sheet: Sheet, face: Millimeters, crossings: [Crossing]) -> Paper {
  corner = vec2(sheet.x(sheet.drawn.from), sheet.top())
  opposite = vec2(sheet.x(sheet.drawn.to), sheet.bottom())
  var paper = Paper { strip: Area { corner, opposite }, face_x: sheet.x(face) }
  for owner, crossing in crossings {
    for segment in crossing.piece.observed + crossing.piece.inferred + crossing.piece.predicted {
      paper.add_line(sheet.place(segment.start), sheet.place(segment.end), owner)
    }

    if crossing.measured_spot(sheet) is some(spot) {
      paper.reserve(Area.around(spot, vec2(3.0, 3.0)))
    }
  }

  paper
}

fn Paper.add_line(edit self, start: Spot, end: Spot, owner: Size) {
  var previous = cell_at(start)
  @pass_through(previous, owner)
  steps = step_count(start, end)
  for step in 1..=steps {
    cell = cell_at(start.mix(end, F64(step) / F64(steps)))
    if cell != previous { @pass_through(cell, owner) }

    // A diagonal step cuts a corner off one of the two cells beside it.
    if cell.0 != previous.0 and cell.1 != previous.1 {
      @pass_through((cell.0, previous.1), owner)
      @pass_through((previous.0, cell.1), owner)
    }

    previous = cell
  }
}

fn Paper.pass_through(edit self, cell: Cell, owner: Size) {
  edit use = @cells.get_or_insert(cell, :only_trace(owner))
  if use != :only_trace(owner) { use = :taken }
}

fn Paper.reserve(edit self, area: Area) {
  (first, last) = (cell_at(area.corner), cell_at(area.opposite))
  for column in first.0..=last.0 {
    for row in first.1..=last.1 { @cells[(column, row)] = :taken }
  }
}

fn Paper.has_room(self, area: Area, owner: Size) -> Bool {
  (near, far) = (area.corner - 1.5, area.opposite + 1.5)
  if near.min(@strip.corner) != @strip.corner or far.max(@strip.opposite) != @strip.opposite {
    return false
  }

  if near.x < @face_x < far.x { return false }

  (first, last) = (cell_at(area.corner), cell_at(area.opposite))
  for column in first.0..=last.0 {
    for row in first.1..=last.1 {
      if @cells.get((column, row)) is some(use) and use != :only_trace(owner) { return false }
    }
  }

  true
}

// A line is followed in steps of at most half a millimeter.
fn step_count(start: Spot, end: Spot) -> Int { whole_part(2.0 * (end - start).length()) + 1 }

fn spots_along(sheet: Sheet, segments: [Segment]) -> List<Spot> {
  var spots = List<Spot>()
  for segment in segments {
    (start, end) = (sheet.place(segment.start), sheet.place(segment.end))
    steps = step_count(start, end)
    for step in 0..steps { spots.push(start.mix(end, F64(step) / F64(steps))) }
  }

  spots
}

data Label { owner: Size, lines: List<Text>, area: Area }

// Reserves the free one of `spots` that's nearest to `wanted`, or else to the middle one.
fn Paper.place(
  edit self,
  owner: Size,
  take lines: List<Text>,
  spots: [Spot],
  wanted: Spot? = none,
) -> Label? {
  goal = wanted else try spots.get(spots.size / 2)
  width = try lines.map(line => line.char_list().sum(letter_width)).max()
  size = vec2(width + 0.6, F64(lines.size) * line_height + 0.4)
  middle = try spots
    .filter(spot => @has_room(Area.around(spot, size), owner))
    .min_by(spot => (spot - goal).length_squared())
  area = Area.around(middle, size)
  @reserve(area)
  Label { owner, lines, area }
}

fn arrange(sheet: Sheet, face: Millimeters, crossings: [Crossing]) -> List<Label> {
  var paper = Paper(sheet, face, crossings), labels = List<Label>()
  for owner, crossing in crossings {
    (id, measured) = (crossing.reading.id, crossing.measured_spot(sheet))
    dug = spots_along(sheet, crossing.piece.observed + crossing.piece.inferred)
    in_full = if measured is none {
      none
    } else {
      paper.place(owner, [id, crossing.reading.orientation.notation()], dug, measured)
    }

    if (in_full else paper.place(owner, [id], dug, measured)) is some(label) { labels.push(label) }

    ahead = spots_along(sheet, crossing.piece.predicted)
    if paper.place(owner, ["{id}?"], ahead) is some(label) { labels.push(label) }
  }

  labels
}

pub fn draw(sheet: Sheet, face: Millimeters, crossings: [Crossing]) -> Html {
  var drawing: Html = ""
  for label in arrange(sheet, face, crossings) {
    (corner, opposite) = (label.area.corner, label.area.opposite)
    is_ahead = corner.x > sheet.x(face)
    drawing.add(
      svg.rectangle(corner, opposite, if is_ahead { symbols.undug_tint } else { "white" })
    )

    color = symbols.color(crossings[label.owner].group)
    emphasis: Emphasis = if is_ahead { :italic } else { :plain }
    for at, line in label.lines {
      baseline = vec2((corner.x + opposite.x) / 2.0, corner.y + F64(at + 1) * line_height - 0.25)
      drawing.add(svg.text(line, baseline, font_size, :middle, color, emphasis))
    }
  }

  drawing
}
