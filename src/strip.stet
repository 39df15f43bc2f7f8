// Draws a sheet's strip, with the traces on it.
import markup
import ./dots
import ./families { Group }
import ./frame
import ./geometry { Spot }
import ./layout { Sheet }
import ./lengths { Millimeters }
import ./lining { Point, Segment, Span }
import ./pieces { Piece }
import ./readings { Reading }
import ./svg
import ./symbols { Weight }
import ./tunnel { Tunnel }

pub const symbol_radius = 1.5

// A fracture whose trace crosses a sheet, wherever it was measured.
pub data Crossing { reading: Reading, group: Group, piece: Piece }

pub fn Crossing.weight(self) -> Weight {
  if @reading.is_fault { :heavy } else { :thin }
}

// Returns where the fracture was measured, if that's on this sheet.
pub fn Crossing.measured_spot(self, sheet: Sheet) -> Spot? {
  if not sheet.drawn.has(@reading.chainage) { return none }
  sheet.place(Point { chainage: @reading.chainage, offset: @reading.offset })
}

pub fn draw(sheet: Sheet, tunnel: Tunnel, crossings: [Crossing]) -> Html {
  trimmed = trimmed_at_face(sheet, tunnel.face, crossings)

  // Where other dots are over the frame, a fault's have to be too, to stay in front of them.
  thin = draw_layers(sheet, tunnel.face, crossings, trimmed, :thin, raise_dots: false)
  heavy =
    draw_layers(sheet, tunnel.face, crossings, trimmed, :heavy, raise_dots: thin.dots_over != "")

  // Faults go in front, except that no dots may hide or break a solid line. Of lines of one weight,
  // dashes come first too, so that their clearings can't cut a gap in an observation.
  var drawing = Html.join([
    frame.draw(sheet, tunnel, Html.join([thin.dots_under, heavy.dots_under])),
    thin.dots_over,
    thin.dashed,
    heavy.dots_over,
    thin.solid,
    heavy.dashed,
    heavy.solid,
  ])
  for crossing in crossings {
    if crossing.measured_spot(sheet) is some(spot) {
      drawing.add(symbols.marker(crossing.group, spot, symbol_radius))
    }
  }

  drawing
}

// The traces of one weight. Dots go under the strip's outline and the face, unless that would hide
// a row of them.
type Layers { dots_under: Html = "", dots_over: Html = "", dashed: Html = "", solid: Html = "" }

fn draw_layers(
  sheet: Sheet,
  face: Millimeters,
  crossings: [Crossing],
  trimmed: Set<Size>,
  weight: Weight,
  raise_dots: Bool,
) -> Layers {
  var layers = Layers {}, short = List<ShortLines>(), is_any_over = raise_dots
  for at, crossing in crossings {
    if crossing.weight() != weight { continue }
    var dotted = sheet.lines(crossing.piece.inferred)
    if weight == :heavy
        and draw_short(sheet, face, crossing, dotted.filter(line => dots.is_short(line)))
          is some(lines) {
      short.push(lines)
      dotted.retain(line => not dots.is_short(line))
    }

    is_over = raise_dots or runs_along_edge(sheet, face, crossing.piece.inferred)
    is_any_over = is_any_over or is_over
    layers.add_dots(draw_inferred(crossing, dotted), is_over)
    layers.dashed.add(draw_predicted(sheet, crossing, trimmed.has(at)))
    layers.solid.add(draw_observed(sheet, crossing))
  }

  // A fault's short line can't spare a dot, so it goes in front of longer ones, and of the face's
  // line if its dot is in that.
  for lines in short.sorted_by(its => -its.shortest) {
    layers.add_dots(lines.drawing, is_any_over or lines.is_in_face)
  }

  layers
}

fn Layers.add_dots(edit self, drawing: Html, is_over: Bool) {
  if is_over { @dots_over.add(drawing) } else { @dots_under.add(drawing) }
}

// Dashes near the face overlap dug rock, where nothing may clear them away. So this returns the
// predictions that have to stop at the face, since they'd fill a gap that's drawn over them there.
fn trimmed_at_face(sheet: Sheet, face: Millimeters, crossings: [Crossing]) -> Set<Size> {
  var trimmed = Set<Size>(), gap_rows = Set<Int>()
  if not sheet.drawn.has(face) { return trimmed }

  for weight in [Weight.heavy, :thin] {
    for at, crossing in reverse crossings {
      if crossing.weight() != weight { continue }
      var own_rows = List<Int>()
      for line in sheet.lines(crossing.piece.predicted) {
        (length, limit) = (geometry.length(line), sheet.x(face) + weight.dash_width / 2.0)
        if rows_before(limit, line, 0.0, length).any(row => gap_rows.has(row)) { trimmed.add(at) }
        for gap in symbols.gaps(length, weight) {
          rows = rows_before(limit, line, gap.from, gap.to)
          if gap == symbols.extra_gap(length, weight) and not rows.is_empty() { trimmed.add(at) }
          own_rows += rows
        }
      }

      gap_rows.extend(own_rows)
    }
  }

  trimmed
}

// Returns the whole millimeters down the paper around which a stretch of a line is left of `x`.
fn rows_before(x: F64, line: [Spot], from: F64, to: F64) -> List<Int> {
  var rows = List<Int>()
  for spot in geometry.spots_between(line, from, to, geometry.whole_part(2.0 * (to - from)) + 2) {
    if spot.x < x {
      rows += [geometry.whole_part(spot.y), geometry.whole_part(spot.y) + 1]
    }
  }

  rows
}

// A trace runs along the face or the outline if it's within half a millimeter of it for 3 mm.
fn runs_along_edge(sheet: Sheet, face: Millimeters, segments: [Segment]) -> Bool {
  margin = sheet.scale / 2
  var near = segments.filter(segment => {
    min(segment.start.offset.abs(), segment.end.offset.abs()) >= sheet.foot - margin
  })

  for edge in [sheet.drawn.from, min(sheet.drawn.to, face)] {
    band = Span { from: edge - margin, to: edge + margin }
    near += segments.filter_map(segment => segment.clip(band))
  }

  near.sum(part => part.length()) >= F64(3 * sheet.scale)
}

fn draw_inferred(crossing: Crossing, lines: [List<Spot>]) -> Html {
  if lines.is_empty() { return "" }
  path = path_through(lines)
  line = symbols.inferred_line(path, crossing.group, crossing.weight())
  Html.join([
    symbols.clearing_for_dots(path, crossing.weight()),
    with_title(crossing.reading, line),
  ])
}

// The short inferred lines of one fault. Each is a path of its own, so that its dots can be placed.
type ShortLines { drawing: Html, shortest: F64, is_in_face: Bool = false }

fn draw_short(
  sheet: Sheet,
  face: Millimeters,
  fault: Crossing,
  lines: [List<Spot>],
) -> ShortLines? {
  var short = ShortLines {
    shortest: try lines.map(line => geometry.length(line)).min(),
    drawing: symbols.clearing_for_dots(path_through(lines), :heavy),
  }

  for line in lines {
    distance = dots.clearest(sheet, face, fault.piece, line)
    dotted = symbols.inferred_line(svg.through(line), fault.group, :heavy, distance)
    short.drawing.add(with_title(fault.reading, dotted))
    has_room = geometry.length(line) > 2.0 * dots.clearance
    if has_room and geometry.spot_along(line, distance).x > sheet.x(face) - 0.5 {
      short.is_in_face = true
    }
  }

  short
}

fn draw_predicted(sheet: Sheet, crossing: Crossing, is_trimmed: Bool) -> Html {
  if crossing.piece.predicted.is_empty() { return "" }
  path = path_of(sheet, crossing.piece.predicted)
  line = symbols.predicted_line(path, crossing.group, crossing.weight())
  var drawing = Html.join([
    symbols.clearing(path, crossing.weight()),
    with_title(crossing.reading, line, is_trimmed),
  ])
  for spots in sheet.lines(crossing.piece.predicted) {
    gap = symbols.extra_gap(geometry.length(spots), crossing.weight()) else continue
    cut = svg.through(geometry.spots_between(spots, gap.from, gap.to, 3))
    drawing.add(symbols.clearing(cut, crossing.weight()))
  }

  drawing
}

fn draw_observed(sheet: Sheet, crossing: Crossing) -> Html {
  if crossing.piece.observed.is_empty() { return "" }
  path = path_of(sheet, crossing.piece.observed)
  with_title(crossing.reading, symbols.observed_line(path, crossing.group, crossing.weight()))
}

fn with_title(reading: Reading, line: Html, is_trimmed: Bool = false) -> Html {
  inside: Html = "<title>{reading.id} {reading.orientation.notation()}</title>\n{line}"
  if is_trimmed {
    return "<g class='fracture' clip-path='url(#undug)'>{inside}</g>\n"
  }

  "<g class='fracture'>{inside}</g>\n"
}

fn path_of(sheet: Sheet, segments: [Segment]) -> Text { path_through(sheet.lines(segments)) }

fn path_through(lines: [List<Spot>]) -> Text { lines.map(line => svg.through(line)).join("") }
