// Draws a sheet's strip, with the traces on it.
import markup
import ./families { Group }
import ./frame
import ./layout { Sheet }
import ./lengths { Millimeters }
import ./lining { Point, Segment, Span }
import ./pieces { Piece }
import ./readings { Reading }
import ./svg { Spot }
import ./symbols { Weight }
import ./tunnel { Tunnel }

pub const symbol_radius = 1.5

// A fracture whose trace crosses a sheet, wherever it was measured.
pub data Crossing { reading: Reading, group: Group, piece: Piece }

pub fn Crossing.weight(self) -> Weight {
  if @reading.is_fault { :heavy } else { :thin }
}

// Returns where the fracture was measured, if that's on this sheet.
pub fn Crossing.measured_spot(self, sheet: Sheet) -> Spot? {
  if not sheet.drawn.has(@reading.chainage) { return none }
  sheet.place(Point { chainage: @reading.chainage, offset: @reading.offset })
}

pub fn draw(sheet: Sheet, tunnel: Tunnel, crossings: [Crossing]) -> Html {
  // Where other dots are over the frame, a fault's have to be too, to stay in front of them.
  thin = draw_layers(sheet, tunnel.face, crossings, :thin, raise_dots: false)
  heavy = draw_layers(sheet, tunnel.face, crossings, :heavy, raise_dots: thin.dots_over != "")

  // Faults go in front, except that no dots may hide or break a solid line. Of lines of one weight,
  // dashes come first too, so that their clearings can't cut a gap in an observation.
  var drawing = Html.join([
    frame.draw(sheet, tunnel, Html.join([thin.dots_under, heavy.dots_under])),
    thin.dots_over,
    thin.dashed,
    heavy.dots_over,
    thin.solid,
    heavy.dashed,
    heavy.solid,
  ])
  for crossing in crossings {
    if crossing.measured_spot(sheet) is some(spot) {
      drawing.add(symbols.marker(crossing.group, spot, symbol_radius))
    }
  }

  drawing
}

// The traces of one weight. Dots go under the strip's outline and the face, unless that would hide
// a row of them.
type Layers { dots_under: Html = "", dots_over: Html = "", dashed: Html = "", solid: Html = "" }

fn draw_layers(
  sheet: Sheet,
  face: Millimeters,
  crossings: [Crossing],
  weight: Weight,
  raise_dots: Bool,
) -> Layers {
  var layers = Layers {}
  for crossing in crossings {
    if crossing.weight() != weight { continue }
    is_over = raise_dots or runs_along_edge(sheet, face, crossing.piece.inferred)
    edit dots = if is_over { layers.dots_over } else { layers.dots_under }
    dots.add(draw_inferred(sheet, crossing))
    layers.dashed.add(draw_predicted(sheet, crossing))
    layers.solid.add(draw_observed(sheet, crossing))
  }

  layers
}

// A trace runs along the face or the outline if it's within half a millimeter of it for 3 mm.
fn runs_along_edge(sheet: Sheet, face: Millimeters, segments: [Segment]) -> Bool {
  margin = sheet.scale / 2
  var near = segments.filter(segment => {
    min(segment.start.offset.abs(), segment.end.offset.abs()) >= sheet.foot - margin
  })

  for edge in [sheet.drawn.from, min(sheet.drawn.to, face)] {
    band = Span { from: edge - margin, to: edge + margin }
    near += segments.filter_map(segment => segment.clip(band))
  }

  near.sum(part => part.length()) >= F64(3 * sheet.scale)
}

fn draw_inferred(sheet: Sheet, crossing: Crossing) -> Html {
  if crossing.piece.inferred.is_empty() { return "" }
  path = path_of(sheet, crossing.piece.inferred)
  line = symbols.inferred_line(path, crossing.group, crossing.weight())
  Html.join([
    symbols.clearing_for_dots(path, crossing.weight()),
    with_title(crossing.reading, line),
  ])
}

fn draw_predicted(sheet: Sheet, crossing: Crossing) -> Html {
  if crossing.piece.predicted.is_empty() { return "" }
  path = path_of(sheet, crossing.piece.predicted)
  line = symbols.predicted_line(path, crossing.group, crossing.weight())
  var drawing =
    Html.join([symbols.clearing(path, crossing.weight()), with_title(crossing.reading, line)])
  for spots in lines_of(sheet, crossing.piece.predicted) {
    gap = symbols.extra_gap(svg.length(spots), crossing.weight()) else continue
    cut = svg.through(svg.spots_between(spots, gap.from, gap.to, 3))
    drawing.add(symbols.clearing(cut, crossing.weight()))
  }

  drawing
}

fn draw_observed(sheet: Sheet, crossing: Crossing) -> Html {
  if crossing.piece.observed.is_empty() { return "" }
  path = path_of(sheet, crossing.piece.observed)
  with_title(crossing.reading, symbols.observed_line(path, crossing.group, crossing.weight()))
}

fn with_title(reading: Reading, line: Html) -> Html {
  "<g class='fracture'><title>{reading.id} {reading.orientation.notation()}</title>\n{line}</g>\n"
}

fn path_of(sheet: Sheet, segments: [Segment]) -> Text {
  lines_of(sheet, segments).map(line => svg.through(line)).join("")
}

// Segments that meet have to be joined into one line. Dashes start afresh on each line, and most
// segments are shorter than a dash, so a prediction would otherwise come out solid.
pub fn lines_of(sheet: Sheet, segments: [Segment]) -> List<List<Spot>> {
  var lines = List<List<Spot>>()
  for at, segment in segments {
    if at == 0 or segments[at - 1].end != segment.start { lines.push([sheet.place(segment.start)]) }
    lines[lines.size - 1].push(sheet.place(segment.end))
  }

  lines
}
