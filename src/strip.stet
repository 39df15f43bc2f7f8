// Draws a sheet's strip, with the traces on it.
import markup
import ./crossing { Crossing }
import ./dashes
import ./dots
import ./frame
import ./geometry { Spot }
import ./layout { Sheet }
import ./lengths { Millimeters }
import ./lining { Segment, Span }
import ./svg
import ./symbols { Weight }
import ./tunnel { Tunnel }

pub const symbol_radius = 1.5

pub fn draw(sheet: Sheet, tunnel: Tunnel, crossings: [Crossing]) -> Html {
  dashed = dashes.draw(sheet, tunnel.face, crossings)

  // Where other dots are over the frame, a fault's have to be too, to stay in front of them.
  thin = draw_layers(sheet, tunnel.face, crossings, :thin, raise_dots: false)
  heavy = draw_layers(sheet, tunnel.face, crossings, :heavy, raise_dots: thin.dots_over != "")

  // Faults go in front, except that no dots may hide or break a solid line. Of lines of one weight,
  // dashes come first too, so that their clearings can't cut a gap in an observation.
  var drawing = Html.join([
    frame.draw(sheet, tunnel, Html.join([thin.dots_under, heavy.dots_under])),
    thin.dots_over,
    dashed.joints,
    heavy.dots_over,
    thin.solid,
    dashed.faults,
    heavy.solid,
  ])
  for crossing in crossings {
    if crossing.measured_spot(sheet) is some(spot) {
      drawing.add(symbols.marker(crossing.group, spot, symbol_radius))
    }
  }

  drawing
}

// The traces of one weight. Dots go under the strip's outline and the face, unless that would hide
// a row of them.
type Layers { dots_under: Html = "", dots_over: Html = "", solid: Html = "" }

fn draw_layers(
  sheet: Sheet,
  face: Millimeters,
  crossings: [Crossing],
  weight: Weight,
  raise_dots: Bool,
) -> Layers {
  var layers = Layers {}, short = List<ShortLines>(), is_any_over = raise_dots
  for crossing in crossings {
    if crossing.weight() != weight { continue }
    var dotted = sheet.lines(crossing.piece.inferred)
    if weight == :heavy
        and draw_short(sheet, face, crossing, dotted.filter(line => dots.is_short(line)))
          is some(lines) {
      short.push(lines)
      dotted.retain(line => not dots.is_short(line))
    }

    is_over = raise_dots or runs_along_edge(sheet, face, crossing.piece.inferred)
    is_any_over = is_any_over or is_over
    layers.add_dots(draw_inferred(crossing, dotted), is_over)
    layers.solid.add(draw_observed(sheet, crossing))
  }

  // A fault's short line can't spare a dot, so it goes in front of longer ones, and of the face's
  // line if its dot is in that.
  for lines in short.sorted_by(its => -its.shortest) {
    layers.add_dots(lines.drawing, is_any_over or lines.is_in_face)
  }

  layers
}

fn Layers.add_dots(edit self, drawing: Html, is_over: Bool) {
  if is_over { @dots_over.add(drawing) } else { @dots_under.add(drawing) }
}

// A trace runs along the face or the outline if it's within half a millimeter of it for 3 mm.
fn runs_along_edge(sheet: Sheet, face: Millimeters, segments: [Segment]) -> Bool {
  margin = sheet.scale / 2
  var near = segments.filter(segment => {
    min(segment.start.offset.abs(), segment.end.offset.abs()) >= sheet.foot - margin
  })

  for edge in [sheet.drawn.from, min(sheet.drawn.to, face)] {
    band = Span { from: edge - margin, to: edge + margin }
    near += segments.filter_map(segment => segment.clip(band))
  }

  near.sum(part => part.length()) >= F64(3 * sheet.scale)
}

fn draw_inferred(crossing: Crossing, lines: [List<Spot>]) -> Html {
  if lines.is_empty() { return "" }
  path = svg.through_each(lines)
  line = symbols.inferred_line(path, crossing.group, crossing.weight())
  Html.join([symbols.clearing_for_dots(path, crossing.weight()), crossing.titled(line)])
}

// The short inferred lines of one fault. Each is a path of its own, so that its dots can be placed.
type ShortLines { drawing: Html, shortest: F64, is_in_face: Bool = false }

fn draw_short(
  sheet: Sheet,
  face: Millimeters,
  fault: Crossing,
  lines: [List<Spot>],
) -> ShortLines? {
  var short = ShortLines {
    shortest: try lines.map(line => geometry.length(line)).min(),
    drawing: symbols.clearing_for_dots(svg.through_each(lines), :heavy),
  }

  for line in lines {
    distance = dots.clearest(sheet, face, fault.piece, line)
    dotted = symbols.inferred_line(svg.through(line), fault.group, :heavy, distance)
    short.drawing.add(fault.titled(dotted))
    has_room = geometry.length(line) > 2.0 * dots.clearance
    if has_room and geometry.spot_along(line, distance).x > sheet.x(face) - 0.5 {
      short.is_in_face = true
    }
  }

  short
}

fn draw_observed(sheet: Sheet, crossing: Crossing) -> Html {
  if crossing.piece.observed.is_empty() { return "" }
  path = svg.through_each(sheet.lines(crossing.piece.observed))
  crossing.titled(symbols.observed_line(path, crossing.group, crossing.weight()))
}
