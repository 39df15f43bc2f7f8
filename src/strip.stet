// Draws a sheet's strip, by stacking its frame, its traces and their symbols.
import markup
import ./crossing { Crossing }
import ./dashes
import ./dots
import ./frame
import ./layout { Sheet }
import ./svg
import ./symbols { Weight }
import ./tunnel { Tunnel }

pub const symbol_radius = 1.5

pub fn draw(sheet: Sheet, tunnel: Tunnel, crossings: [Crossing]) -> Html {
  dotted = dots.draw(sheet, tunnel.face, crossings)
  dashed = dashes.draw(sheet, tunnel.face, crossings)

  // Faults go in front, except that no dots may hide or break a solid line. Of lines of one weight,
  // dashes come first too, so that their clearings can't cut a gap in an observation.
  var drawing = Html.join([
    frame.draw(sheet, tunnel, dotted.under_frame),
    dotted.raised_joints,
    dashed.joints,
    dotted.raised_faults,
    solid_lines(sheet, crossings, :thin),
    dashed.faults,
    solid_lines(sheet, crossings, :heavy),
  ])
  for crossing in crossings {
    if crossing.measured_spot(sheet) is some(spot) {
      drawing.add(symbols.marker(crossing.group, spot, symbol_radius))
    }
  }

  drawing
}

fn solid_lines(sheet: Sheet, crossings: [Crossing], weight: Weight) -> Html {
  var drawing: Html = ""
  for crossing in crossings {
    if crossing.weight() != weight or crossing.piece.observed.is_empty() { continue }
    path = svg.through_each(sheet.lines(crossing.piece.observed))
    drawing.add(crossing.titled(symbols.observed_line(path, crossing.group, weight)))
  }

  drawing
}
