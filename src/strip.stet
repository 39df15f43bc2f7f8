// Draws the traces on a sheet's strip.
import markup
import ./families { Group }
import ./layout { Sheet }
import ./lining { Point, Segment }
import ./pieces { Piece }
import ./readings { Reading }
import ./svg { Spot }
import ./symbols

// A fracture whose trace crosses a sheet, wherever it was measured.
pub data Crossing { reading: Reading, group: Group, piece: Piece }

// Returns where the fracture was measured, if that's on this sheet.
pub fn Crossing.measured_spot(self, sheet: Sheet) -> Spot? {
  if not sheet.drawn.has(@reading.chainage) { return none }
  sheet.place(Point { chainage: @reading.chainage, offset: @reading.offset })
}

pub fn draw(sheet: Sheet, crossings: [Crossing]) -> Html {
  var drawing = Html.join(crossings.map(crossing => draw_trace(sheet, crossing)))
  for crossing in crossings {
    if crossing.measured_spot(sheet) is some(spot) {
      drawing.add(symbols.marker(crossing.group, spot, 1.5))
    }
  }

  drawing
}

fn draw_trace(sheet: Sheet, crossing: Crossing) -> Html {
  (reading, piece) = (crossing.reading, crossing.piece)
  var lines = List<Html>()
  if not piece.observed.is_empty() {
    lines.push(symbols.observed_line(path_of(sheet, piece.observed), crossing.group))
  }

  if not piece.predicted.is_empty() {
    lines.push(symbols.predicted_line(path_of(sheet, piece.predicted), crossing.group))
  }

  "<g class='fracture'><title>{reading.id} {reading.orientation.notation()}</title>\n{lines}</g>\n"
}

// Segments that meet have to be joined into one line. Dashes start afresh on each line, and most
// segments are shorter than a dash, so a prediction would otherwise come out solid.
fn path_of(sheet: Sheet, segments: [Segment]) -> Text {
  var lines = List<List<Spot>>()
  for at, segment in segments {
    if at == 0 or segments[at - 1].end != segment.start { lines.push([sheet.place(segment.start)]) }
    lines[lines.size - 1].push(sheet.place(segment.end))
  }

  lines.map(line => svg.through(line)).join("")
}
