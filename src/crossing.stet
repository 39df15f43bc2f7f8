// What one sheet has to show of one fracture.
import markup
import ./families { Group }
import ./geometry { Spot }
import ./layout { Sheet }
import ./lining { Point }
import ./pieces { Piece }
import ./readings { Reading }
import ./symbols { Weight }

// A fracture whose trace crosses a sheet, wherever it was measured.
pub data Crossing { reading: Reading, group: Group, piece: Piece }

pub fn Crossing.weight(self) -> Weight {
  if @reading.is_fault { :heavy } else { :thin }
}

// Returns where the fracture was measured, if that's on this sheet.
pub fn Crossing.measured_spot(self, sheet: Sheet) -> Spot? {
  if not sheet.drawn.has(@reading.chainage) { return none }
  sheet.place(Point { chainage: @reading.chainage, offset: @reading.offset })
}

// Names the fracture that a line belongs to, for a browser to show.
pub fn Crossing.titled(self, line: Html, stops_at_face: Bool = false) -> Html {
  inside: Html = "<title>{@reading.id} {@reading.orientation.notation()}</title>\n{line}"
  if stops_at_face {
    return "<g class='fracture' clip-path='url(#{symbols.undug_clip})'>{inside}</g>\n"
  }

  "<g class='fracture'>{inside}</g>\n"
}
