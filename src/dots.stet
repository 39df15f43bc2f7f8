// Places a fault's dots. They're so far apart that a short line may have only one, which is lost if
// it runs into the fault's solid part or its dashes.
import ./geometry { Spot }
import ./layout { Sheet }
import ./lengths { Millimeters }
import ./lining { Segment }
import ./pieces { Piece }
import ./symbols { Weight }

const spacing = symbols.dot_spacing(Weight.heavy)

// A dot stands clear of whatever is this far from its middle.
pub const clearance = 1.2

// A line that's longer than this has two clear dots, however they fall.
pub fn is_short(line: [Spot]) -> Bool { geometry.length(line) < 3.0 * spacing }

// Returns how far along one of a piece's inferred lines each dot is. There's always at least one.
pub fn distances(sheet: Sheet, face: Millimeters, piece: Piece, line: [Spot]) -> List<F64> {
  first = if is_short(line) { clearest(sheet, face, piece, line).floor_mod(spacing) } else { 0.0 }
  count = geometry.whole_part((geometry.length(line) - first) / spacing) + 1
  List.filled_by(count, at => first + F64(at) * spacing)
}

// Returns how far along a line a dot is clearest of the rest of its trace, and then of the frame.
// Of equal places it takes the first, so dots only leave their usual ones if they have to.
pub fn clearest(sheet: Sheet, face: Millimeters, piece: Piece, line: [Spot]) -> F64 {
  // A dot at the very end could be rounded off the line.
  length = geometry.length(line)
  last = max(length - 0.1, 0.0)
  var places: List<F64> = [0.0, spacing, 2.0 * spacing, last, length / 2.0]
  places += List.filled_by(20, step => length * F64(step) / 20.0)
  places.retain(distance => distance <= last)

  rest = piece.observed + piece.predicted
  places.max_by(distance => {
    dot = geometry.spot_along(line, distance)
    (room_from_trace(sheet, rest, dot), room_in_frame(sheet, face, dot))
  }) else panic("a line has a start")
}

fn room_from_trace(sheet: Sheet, segments: [Segment], dot: Spot) -> F64 {
  var room = clearance
  for segment in segments {
    room =
      min(room, geometry.distance_to(dot, sheet.place(segment.start), sheet.place(segment.end)))
  }

  room
}

// The frame is the strip's outline and the face.
fn room_in_frame(sheet: Sheet, face: Millimeters, dot: Spot) -> F64 {
  dug = sheet.dug(face)
  margins = (dot - dug.corner).min(dug.opposite - dot)
  min(min(margins.x, margins.y), clearance)
}
