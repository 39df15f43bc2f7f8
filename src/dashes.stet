// Draws predictions, which are dashed, and works out where their gaps fall.
import markup
import ./crossing { Crossing }
import ./geometry { Spot }
import ./layout { Sheet }
import ./lengths { Millimeters }
import ./svg
import ./symbols { Weight, dash_gap }

// The predictions of the joints, which are thin, and those of the faults.
pub data Layers { joints: Html = "", faults: Html = "" }

pub fn draw(sheet: Sheet, face: Millimeters, crossings: [Crossing]) -> Layers {
  trimmed = trimmed_at_face(sheet, face, crossings)
  var layers = Layers {}
  for at, crossing in crossings {
    edit layer = if crossing.reading.is_fault { layers.faults } else { layers.joints }
    layer.add(draw_prediction(sheet, crossing, stops_at_face: trimmed.has(at)))
  }

  layers
}

fn draw_prediction(sheet: Sheet, crossing: Crossing, stops_at_face: Bool) -> Html {
  if crossing.piece.predicted.is_empty() { return "" }
  (lines, weight) = (sheet.lines(crossing.piece.predicted), crossing.weight())
  path = svg.through_each(lines)
  var drawing = Html.join([
    symbols.clearing(path, weight),
    crossing.titled(symbols.predicted_line(path, crossing.group, weight), stops_at_face),
  ])
  for line in lines {
    gap = extra_gap(geometry.length(line), weight) else continue
    cut = svg.through(geometry.spots_between(line, gap.from, gap.to, 3))
    drawing.add(symbols.clearing(cut, weight))
  }

  drawing
}

// Where a gap begins and ends, as distances along its line.
pub data Gap { from: F64, to: F64 }

// Returns every gap in one line of a prediction. The last may run past the line's end.
pub fn gaps(length: F64, weight: Weight) -> List<Gap> {
  var found = List<Gap>(), from = weight.dash
  if extra_gap(length, weight) is some(gap) { found.push(gap) }
  while from < length {
    found.push(Gap { from, to: from + dash_gap })
    from += weight.dash + dash_gap
  }

  found
}

// A heavy dash is as wide as an observation, and would pass for one if it were alone. So a clearing
// goes over a heavy line that's too short to show a second dash, and cuts its first in two.
fn extra_gap(length: F64, weight: Weight) -> Gap? {
  if weight == :thin or length >= weight.dash + dash_gap + 0.5 { return none }
  third = min(length, weight.dash) / 3.0
  Gap { from: third, to: 2.0 * third }
}

// Dashes near the face overlap dug rock, where nothing may clear them away. So this returns the
// predictions that have to stop at the face, since they'd fill a gap that's drawn over them there.
fn trimmed_at_face(sheet: Sheet, face: Millimeters, crossings: [Crossing]) -> Set<Size> {
  var trimmed = Set<Size>(), gap_rows = Set<Int>()
  if not sheet.drawn.has(face) { return trimmed }

  for weight in [Weight.heavy, :thin] {
    for at, crossing in reverse crossings {
      if crossing.weight() != weight { continue }
      var own_rows = List<Int>()
      for line in sheet.lines(crossing.piece.predicted) {
        (length, limit) = (geometry.length(line), sheet.x(face) + weight.dash_width / 2.0)
        if rows_before(limit, line, 0.0, length).any(row => gap_rows.has(row)) { trimmed.add(at) }
        for gap in gaps(length, weight) {
          rows = rows_before(limit, line, gap.from, gap.to)
          if gap == extra_gap(length, weight) and not rows.is_empty() { trimmed.add(at) }
          own_rows += rows
        }
      }

      gap_rows.extend(own_rows)
    }
  }

  trimmed
}

// Returns the whole millimeters down the paper around which a stretch of a line is left of `x`.
fn rows_before(x: F64, line: [Spot], from: F64, to: F64) -> List<Int> {
  var rows = List<Int>()
  for spot in geometry.spots_between(line, from, to, geometry.whole_part(2.0 * (to - from)) + 2) {
    if spot.x < x {
      rows += [geometry.whole_part(spot.y), geometry.whole_part(spot.y) + 1]
    }
  }

  rows
}
