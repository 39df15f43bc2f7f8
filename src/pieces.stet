// Cuts a trace at the ends of a sheet, and at the face.
import ./lengths { Millimeters }
import ./lining { Point, Segment, Span, covers, crosses_at, ends_at, is_at_an_end }

// The part of one trace that's on one sheet.
pub type Piece {
  pub readonly observed: List<Segment>,   // in rock that's been dug
  pub readonly predicted: List<Segment>,  // beyond the face
}

pub fn Piece.cut(trace: [Segment], sheet: Span, face: Millimeters) -> Piece {
  claim never panics
  claim every segment in result.observed {
    segment.start.chainage <= face and segment.end.chainage <= face
  }

  claim every segment in result.predicted {
    segment.start.chainage >= face and segment.end.chainage >= face
  }

  // What lies in the face itself can be seen.
  claim every segment in result.predicted {
    segment.start.chainage > face or segment.end.chainage > face
  }

  // Nothing is lost: wherever the trace passes a chainage on the sheet, the piece does too.
  claim every chainage in sheet.from..=sheet.to {
    if passes(trace, chainage) {
      passes(if chainage <= face { result.observed } else { result.predicted }, chainage)
    }
  }

  // Where the piece meets the sheet's ends depends only on the trace.
  claim every point: Point {
    if is_at_an_end(point, sheet) {
      reaches(result, point) == any segment in trace { crosses_at(segment, point) }
    }
  }

  var piece = Piece { observed: [], predicted: [] }
  for at, segment in trace {
    invariant every chainage in sheet.from..=sheet.to {
      if passes(trace[..at], chainage) {
        passes(if chainage <= face { piece.observed } else { piece.predicted }, chainage)
      }
    }

    invariant every point: Point {
      if is_at_an_end(point, sheet) {
        reaches(piece, point) == any done in trace[..at] { crosses_at(done, point) }
      }
    }

    if observed_part(segment, sheet, face) is some(part) { piece.observed.push(part) }
    if predicted_part(segment, sheet, face) is some(part) { piece.predicted.push(part) }
  }

  piece
}

spec fn passes(segments: [Segment], chainage: Int) -> Bool {
  any segment in segments { covers(segment, chainage) }
}

fn observed_part(segment: Segment, sheet: Span, face: Millimeters) -> Segment? {
  if face < sheet.from { return none }
  segment.clip(Span { from: sheet.from, to: min(sheet.to, face) })
}

fn predicted_part(segment: Segment, sheet: Span, face: Millimeters) -> Segment? {
  if min(sheet.to, segment.span().to) <= face { return none }
  segment.clip(Span { from: max(sheet.from, face), to: sheet.to })
}

pub fn Piece.is_empty(self) -> Bool { @observed.is_empty() and @predicted.is_empty() }

spec fn reaches(piece: Piece, point: Point) -> Bool {
  piece.observed.any(part => ends_at(part, point))
    or piece.predicted.any(part => ends_at(part, point))
}

// Two neighboring sheets have a trace at just the same points of the edge that they share.
pub proof fn traces_continue(
  trace: [Segment],
  sheet: Span,
  next: Span,
  face: Millimeters,
  point: Point,
) {
  require sheet.to == next.from, point.chainage == sheet.to

  claim reaches(Piece.cut(trace, sheet, face), point)
    == reaches(Piece.cut(trace, next, face), point)
}
