// Cuts a trace at the ends of a sheet, and at the face.
import ./lengths { Millimeters }
import ./lining { Point, Segment, Span, covers, crosses_at, ends_at, is_at_an_end, is_on_line }

// The part of one trace that's on one sheet.
pub type Piece {
  pub readonly observed: List<Segment>,   // in rock that's been dug
  pub readonly predicted: List<Segment>,  // beyond the face
}

pub fn Piece.cut(trace: [Segment], sheet: Span, face: Millimeters) -> Piece {
  claim never panics
  claim every segment in result.observed {
    segment.start.chainage <= face and segment.end.chainage <= face
  }

  claim every segment in result.predicted {
    segment.start.chainage >= face and segment.end.chainage >= face
  }

  // What lies in the face itself can be seen.
  claim every segment in result.predicted {
    segment.start.chainage > face or segment.end.chainage > face
  }

  // Nothing is lost: wherever the trace passes a chainage on the sheet, the piece does too.
  claim every chainage in sheet.from..=sheet.to {
    if passes(trace, chainage) {
      passes(if chainage <= face { result.observed } else { result.predicted }, chainage)
    }
  }

  // That holds for each segment, so a trace that passes a chainage twice keeps both branches.
  claim every segment in trace { is_kept(segment, result, sheet, face) }

  // Nothing is made up.
  claim every part in result.observed { comes_from(part, trace, sheet) }
  claim every part in result.predicted { comes_from(part, trace, sheet) }
  claim result.is_empty() or any segment in trace { segment.span().meets(sheet) }

  // Where the piece meets the sheet's ends depends only on the trace.
  claim every point: Point {
    if is_at_an_end(point, sheet) {
      reaches(result, point) == any segment in trace { crosses_at(segment, point) }
    }
  }

  var piece = Piece { observed: [], predicted: [] }
  for at, segment in trace {
    // The right side doesn't mention the sheet, which is why two neighbors agree on their edge.
    invariant every point: Point {
      if is_at_an_end(point, sheet) {
        reaches(piece, point) == any done in trace[..at] { crosses_at(done, point) }
      }
    }

    invariant every done in trace[..at] { is_kept(done, piece, sheet, face) }
    invariant every part in piece.observed { comes_from(part, trace, sheet) }
    invariant every part in piece.predicted { comes_from(part, trace, sheet) }

    if observed_part(segment, sheet, face) is some(part) { piece.observed.push(part) }
    if predicted_part(segment, sheet, face) is some(part) { piece.predicted.push(part) }
  }

  piece
}

spec fn passes(segments: [Segment], chainage: Int) -> Bool {
  any segment in segments { covers(segment, chainage) }
}

// A segment that runs straight across the tunnel is never cut, so its only part is itself.
spec fn lies_along(part: Segment, whole: Segment) -> Bool {
  covers(whole, part.start.chainage)
    and covers(whole, part.end.chainage)
    and is_on_line(part.start, whole)
    and is_on_line(part.end, whole)
    and if whole.start.chainage == whole.end.chainage { part == whole }
}

spec fn comes_from(part: Segment, trace: [Segment], sheet: Span) -> Bool {
  sheet.has(part.start.chainage)
    and sheet.has(part.end.chainage)
    and any whole in trace { lies_along(part, whole) }
}

spec fn is_kept(whole: Segment, piece: Piece, sheet: Span, face: Millimeters) -> Bool {
  every chainage in sheet.from..=sheet.to {
    if covers(whole, chainage) {
      parts = if chainage <= face { piece.observed } else { piece.predicted }
      any part in parts { covers(part, chainage) and lies_along(part, whole) }
    }
  }
}

fn observed_part(segment: Segment, sheet: Span, face: Millimeters) -> Segment? {
  if face < sheet.from { return none }
  segment.clip(Span { from: sheet.from, to: min(sheet.to, face) })
}

fn predicted_part(segment: Segment, sheet: Span, face: Millimeters) -> Segment? {
  if min(sheet.to, segment.span().to) <= face { return none }
  segment.clip(Span { from: max(sheet.from, face), to: sheet.to })
}

pub fn Piece.is_empty(self) -> Bool { @observed.is_empty() and @predicted.is_empty() }

pub spec fn reaches(piece: Piece, point: Point) -> Bool {
  piece.observed.any(part => ends_at(part, point))
    or piece.predicted.any(part => ends_at(part, point))
}

// Two neighboring sheets have a trace at just the same points of the edge that they share.
pub proof fn traces_continue(
  trace: [Segment],
  sheet: Span,
  next: Span,
  face: Millimeters,
  point: Point,
) {
  require sheet.to == next.from, point.chainage == sheet.to

  claim reaches(Piece.cut(trace, sheet, face), point)
    == reaches(Piece.cut(trace, next, face), point)
}
