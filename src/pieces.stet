// Cuts a trace at the ends of a sheet, at the face, and at the ends of the stretch that was seen.
import ./lengths { Millimeters }
import ./lining { Point, Segment, Span, covers, crosses_at, ends_at, is_at_an_end, is_on_line }

// The part of one trace that's on one sheet.
pub type Piece {
  pub readonly observed: List<Segment>,   // in rock that's been dug, and seen there
  pub readonly inferred: List<Segment>,   // in rock that's been dug, but not seen
  pub readonly predicted: List<Segment>,  // beyond the face
}

pub fn Piece.cut(trace: [Segment], sheet: Span, face: Millimeters, seen: Span) -> Piece {
  claim never panics
  claim every segment in result.observed {
    segment.start.chainage <= face and segment.end.chainage <= face
  }

  claim every segment in result.predicted {
    segment.start.chainage >= face and segment.end.chainage >= face
  }

  claim every segment in result.inferred {
    segment.start.chainage <= face and segment.end.chainage <= face
  }

  // Nothing passes for an observation outside the stretch that was seen.
  claim every segment in result.observed {
    seen.from <= segment.start.chainage <= seen.to and seen.from <= segment.end.chainage <= seen.to
  }

  // Nothing within that stretch is inferred, even if it lies in one of its ends.
  claim every segment in result.inferred { is_outside(segment, seen) }
  claim if seen == lining.everywhere { result.inferred.is_empty() }

  // What lies in the face itself can be seen.
  claim every segment in result.predicted {
    segment.start.chainage > face or segment.end.chainage > face
  }

  // Nothing is lost: wherever the trace passes a chainage on the sheet, the piece does too.
  claim every chainage in sheet.from..=sheet.to {
    if passes(trace, chainage) { passes(parts_at(result, chainage, face, seen), chainage) }
  }

  // That holds for each segment, so a trace that passes a chainage twice keeps both branches.
  claim every segment in trace { is_kept(segment, result, sheet, face, seen) }

  // Nothing is made up.
  claim every part in result.observed { comes_from(part, trace, sheet) }
  claim every part in result.inferred { comes_from(part, trace, sheet) }
  claim every part in result.predicted { comes_from(part, trace, sheet) }
  claim result.is_empty() or any segment in trace { segment.span().meets(sheet) }

  // Where the piece meets the sheet's ends depends only on the trace.
  claim every point: Point {
    if is_at_an_end(point, sheet) {
      reaches(result, point) == any segment in trace { crosses_at(segment, point) }
    }
  }

  var piece = Piece { observed: [], inferred: [], predicted: [] }
  for at, segment in trace {
    // The right side doesn't mention the sheet, which is why two neighbors agree on their edge.
    invariant every point: Point {
      if is_at_an_end(point, sheet) {
        reaches(piece, point) == any done in trace[..at] { crosses_at(done, point) }
      }
    }

    invariant every done in trace[..at] { is_kept(done, piece, sheet, face, seen) }
    invariant every part in piece.observed { comes_from(part, trace, sheet) }
    invariant every part in piece.inferred { comes_from(part, trace, sheet) }
    invariant every part in piece.predicted { comes_from(part, trace, sheet) }

    if observed_part(segment, sheet, face, seen) is some(part) { piece.observed.push(part) }
    if predicted_part(segment, sheet, face) is some(part) { piece.predicted.push(part) }

    // The parts stay in the trace's order, so that those which meet are drawn as one line.
    (early, late) =
      (part_before(segment, sheet, face, seen), part_after(segment, sheet, face, seen))
    is_forward = segment.start.chainage <= segment.end.chainage
    (first, second) = if is_forward { (early, late) } else { (late, early) }
    if first is some(part) { piece.inferred.push(part) }
    if second is some(part) { piece.inferred.push(part) }
  }

  piece
}

// Returns the parts that have to show the trace at a chainage.
spec fn parts_at(piece: Piece, chainage: Int, face: Millimeters, seen: Span) -> [Segment] {
  if chainage > face { return piece.predicted }
  if seen.from <= chainage <= seen.to { piece.observed } else { piece.inferred }
}

// The segment leads away from the span, which it touches with one end at most.
spec fn is_outside(segment: Segment, span: Span) -> Bool {
  (start, end) = (segment.start.chainage, segment.end.chainage)
  (max(start, end) <= span.from and min(start, end) < span.from)
    or (min(start, end) >= span.to and max(start, end) > span.to)
}

spec fn passes(segments: [Segment], chainage: Int) -> Bool {
  any segment in segments { covers(segment, chainage) }
}

// A segment that runs straight across the tunnel is never cut, so its only part is itself.
spec fn lies_along(part: Segment, whole: Segment) -> Bool {
  covers(whole, part.start.chainage)
    and covers(whole, part.end.chainage)
    and is_on_line(part.start, whole)
    and is_on_line(part.end, whole)
    and if whole.start.chainage == whole.end.chainage { part == whole }
}

spec fn comes_from(part: Segment, trace: [Segment], sheet: Span) -> Bool {
  sheet.has(part.start.chainage)
    and sheet.has(part.end.chainage)
    and any whole in trace { lies_along(part, whole) }
}

spec fn is_kept(whole: Segment, piece: Piece, sheet: Span, face: Millimeters, seen: Span) -> Bool {
  every chainage in sheet.from..=sheet.to {
    if covers(whole, chainage) {
      parts = parts_at(piece, chainage, face, seen)
      any part in parts { covers(part, chainage) and lies_along(part, whole) }
    }
  }
}

fn observed_part(segment: Segment, sheet: Span, face: Millimeters, seen: Span) -> Segment? {
  part_between(segment, max(sheet.from, seen.from), min(min(sheet.to, face), seen.to))
}

// Returns the part in dug rock that comes before the stretch that was seen.
fn part_before(segment: Segment, sheet: Span, face: Millimeters, seen: Span) -> Segment? {
  if max(sheet.from, segment.span().from) >= seen.from { return none }
  part_between(segment, sheet.from, min(min(sheet.to, face), seen.from))
}

// Returns the part in dug rock that comes after the stretch that was seen.
fn part_after(segment: Segment, sheet: Span, face: Millimeters, seen: Span) -> Segment? {
  dug_to = min(sheet.to, face)
  if min(dug_to, segment.span().to) <= seen.to { return none }
  part_between(segment, max(sheet.from, seen.to), dug_to)
}

fn part_between(segment: Segment, from: Millimeters, to: Millimeters) -> Segment? {
  if from > to { none } else { segment.clip(Span { from, to }) }
}

fn predicted_part(segment: Segment, sheet: Span, face: Millimeters) -> Segment? {
  if min(sheet.to, segment.span().to) <= face { return none }
  segment.clip(Span { from: max(sheet.from, face), to: sheet.to })
}

pub fn Piece.is_empty(self) -> Bool {
  @observed.is_empty() and @inferred.is_empty() and @predicted.is_empty()
}

pub spec fn reaches(piece: Piece, point: Point) -> Bool {
  piece.observed.any(part => ends_at(part, point))
    or piece.inferred.any(part => ends_at(part, point))
    or piece.predicted.any(part => ends_at(part, point))
}

// Two neighboring sheets have a trace at just the same points of the edge that they share.
pub proof fn traces_continue(
  trace: [Segment],
  sheet: Span,
  next: Span,
  face: Millimeters,
  seen: Span,
  point: Point,
) {
  require sheet.to == next.from, point.chainage == sheet.to

  claim reaches(Piece.cut(trace, sheet, face, seen), point)
    == reaches(Piece.cut(trace, next, face, seen), point)
}
