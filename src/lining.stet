// Exact geometry on the unrolled lining.
import ./lengths { Millimeters }

pub data Point { chainage: Millimeters, offset: Millimeters }

// A straight piece of a trace. It may run either way along the tunnel, or straight across it.
pub data Segment { start: Point, end: Point }

// A stretch of the tunnel, including both of its ends.
pub data Span { from: Millimeters, to: Millimeters } where from <= to

// The stretch that has every chainage.
pub const everywhere = Span { from: -lengths.longest, to: lengths.longest }

pub fn Span.has(self, chainage: Millimeters) -> Bool { @from <= chainage <= @to }

pub fn Span.meets(self, other: Span) -> Bool { @from <= other.to and other.from <= @to }

pub fn Segment.span(self) -> Span {
  Span { from: min(@start.chainage, @end.chainage), to: max(@start.chainage, @end.chainage) }
}

// Returns the length along the lining, in millimeters.
pub fn Segment.length(self) -> F64 {
  F64(@end.chainage - @start.chainage).hypot(F64(@end.offset - @start.offset))
}

// Returns the part of the segment that's within `span`, which may be a single point.
pub fn Segment.clip(self, span: Span) -> Segment? {
  // It keeps all that's within the span, and nothing else.
  claim every chainage: Millimeters {
    (result is some(part) and covers(part, chainage))
      == (covers(self, chainage) and span.from <= chainage <= span.to)
  }

  claim if result is some(part) { is_on_line(part.start, self) and is_on_line(part.end, self) }

  // An end that's within the span stays where it is.
  claim if span.has(@start.chainage) { result is some(part) and part.start == @start }
  claim if span.has(@end.chainage) { result is some(part) and part.end == @end }

  // Where it's cut doesn't depend on which side of the cut is kept.
  claim every point: Point {
    if is_at_an_end(point, span) {
      (result is some(part) and ends_at(part, point)) == crosses_at(self, point)
    }
  }

  if not @span().meets(span) { return none }
  Segment { start: @pulled_into(span, @start), end: @pulled_into(span, @end) }
}

pub spec fn covers(segment: Segment, chainage: Int) -> Bool {
  segment.start.chainage <= chainage <= segment.end.chainage
    or segment.end.chainage <= chainage <= segment.start.chainage
}

pub spec fn is_at_an_end(point: Point, span: Span) -> Bool {
  point.chainage == span.from or point.chainage == span.to
}

pub spec fn ends_at(segment: Segment, point: Point) -> Bool {
  segment.start == point or segment.end == point
}

// The point is one of the segment's ends, or is where a cut between them falls.
pub spec fn crosses_at(segment: Segment, point: Point) -> Bool {
  (start, end) = (segment.start, segment.end)
  if point.chainage == start.chainage or point.chainage == end.chainage {
    return ends_at(segment, point)
  }

  covers(segment, point.chainage)
    and point.offset
      == start.offset
        + (end.offset - start.offset) * (point.chainage - start.chainage)
          / (end.chainage - start.chainage)
}

// The point is no more than a millimeter to the side of the segment's line.
pub spec fn is_on_line(point: Point, segment: Segment) -> Bool {
  (start, end) = (segment.start, segment.end)
  run = end.chainage - start.chainage
  (
    (point.offset - start.offset) * run
      - (end.offset - start.offset) * (point.chainage - start.chainage)
  ).abs() <= run.abs()
}

fn Segment.pulled_into(self, span: Span, end: Point) -> Point {
  if span.has(end.chainage) { end } else { @point_at(end.chainage.clamp(span.from, span.to)) }
}

// The parts on both sides of a cut get their end from this one call, so they round it alike.
fn Segment.point_at(self, chainage: Millimeters) -> Point {
  (run, rise) = (@end.chainage - @start.chainage, @end.offset - @start.offset)
  Point { chainage, offset: @start.offset + Int(i128(rise) * (chainage - @start.chainage) / run) }
}

test "a segment is clipped at both ends, whichever way it runs" {
  (near, far) = (Point { chainage: 0, offset: 100 }, Point { chainage: 100, offset: -100 })
  (entry, exit) = (Point { chainage: 25, offset: 50 }, Point { chainage: 60, offset: -20 })
  span = Span { from: 25, to: 60 }
  expect Segment { start: near, end: far }.clip(span) == Segment { start: entry, end: exit }
  expect Segment { start: far, end: near }.clip(span) == Segment { start: exit, end: entry }
  expect Segment { start: near, end: near }.clip(span) is none
}
