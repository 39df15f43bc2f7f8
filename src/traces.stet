// Finds a fracture's *trace*: the curve along which it cuts the lining.
import vectors { Vec3 }
import ./lengths { Millimeters, nearest }
import ./lining { Point, Segment, Span }
import ./readings { Reading }
import ./section { Section }
import ./tunnel { Tunnel }

// A plane whose angle to the tunnel's axis is below this, in radians, runs along it. The angle and
// the distance below are only there to absorb the rounding of a pole.
const parallel_angle = 1e-8

// A point that's nearer to a plane than this, in millimeters, is on it.
const touching_distance = 1e-3

// A place around the cross section where the fracture was measured, and its signed distance from
// the fracture's plane.
type Sample { offset: Millimeters, distance: F64 }

fn Sample.touches(self) -> Bool { @distance.abs() < touching_distance }

// Returns the part of the trace that's within `span`, in order from the left foot to the right.
// It may have gaps.
pub fn trace_of(reading: Reading, tunnel: Tunnel, span: Span) -> List<Segment> {
  endless = trace_of_plane(reading, tunnel, span)
  :disc(diameter) = reading.persistence else return endless
  center = in_space(Point { chainage: reading.chainage, offset: reading.offset }, tunnel.section)
  endless.filter_map(segment => part_near(segment, center, F64(diameter) / 2.0, tunnel.section))
}

// Returns a point of the lining as the tunnel's own (right, up, forward).
fn in_space(point: Point, section: Section) -> Vec3<F64> {
  Vec3.of(section.position(point.offset), F64(point.chainage))
}

// Returns the part of a segment that's within `radius` of `center`. A segment lies on one facet, so
// it's straight in space too.
fn part_near(segment: Segment, center: Vec3<F64>, radius: F64, section: Section) -> Segment? {
  (start, end) =
    (in_space(segment.start, section) - center, in_space(segment.end, section) - center)
  if max(start.length(), end.length()) <= radius { return segment }

  // The segment's line is within the radius for the same distance on each side of its nearest
  // point.
  (along, length) = (try (end - start).normalize(), (end - start).length())
  to_nearest = -start.dot(along)
  spare = radius * radius - (start + along * to_nearest).length_squared()
  if spare < 0.0 { return none }
  (entry, exit) = (max(to_nearest - spare.sqrt(), 0.0), min(to_nearest + spare.sqrt(), length))
  if entry > exit { return none }

  part = Segment {
    start: point_along(segment, entry / length),
    end: point_along(segment, exit / length),
  }

  if part.start == part.end { none } else { part }
}

fn point_along(segment: Segment, share: F64) -> Point {
  Point {
    chainage: between(segment.start.chainage, segment.end.chainage, share),
    offset: between(segment.start.offset, segment.end.offset, share),
  }
}

fn trace_of_plane(reading: Reading, tunnel: Tunnel, span: Span) -> List<Segment> {
  normal = tunnel.to_local(reading.orientation.pole().vector())
  measured = tunnel.section.position(reading.offset)

  // With a corner at the measured point, the trace goes exactly through it.
  var offsets = tunnel.section.facet_edges()
  offsets.insert(offsets.partition_point(offset => offset < reading.offset), reading.offset)
  offsets.dedup()
  samples = offsets.map(offset => {
    Sample { offset, distance: normal.xy().dot(tunnel.section.position(offset) - measured) }
  })

  if normal.z.abs() < parallel_angle {
    return parallel_offsets(samples, reading.offset).map(offset => Segment {
      start: Point { chainage: span.from, offset },
      end: Point { chainage: span.to, offset },
    })
  }

  cuts = samples.map(sample => {
    Cut { chainage: F64(reading.chainage) - sample.distance / normal.z, offset: sample.offset }
  })

  var segments = List<Segment>()
  for at in 1..cuts.size {
    if part_within(cuts[at - 1], cuts[at], span) is some(segment) { segments.push(segment) }
  }

  segments
}

// A plane that runs along the tunnel cuts every cross section at the same places.
fn parallel_offsets(samples: [Sample], measured: Millimeters) -> List<Millimeters> {
  var offsets = List<Millimeters>()

  // A plane that lies in a wall has no one trace there, so a line through its reading stands in.
  for run in samples.split_where(sample => not sample.touches()) {
    if run.is_empty() { continue }
    offsets.push(
      if run.any(sample => sample.offset == measured) { measured } else { run[0].offset }
    )
  }

  for at in 1..samples.size {
    (left, right) = (samples[at - 1], samples[at])
    if left.touches() or right.touches() or left.distance * right.distance > 0.0 { continue }
    share = left.distance / (left.distance - right.distance)
    offsets.push(between(left.offset, right.offset, share))
  }

  offsets.sorted()
}

// Where the plane cuts the line along the tunnel at one offset. For a plane that nearly runs along
// the tunnel, that may be too far away for a Point.
type Cut { chainage: F64, offset: Millimeters }

fn part_within(left: Cut, right: Cut, span: Span) -> Segment? {
  if max(left.chainage, right.chainage).round() < F64(span.from) { return none }
  if min(left.chainage, right.chainage).round() > F64(span.to) { return none }
  Segment { start: left.pulled_into(span, right), end: right.pulled_into(span, left) }
}

fn Cut.pulled_into(self, span: Span, toward: Cut) -> Point {
  rounded = @chainage.round()
  inside = rounded.clamp(F64(span.from), F64(span.to))
  if inside == rounded { return Point { chainage: nearest(inside), offset: @offset } }
  share = (inside - rounded) / (toward.chainage.round() - rounded)
  Point { chainage: nearest(inside), offset: between(@offset, toward.offset, share) }
}

fn between(from: Millimeters, to: Millimeters, share: F64) -> Millimeters {
  from + nearest(F64(to - from) * share)
}
