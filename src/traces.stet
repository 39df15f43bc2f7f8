// Finds a fracture's *trace*: the curve along which its plane cuts the lining.
import ./lengths { Millimeters, nearest }
import ./lining { Point, Segment, Span }
import ./readings { Reading }
import ./tunnel { Tunnel }

// A plane whose angle to the tunnel's axis is below this, in radians, runs along it. The angle and
// the distance below are only there to absorb the rounding of a pole.
const parallel_angle = 1e-8

// A point that's nearer to a plane than this, in millimeters, is on it.
const touching_distance = 1e-3

// A place around the cross section where the fracture was measured, and its signed distance from
// the fracture's plane.
type Sample { offset: Millimeters, distance: F64 }

fn Sample.touches(self) -> Bool { @distance.abs() < touching_distance }

// Returns the part of the trace that's within `span`, in order from the left foot to the right.
pub fn trace_of(reading: Reading, tunnel: Tunnel, span: Span) -> List<Segment> {
  normal = tunnel.to_local(reading.orientation.pole().vector())
  measured = tunnel.section.position(reading.offset)

  // With a corner at the measured point, the trace goes exactly through it.
  var offsets = tunnel.section.facet_edges()
  offsets.insert(offsets.partition_point(offset => offset < reading.offset), reading.offset)
  offsets.dedup()
  samples = offsets.map(offset => {
    Sample { offset, distance: normal.xy().dot(tunnel.section.position(offset) - measured) }
  })

  if normal.z.abs() < parallel_angle {
    return parallel_offsets(samples, reading.offset).map(offset => Segment {
      start: Point { chainage: span.from, offset },
      end: Point { chainage: span.to, offset },
    })
  }

  cuts = samples.map(sample => {
    Cut { chainage: F64(reading.chainage) - sample.distance / normal.z, offset: sample.offset }
  })

  var segments = List<Segment>()
  for at in 1..cuts.size {
    if part_within(cuts[at - 1], cuts[at], span) is some(segment) { segments.push(segment) }
  }

  segments
}

// A plane that runs along the tunnel cuts every cross section at the same places.
fn parallel_offsets(samples: [Sample], measured: Millimeters) -> List<Millimeters> {
  var offsets = List<Millimeters>()

  // A plane that lies in a wall has no one trace there, so a line through its reading stands in.
  for run in samples.split_where(sample => not sample.touches()) {
    if run.is_empty() { continue }
    offsets.push(
      if run.any(sample => sample.offset == measured) { measured } else { run[0].offset }
    )
  }

  for at in 1..samples.size {
    (left, right) = (samples[at - 1], samples[at])
    if left.touches() or right.touches() or left.distance * right.distance > 0.0 { continue }
    share = left.distance / (left.distance - right.distance)
    offsets.push(between(left.offset, right.offset, share))
  }

  offsets.sorted()
}

// Where the plane cuts the line along the tunnel at one offset. For a plane that nearly runs along
// the tunnel, that may be too far away for a Point.
type Cut { chainage: F64, offset: Millimeters }

fn part_within(left: Cut, right: Cut, span: Span) -> Segment? {
  if max(left.chainage, right.chainage).round() < F64(span.from) { return none }
  if min(left.chainage, right.chainage).round() > F64(span.to) { return none }
  Segment { start: left.pulled_into(span, right), end: right.pulled_into(span, left) }
}

fn Cut.pulled_into(self, span: Span, toward: Cut) -> Point {
  rounded = @chainage.round()
  inside = rounded.clamp(F64(span.from), F64(span.to))
  if inside == rounded { return Point { chainage: nearest(inside), offset: @offset } }
  share = (inside - rounded) / (toward.chainage.round() - rounded)
  Point { chainage: nearest(inside), offset: between(@offset, toward.offset, share) }
}

fn between(from: Millimeters, to: Millimeters, share: F64) -> Millimeters {
  from + nearest(F64(to - from) * share)
}
