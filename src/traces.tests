import random
import ./samples { fracture, north_tunnel }
import ./section { Section }

const span = Span { from: 100_000, to: 200_000 }

fn chainage_at(reading: Reading, offset: Int, tunnel: Tunnel) -> Int? {
  corners = trace_of(reading, tunnel, span).flat_map(segment => [segment.start, segment.end])
  corners.first_where(corner => corner.offset == offset)?.chainage
}

// Returns the chainages at the left foot, the crown and the right foot.
fn landmarks(reading: Reading, tunnel: Tunnel) -> List<Int?> {
  [-10_854, 0, 10_854].map(offset => chainage_at(reading, offset, tunnel))
}

fn lines_along(offsets: [Millimeters]) -> List<Segment> {
  offsets.map(offset => Segment {
    start: Point { chainage: 100_000, offset },
    end: Point { chainage: 200_000, offset },
  })
}

test "an upright fracture square to the tunnel goes straight across, even at the span's ends" {
  chainage = each(100_000, 120_000, 200_000)
  expect landmarks(fracture(chainage, 500, each(0.0, 180.0), 90.0), north_tunnel())
    == [chainage, chainage, chainage]
}

test "a fracture that slopes the way of the digging is met first in the roof" {
  expect landmarks(fracture(120_000, 0, 0.0, 45.0), north_tunnel()) == [128_000, 120_000, 128_000]
}

test "a fracture that strikes northeast is met first on the left going north, and on the right going east" {
  reading = fracture(120_000, 0, each(135.0, 315.0), 90.0)
  expect landmarks(reading, north_tunnel()) == [115_000, 120_000, 125_000]
  expect landmarks(reading, Tunnel { ..north_tunnel(), heading: 90.0 })
    == [125_000, 120_000, 115_000]
}

test "a rising tunnel climbs through a flat fracture" {
  expect landmarks(fracture(110_000, 0, 0.0, 0.0), Tunnel { ..north_tunnel(), gradient: 10.0 })
    == [190_000, 110_000, 190_000]
}

test "a fracture that runs along the tunnel makes straight lines" {
  tunnel = north_tunnel()
  expect trace_of(fracture(120_000, 9000, 30.0, 0.0), tunnel, span) == lines_along([-9000, 9000])
  expect trace_of(fracture(120_000, 2000, 90.0, 90.0), tunnel, span) == lines_along([2000])
  expect trace_of(fracture(120_000, 0, 90.0, 45.0), tunnel, span) == lines_along([0, 7854])
}

test "a fracture that only grazes the crown or lies in a wall makes one line" {
  expect trace_of(fracture(120_000, 0, 0.0, 0.0), north_tunnel(), span) == lines_along([0])
  expect trace_of(fracture(120_000, -9000, 270.0, 90.0), north_tunnel(), span)
    == lines_along([-9000])
}

test "a fracture that lies in a horseshoe's wall cuts the arch above it too" {
  section = Section.of(8000, 9000, 1000) else panic("this section has an arch")
  tunnel = Tunnel { ..north_tunnel(), section }
  expect trace_of(fracture(120_000, 11_500, 90.0, 90.0), tunnel, span)
    == lines_along([4637, 11_500])
}

test "a fracture in a horseshoe's wall cuts the arch even just on the edge of a facet" {
  section = Section.of(5350, 4150, 1000) else panic("this section has an arch")
  tunnel = Tunnel { ..north_tunnel(), section }
  expect trace_of(fracture(120_000, 5200, 90.0, 90.0), tunnel, span) == lines_along([3817, 5200])
}

test "a plane along the tunnel has one line wherever it meets the lining, and no others" {
  // Each sample is on one side of the plane, on the other, or in it, as the measured one always is.
  measured = each(0..6)
  sides = List.filled_by(6, at => if at == measured { 0 } else { each(-1, 0, 1) })
  samples = List.filled_by(6, at => { Sample { offset: 100 * at, distance: F64(sides[at]) } })
  lines = parallel_offsets(samples, 100 * measured)

  var meetings = 0
  for at, side in sides {
    if side == 0 and sides.get(at - 1) != 0 { meetings += 1 }
    if side != 0 and sides.get(at - 1) == -side { meetings += 1 }
  }

  expect Set.of(lines).size == lines.size and lines.size == meetings and lines.has(100 * measured)
  expect lines.all(offset => sides[offset / 100] == -sides[offset.ceil_div(100)])
}

// A plain model, which places a point of the lining in the mountain, and measures its signed
// distance from the fracture there.
fn distance_from_plane(point: Point, reading: Reading, tunnel: Tunnel) -> F64 {
  across = tunnel.section.position(point.offset) - tunnel.section.position(reading.offset)
  along = F64(point.chainage - reading.chainage)
  climb = tunnel.gradient.atan2(100.0)
  rise = along * climb.sin() + across.y * climb.cos()
  level = along * climb.cos() - across.y * climb.sin()
  turn = (reading.orientation.direction - tunnel.heading).to_radians()
  downhill = level * turn.cos() + across.x * turn.sin()
  dip = reading.orientation.dip.to_radians()
  downhill * dip.sin() + rise * dip.cos()
}

// Half of the angles are round ones, or a hair from them, since the special cases are there.
fn random_angle(edit rng: random.Rng, limit: F64) -> F64 {
  angle = rng.float() * limit
  if rng.chance(0.5) { return angle }
  ((angle / 45.0).round() * 45.0 - [0.0, 0.0, 1e-6, 0.01][rng.below(4)]).abs()
}

fn random_case(seed: Int) -> (Reading, Tunnel) {
  var rng = random.new(seed)
  section = Section.of(rng.between(3000, 14_000), 8000, [0, 3000, 7000][rng.below(3)])
    else panic("this section has an arch")
  gradient = [0.0, 0.0, 1.2, -30.0][rng.below(4)]
  tunnel = Tunnel { heading: random_angle(edit rng, 360.0), gradient, section, face: 140_000 }
  (chainage, offset) = (rng.between(90_000, 140_000), rng.between(-section.foot(), section.foot()))
  (direction, dip) = (random_angle(edit rng, 360.0), random_angle(edit rng, 90.0))
  (fracture(chainage, offset, direction, dip), tunnel)
}

test "all of a trace is within 2 mm of its plane" {
  (reading, tunnel) = random_case(each(0..1000))
  for segment in trace_of(reading, tunnel, span) {
    middle = Point {
      chainage: (segment.start.chainage + segment.end.chainage) / 2,
      offset: (segment.start.offset + segment.end.offset) / 2,
    }

    for point in [segment.start, middle, segment.end] {
      expect span.has(point.chainage) and distance_from_plane(point, reading, tunnel).abs() < 2.0
    }
  }
}

test "wherever the lining passes through the plane, there's a trace" {
  (reading, tunnel) = random_case(each(0..300))
  (segments, foot) = (trace_of(reading, tunnel, span), tunnel.section.foot())
  for chainage in span.from..=span.to by 2500 {
    for offset in -foot..=foot - 200 by 200 {
      left = distance_from_plane(Point { chainage, offset }, reading, tunnel)
      right = distance_from_plane(Point { chainage, offset: offset + 200 }, reading, tunnel)
      if not (min(left, right) < -2.0 and max(left, right) > 2.0) { continue }
      expect segments.any(segment => {
        (start, end) = (segment.start, segment.end)
        (start.chainage - chainage) * (end.chainage - chainage) <= 0
          and start.offset <= offset + 200
          and end.offset >= offset
      })
    }
  }
}

// Returns the parts of a flat disc that was measured on the right wall at 120 m.
fn flat_disc(diameter: Millimeters) -> List<(Int, Int, Int)> {
  reading = Reading { ..fracture(120_000, 9000, 0.0, 0.0), persistence: :disc(diameter) }
  trace_of(reading, north_tunnel(), span)
    .map(segment => (segment.start.offset, segment.start.chainage, segment.end.chainage))
}

test "a disc reaches the other wall straight across the tunnel, and not around the lining" {
  expect flat_disc(100) == [(9000, 119_950, 120_050)]
  expect flat_disc(26_000) == [(-9000, 111_693, 128_307), (9000, 107_000, 133_000)]
}

test "a disc whose rim only touches the other wall isn't drawn there" {
  expect flat_disc(20_000) == [(9000, 110_000, 130_000)]
}

test "a disc that's larger than all that's drawn has the trace of its plane" {
  (reading, tunnel) = random_case(each(0..100))
  expect trace_of(Reading { ..reading, persistence: :disc(10_000_000) }, tunnel, span)
    == trace_of(reading, tunnel, span)
}

test "even the smallest disc is drawn where it was measured, on the shortest stretch" {
  (reading, tunnel) = random_case(each(0..200))
  here = Span { from: reading.chainage, to: reading.chainage + each(0, 1000) }
  measured = Point { chainage: reading.chainage, offset: reading.offset }
  expect trace_of(Reading { ..reading, persistence: :disc(100) }, tunnel, here)
    .any(segment => segment.start == measured or segment.end == measured)
}
