// Values that several modules' tests start from.
import ./lengths { Millimeters }
import ./lining { Span }
import ./model { Site }
import ./orientation { Bearing, Dip, Orientation, Pole }
import ./readings { Reading }
import ./section { Section }
import ./tunnel { Tunnel }

// It heads north, with 3 m walls under a semicircle 10 m wide, and is dug as far as 140 m. Its
// springlines are at offsets of 7.854 m, and its feet at 10.854 m.
pub fn north_tunnel() -> Tunnel {
  Tunnel {
    heading: 0.0,
    section: Section.of(10_000, 8000, 3000) else panic("this section has an arch"),
    face: 140_000,
  }
}

pub fn fracture(
  chainage: Millimeters,
  offset: Millimeters,
  direction: Bearing,
  dip: Dip,
) -> Reading {
  Reading {
    id: "K{chainage / 1000}",
    chainage,
    offset,
    orientation: Orientation { dip, direction },
  }
}

pub type WholeDip = Int where 0 <= it <= 90
pub type WholeBearing = Int where 0 <= it <= 360

// An orientation in whole degrees, as its dip direction and its dip.
pub type Plane = (WholeBearing, WholeDip)

pub fn pole_of(plane: Plane) -> Pole {
  Orientation { direction: F64(plane.0), dip: F64(plane.1) }.pole()
}

// What a random survey has. Discs come with seen stretches, and a third of the fractures are faults
// in the kinds that have any.
pub table Kind      | has_discs: Bool | has_faults: Bool {
  planes            | false           | false
  discs             | true            | false
  planes_and_faults | false           | true
  discs_and_faults  | true            | true
}

// Returns 30 readings in the north tunnel, many of them in round numbers.
pub fn random_readings(kind: Kind, seed: Int, face: Millimeters = 140_000) -> List<Reading> {
  site = Site { face: F64(face) / 1000.0 }
  var rows = model.round_rows(seed, site)
  if kind.has_discs { rows = model.with_limits(rows, site, 0, model.round_limits) }
  if kind.has_faults { rows = model.with_faults(rows) }
  readings.parse(model.table_of(rows), Tunnel { ..north_tunnel(), face }).readings
}

pub fn as_fault(reading: Reading) -> Reading { Reading { ..reading, is_fault: true } }

pub fn seen_only_where_measured(reading: Reading) -> Reading {
  Reading { ..reading, seen: Span { from: reading.chainage, to: reading.chainage } }
}

// Returns an upright fracture, measured at the crown, that meets the right wall at `chainage`.
pub fn meeting_right_wall(chainage: Millimeters, direction: F64) -> Reading {
  fracture(chainage + lengths.nearest(5000.0 * direction.to_radians().tan()), 0, direction, 90.0)
}
