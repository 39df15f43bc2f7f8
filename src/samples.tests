// Values that several modules' tests start from.
import ./lengths { Millimeters }
import ./orientation { Bearing, Dip, Orientation, Pole }
import ./readings { Reading }
import ./section { Section }
import ./tunnel { Tunnel }

// It heads north, with 3 m walls under a semicircle 10 m wide, and is dug as far as 140 m. Its
// springlines are at offsets of 7.854 m, and its feet at 10.854 m.
pub fn north_tunnel() -> Tunnel {
  Tunnel {
    heading: 0.0,
    section: Section.of(10_000, 8000, 3000) else panic("this section has an arch"),
    face: 140_000,
  }
}

pub fn fracture(
  chainage: Millimeters,
  offset: Millimeters,
  direction: Bearing,
  dip: Dip,
) -> Reading {
  Reading {
    id: "K{chainage / 1000}",
    chainage,
    offset,
    orientation: Orientation { dip, direction },
  }
}

pub type WholeDip = Int where 0 <= it <= 90
pub type WholeBearing = Int where 0 <= it <= 360

// An orientation in whole degrees, as its dip direction and its dip.
pub type Plane = (WholeBearing, WholeDip)

pub fn pole_of(plane: Plane) -> Pole {
  Orientation { direction: F64(plane.0), dip: F64(plane.1) }.pole()
}
