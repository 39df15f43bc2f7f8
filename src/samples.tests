// Values that several modules' tests start from.
import ./section { Section }
import ./tunnel { Tunnel }

// It heads north, with 3 m walls under a semicircle 10 m wide, and is dug as far as 140 m. Its
// springlines are at offsets of 7.854 m, and its feet at 10.854 m.
pub fn north_tunnel() -> Tunnel {
  Tunnel {
    heading: 0.0,
    section: Section.of(10_000, 8000, 3000) else panic("this section has an arch"),
    face: 140_000,
  }
}
