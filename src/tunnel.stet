// A straight tunnel, and how far it has been dug.
import ./lengths { Millimeters }
import ./orientation { Bearing }
import ./section { Section }

// The rise toward the face, as a percentage of the level distance.
pub type Gradient = F64 where -100.0 <= it <= 100.0, "has to be from -100 to 100"

// A *chainage* is a distance along the tunnel, which grows in the direction of `heading`.
pub data Tunnel {
  heading: Bearing,
  gradient: Gradient = 0.0,
  section: Section,
  face: Millimeters,  // the chainage that the digging has reached
}
