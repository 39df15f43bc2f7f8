// A straight tunnel, and how far it has been dug.
import vectors { Vec3, vec3 }
import ./lengths { Millimeters }
import ./orientation { Bearing }
import ./section { Section }

// The rise toward the face, as a percentage of the level distance.
pub type Gradient = F64 where -100.0 <= it <= 100.0, "has to be from -100 to 100"

// A *chainage* is a distance along the tunnel, which grows in the direction of `heading`.
pub data Tunnel {
  heading: Bearing,
  gradient: Gradient = 0.0,
  section: Section,
  face: Millimeters,  // the chainage that the digging has reached
}

// Turns a vector (east, north, up) into the tunnel's own (right, up, forward).
pub fn Tunnel.to_local(self, vector: Vec3<F64>) -> Vec3<F64> {
  (heading, climb) = (@heading.to_radians(), (@gradient / 100.0).atan())
  forward = vec3(heading.sin() * climb.cos(), heading.cos() * climb.cos(), climb.sin())
  right = vec3(heading.cos(), -heading.sin(), 0.0)
  vec3(vector.dot(right), vector.dot(right.cross(forward)), vector.dot(forward))
}
