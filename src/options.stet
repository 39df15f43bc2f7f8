// The command line.
import cli
import ./clusters { Quorum, Spread }
import ./layout { Scale }
import ./lengths { Meters, from_meters }
import ./lining { Span }
import ./orientation { Bearing }
import ./persistence { Persistence }
import ./readings { Reading }
import ./section { Section }
import ./tunnel { Gradient, Tunnel }

type Dimension = F64 where 0.1 <= it <= 1000.0, "has to be from 0.1 to 1000 meters"
type Distance = Meters where it >= 0.0, "can't be negative"

// Draws where fractures cut a tunnel's walls and roof, unrolled flat, and lists their families.
pub data Options {
  // a CSV file with the columns id, chainage, place, dip and dip_direction, and optionally
  // persistence, seen_from, seen_to and fault
  readings: cli.File,
  out: cli.File,  // where to save the sheets, in place of those of an earlier run
  heading: Bearing,  // the compass direction of the digging
  gradient: Gradient = 0.0,  // the rise toward the face
  width: Dimension,  // between the walls, at the floor
  height: Dimension,  // from the floor to the crown
  wall: Meters?,  // the height of the upright walls (default: the arch is a semicircle)
  face: Meters,  // the chainage that the digging has reached
  ahead: Distance = 20.0,  // how far beyond the face to predict
  from: Meters?,  // the chainage to start at (default: the sheet with the first reading)
  persistence: Persistence?,  // the size of a fracture whose row gives none (default: endless)
  scale: Scale?,  // draw at 1:N (default: the largest usual scale that fits on A3)
  title: Text = "Tunnel geology",  // the heading of each sheet
  spread: Spread = 20.0,  // the largest angle between a fracture and its family's mean
  min_family: Quorum?,  // the fewest fractures in a family (default: 3, or 5% if that's more)
} where (from else face) <= face, "--from is beyond --face"

pub Options is cli.Cli {
  readings as "READINGS",
  out as "-o --out FOLDER",
  heading as "--heading DEGREES",
  gradient as "--gradient PERCENT",
  width as "--width METERS",
  height as "--height METERS",
  wall as "--wall METERS",
  face as "--face METERS",
  ahead as "--ahead METERS",
  from as "--from METERS",
  persistence as "--persistence METERS",
  spread as "--spread DEGREES"
}

pub fn Options.tunnel(self) -> Tunnel {
  (width, height) = (from_meters(@width), from_meters(@height))
  wall = @wall.map(from_meters) else (height - width / 2)
  section = Section.of(width, height, wall)
    else fail cli.invalid("tunnelsheet", "give a --wall that's at least 0, and less than --height")
  Tunnel { heading: @heading, gradient: @gradient, section, face: from_meters(@face) }
}

// Returns the stretch of the tunnel to draw.
pub fn Options.drawn(self, readings: [Reading], scale: Scale) -> Span {
  face = from_meters(@face)
  first = readings.map(reading => reading.chainage).min() else face
  Span {
    from: @from.map(from_meters) else layout.sheet_start(first, scale),
    to: face + from_meters(@ahead),
  }
}
