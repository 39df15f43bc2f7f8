// The command line.
import cli
import ./clusters { Quorum, Spread }
import ./lengths { Meters, from_meters }
import ./orientation { Bearing }
import ./section { Section }
import ./tunnel { Gradient, Tunnel }

type Dimension = F64 where 0.1 <= it <= 1000.0, "has to be from 0.1 to 1000 meters"

// Draws where fractures cut a tunnel's walls and roof, unrolled flat, and lists their families.
pub data Options {
  readings: cli.File,  // a CSV file with the columns id, chainage, place, dip and dip_direction
  heading: Bearing,  // the compass direction of the digging
  gradient: Gradient = 0.0,  // the rise toward the face
  width: Dimension,  // between the walls, at the floor
  height: Dimension,  // from the floor to the crown
  wall: Meters?,  // the height of the upright walls (default: the arch is a semicircle)
  face: Meters,  // the chainage that the digging has reached
  spread: Spread = 20.0,  // the largest angle between a fracture and its family's mean
  min_family: Quorum?,  // the fewest fractures in a family (default: 3, or 5% if that's more)
}

pub Options is cli.Cli {
  readings as "READINGS",
  heading as "--heading DEGREES",
  gradient as "--gradient PERCENT",
  width as "--width METERS",
  height as "--height METERS",
  wall as "--wall METERS",
  face as "--face METERS",
  spread as "--spread DEGREES"
}

pub fn Options.tunnel(self) -> Tunnel {
  (width, height) = (from_meters(@width), from_meters(@height))
  wall = @wall.map(from_meters) else (height - width / 2)
  section = Section.of(width, height, wall)
    else fail cli.invalid("tunnelsheet", "give a --wall that's at least 0, and less than --height")
  Tunnel { heading: @heading, gradient: @gradient, section, face: from_meters(@face) }
}
