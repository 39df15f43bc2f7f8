import server/scenarios
import ./atlas { Atlas }
import ./lining { Span }
import ./main { with_tool }
import ./model { Site, random_rows }
import ./orientation { Bearing, Dip }
import ./pages { Mark, marks, symbols_in }
import ./readings { Reading }
import ./runs { run_survey }
import ./samples { fracture, north_tunnel, pole_of }
import ./tunnel { Tunnel }

fn is_near(a: Spot, b: Spot) -> Bool { (a - b).length() < 0.001 }

test "north is up and east is right" {
  expect is_near(toward(0.0, 1.0), center + vec2(0.0, -1.0))
  expect is_near(toward(90.0, 1.0), center + vec2(1.0, 0.0))
}

test "a pole is plotted opposite its dip direction, at the textbook distance" {
  (direction, dip) = (each(0, 70, 225), each(0, 30, 60, 90))
  distance = radius * 2.0.sqrt() * (F64(dip) / 2.0).to_radians().sin()
  expect is_near(pole_spot(pole_of((direction, dip))), toward(F64(direction + 180), distance))
}

test "a plane's arc runs from one end of its strike to the other, and bulges down its dip" {
  arc = cone_directions(pole_of((90, 30)).vector() * each(1.0, -1.0), 90.0).map(project)
  expect [0.0, 180.0].all(end => [arc[0], arc[72]].any(spot => is_near(spot, toward(end, radius))))
  expect is_near(arc[36], toward(90.0, radius / 2.0.sqrt()))
}

test "a flat plane's arc is the whole rim" {
  arc = cone_directions(pole_of((0, 0)).vector(), 90.0).map(project)
  expect is_near(arc[0], arc[72]) and (arc[0] - arc[36]).length().is_near(2.0 * radius, 0.001)
}

test "only a steep family's limit shows on both sides, and it stays inside the rim" {
  (dip, sides) = each((0, 1), (60, 1), (80, 2), (90, 2))
  axis = pole_of((40, dip)).vector()
  cones = [axis, -axis].map(end => cone_directions(end, 20.0))
  expect cones.count(directions => not directions.is_empty()) == sides
  for direction in cones[0] + cones[1] {
    expect direction.z < 1e-6 and direction.dot(axis).abs().acos().to_degrees().is_near(20.0, 0.001)
  }
}

// The tunnel heads 117 degrees. Its first family is at 040/85 and its second at 170/30.
fn plotted() -> List<Mark> {
  readings = [fracture(0, 0, 40.0, 84.0), fracture(0, 0, 170.0, 30.0), fracture(0, 0, 40.0, 86.0)]
  survey = Survey(Tunnel { ..north_tunnel(), heading: 117.0 }, readings, 12.0, 1)
  pages.marks(backdrop(survey).xml())
}

// Reads a spot off the net, and returns its angle to the pole of a plane.
fn degrees_from_pole(spot: Spot, direction: Bearing, dip: Dip) -> F64 {
  tilt = 2.0 * ((spot - center).length() / (radius * 2.0.sqrt())).asin()
  turn = (bearing_of(spot) - direction - 180.0).to_radians()
  cosine = tilt.cos() * dip.to_radians().cos() + tilt.sin() * dip.to_radians().sin() * turn.cos()
  cosine.abs().acos().to_degrees()
}

fn bearing_of(spot: Spot) -> F64 {
  (spot.x - center.x).atan2(center.y - spot.y).to_degrees().floor_mod(360.0)
}

// Returns each curve's angle to a pole in whole degrees, having checked that it keeps that angle.
fn curve_angles(color: Str, direction: Bearing, dip: Dip) -> List<F64> {
  lines = plotted().filter(mark => mark.text("stroke") == color).flat_map(mark => mark.lines())
  lines.filter(line => line.size > 2).map(curve => {
    angle = degrees_from_pole(curve[0], direction, dip).round()
    expect curve.all(spot => degrees_from_pole(spot, direction, dip).is_near(angle, 0.03))
    angle
  })
}

test "each family's color shows its own mean plane and limit" {
  expect curve_angles(symbols.color(:family(0)), 40.0, 85.0) == [90.0, 12.0, 12.0]
  expect curve_angles(symbols.color(:family(1)), 170.0, 30.0) == [90.0, 12.0]
}

test "the net names its projection and its compass points, and has a ring every 30 degrees" {
  expect plotted().any(mark => mark.words == "equal area, lower hemisphere")
  expect curve_angles(faint_ink, 0.0, 0.0) == [30.0, 60.0]
  for (name, bearing) in [("N", 0.0), ("E", 90.0), ("S", 180.0), ("W", 270.0)] {
    expect plotted()
      .any(mark => mark.words == name and bearing_of(mark.spot()).is_near(bearing, 2.0))
  }
}

test "the arrow points the way of the digging" {
  [head] = plotted().filter(mark => mark.lines() is [[_, _, _]]) else panic("there's one triangle")
  expect bearing_of(head.spot()).is_near(117.0, 0.03)
}

test "the plot has a symbol at the pole of each fracture on the sheet, and a dot for the rest"
    with scenarios {
  site = Site { heading: 25.0 }
  rows = random_rows(each(0..3), site, 28)
  with_tool(() => {
    outcome = run_survey(site, rows)
    for page in outcome.sheets {
      (legend, rim, symbols) = (outcome.legend(page), pages.rim(page), symbols_in(page, :plot))
      dots = page.filter(mark => mark.tag.name == "circle" and mark.text("stroke") == "none")
      on_sheet = Set.of(page.filter_map(mark => mark.id()))
      expect symbols.size == on_sheet.size and dots.size <= rows.size
      for row in rows {
        pole = rim.spot() + row.pole_on_net() * rim.number("r")

        // one in each square millimeter
        expect dots.any(dot => (dot.spot() - pole).length() < 1.42)
        if not on_sheet.has(row.id) { continue }
        look = legend[outcome.listed[row.id].group]
        expect symbols.any(
          symbol => (symbol.spot() - pole).length() < 0.1 and symbol.look() == look
        )
      }
    }
  })
}

// The part on the left ends at 113.47 m, and the part on the right begins a meter further on.
test "a sheet that falls between two parts of a trace doesn't mark its pole" {
  reading = Reading { ..fracture(110_000, -10_000, 335.0, 80.0), persistence: :disc(22_000) }
  survey = Survey(north_tunnel(), [reading], 20.0, none)
  atlas = Atlas(survey, Span { from: 113_000, to: 114_500 }, 2)
  expect atlas.sheets.map(sheet => pages.symbols_in(marks(atlas.draw(sheet, "")), :plot).size)
    == [1, 0, 1]
}
