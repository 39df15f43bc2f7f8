import ./orientation { Bearing, Dip, Orientation }

fn pole_of(direction: Bearing, dip: Dip) -> Pole { Orientation { dip, direction }.pole() }

fn is_near(a: Spot, b: Spot) -> Bool { (a - b).length() < 0.001 }

test "north is up and east is right" {
  expect is_near(toward(0.0, 1.0), center + vec2(0.0, -1.0))
  expect is_near(toward(90.0, 1.0), center + vec2(1.0, 0.0))
}

test "a pole is plotted opposite its dip direction, at the textbook distance" {
  (direction, dip) = (each(0.0, 70.0, 225.0), each(0.0, 30.0, 60.0, 90.0))
  distance = radius * 2.0.sqrt() * (dip / 2.0).to_radians().sin()
  expect is_near(pole_spot(pole_of(direction, dip)), toward(direction + 180.0, distance))
}

test "a plane's arc runs from one end of its strike to the other, and bulges down its dip" {
  arc = cone_directions(pole_of(90.0, 30.0).vector() * each(1.0, -1.0), 90.0).map(project)
  expect [0.0, 180.0].all(end => [arc[0], arc[72]].any(spot => is_near(spot, toward(end, radius))))
  expect is_near(arc[36], toward(90.0, radius / 2.0.sqrt()))
}

test "a flat plane's arc is the whole rim" {
  arc = cone_directions(pole_of(0.0, 0.0).vector(), 90.0).map(project)
  expect is_near(arc[0], arc[72]) and (arc[0] - arc[36]).length().is_near(2.0 * radius, 0.001)
}

test "only a steep family's limit shows on both sides, and it stays inside the rim" {
  (dip, sides) = each((0.0, 1), (60.0, 1), (80.0, 2), (90.0, 2))
  axis = pole_of(40.0, dip).vector()
  cones = [axis, -axis].map(end => cone_directions(end, 20.0))
  expect cones.count(directions => not directions.is_empty()) == sides
  for direction in cones[0] + cones[1] {
    expect direction.z < 1e-6 and direction.dot(axis).abs().acos().to_degrees().is_near(20.0, 0.001)
  }
}
