import ./samples { pole_of }

fn are_exactly_apart(a: Pole, b: Pole, degrees: Int) -> Bool {
  likeness_at(F64(degrees) + 0.01) < likeness(a, b) < likeness_at(F64(degrees) - 0.01)
}

test "a pole leans the way that its plane slopes" {
  expect pole_of((123, 0)) == Pole { east: 0, north: 0, up: pole_length }
  expect pole_of((90, 90)) == Pole { east: pole_length, north: 0, up: 0 }
  expect pole_of((180, 30)) == Pole { east: 0, north: -500_000_000, up: 866_025_404 }
}

test "steep planes that slope opposite ways are only a few degrees apart" {
  (direction, dip) = (each(0..360), each(80, 85, 89))
  expect are_exactly_apart(
    pole_of((direction, dip)),
    pole_of(((direction + 180) % 360, 88)),
    92 - dip,
  )
}

test "planes that are just as far apart as a limit are within it, and no others beyond it are" {
  (direction, dip, apart) = (each(0..52) * 7, each(0..10) * 5, each(1, 10, 15, 20, 30, 45))
  for (a, b) in [
    (pole_of((direction, dip)), pole_of((direction, dip + apart))),
    (pole_of((direction, 90)), pole_of(((direction + apart) % 360, 90))),
  ] {
    expect likeness_at(F64(apart)) <= likeness(a, b) < likeness_at(F64(apart) - 0.0001)
    expect most_likeness_at(F64(apart) + 0.0001) < likeness(a, b) <= most_likeness_at(F64(apart))
  }
}

test "gentler planes that slope opposite ways are far apart" {
  expect are_exactly_apart(pole_of((70, 40)), pole_of((250, 40)), 80)
}

test "directions on either side of north are close" {
  expect are_exactly_apart(pole_of((359, 90)), pole_of((1, 90)), 2)
  expect pole_of((360, 50)) == pole_of((0, 50))
}

test "either side of a pole gives its orientation back" {
  (direction, dip) = (each(0..360), each(1, 45, 89))
  written = "{direction.zero_pad(3)}/{dip.zero_pad(2)}"
  expect pole_of((direction, dip)).orientation().notation() == written
  expect pole_of((direction, dip)).opposite().orientation().notation() == written
}

expect pole_of((270, 90)).orientation().notation() == "270/90"
expect pole_of((270, 0)).orientation().notation() == "000/00"
expect Orientation { dip: 4.6, direction: 359.7 }.notation() == "000/05"
