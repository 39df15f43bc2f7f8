fn section(width: Millimeters, height: Millimeters, wall: Millimeters) -> Section {
  Section.of(width, height, wall) else panic("the test's section has an arch")
}

test "a semicircular arch unrolls to half its circle, plus the walls" {
  arched = section(10_000, 8000, 3000)
  expect (arched.springline(), arched.foot()) == (7854, 10_854)
  expect arched.position(0) == vec2(0.0, 8000.0)
  expect arched.position(-7854) == vec2(-5000.0, 3000.0)
  expect arched.position(10_854) == vec2(5000.0, 0.0)
  expect (arched.position(-2618) - vec2(-2500.0, 7330.0)).length() < 1.0
}

test "a flat arch and a horseshoe can be parts of one circle" {
  expect section(8000, 6000, 4000).springline() == 4636
  horseshoe = section(8000, 8000, 0)
  expect horseshoe.foot() == 11_071
  expect (horseshoe.position(7854) - vec2(5000.0, 3000.0)).length() < 1.0
}

test "a section needs room for its arch" {
  expect Section.of(8000, 5000, each(5000, 6000, -1)) is none
}

test "there's no lining above the crown or below the floor" {
  expect section(10_000, 8000, 3000).offset_at_height(each(-1, 8001)) is none
}

test "the place that's found for a height is that high" {
  arched = section(each(500, 10_000, 100_000), 8000, each(0, 3000, 7999))
  height = each(0, 1500, 3000, 6000, 7999, 8000)
  offset = arched.offset_at_height(height) else panic("that height is on the lining")
  expect arched.position(offset).y.is_near(F64(height), 0.5)
}

test "facets cover the lining, and keep close to it" {
  arched = section(each(500, 10_000, 100_000), 8000, each(0, 3000, 7999))
  edges = arched.facet_edges()
  expect edges.first() == -arched.foot() and edges.last() == arched.foot()
  for at in 1..edges.size {
    (left, right) = (edges[at - 1], edges[at])
    expect left < right
    middle = (left + right) / 2
    share = F64(middle - left) / F64(right - left)
    on_facet = arched.position(left).mix(arched.position(right), share)
    expect (on_facet - arched.position(middle)).length() < 0.5
  }
}
