import ./pages { Look }

fn look_of(group: Group) -> Look {
  pages.marks(marker(group, vec2(0.0, 0.0), 1.5).xml())[0].look()
}

fn looks(family_count: Size) -> List<Look> {
  List.filled_by(family_count, index => look_of(:family(index))) + [look_of(:ungrouped)]
}

test "35 families and the ungrouped all look different" { expect Set.of(looks(35)).size == 36 }

test "the largest families differ in their color alone, and in their shape alone" {
  expect Set.of(looks(7).map(look => look.color)).size == 8
  expect Set.of(looks(5).map(look => look.corners)).size == 6
}
