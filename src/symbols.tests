import codec
import ./pages { Look }

fn look_of(group: Group) -> Look {
  pages.marks(marker(group, vec2(0.0, 0.0), 1.5).xml())[0].look()
}

fn looks(family_count: Size) -> List<Look> {
  List.filled_by(family_count, index => look_of(:family(index))) + [look_of(:ungrouped)]
}

test "35 families and the ungrouped all look different" { expect Set.of(looks(35)).size == 36 }

test "the largest families differ in their color alone, and in their shape alone" {
  expect Set.of(looks(7).map(look => look.color)).size == 8
  expect Set.of(looks(5).map(look => look.corners)).size == 6
}

// Returns how light a color is in a gray photocopy, from 0 for black to 1 for white.
fn lightness(hex: Str) -> F64 {
  some([red, green, blue]) = codec.from_hex(hex[1..]) else panic("a color has three parts")
  (0.3 * F64(red) + 0.59 * F64(green) + 0.11 * F64(blue)) / 255.0
}

test "the tint stands out from the paper, and every trace from the tint" {
  expect lightness(undug_tint) < 0.95
  expect looks(7).all(look => lightness(look.color) < lightness(undug_tint) - 0.3)
}
