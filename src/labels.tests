import ./drawings { crown_y, face_x, x_at }
import ./layout
import ./lining { Span }
import ./pieces { Piece }
import ./readings { Reading }
import ./samples { fracture, north_tunnel }
import ./traces { trace_of }

// This is the middle one of the sheets that drawings.tests describes.
const span = Span { from: 125_000, to: 150_000 }

fn labels_for(readings: [Reading]) -> List<Label> {
  tunnel = north_tunnel()
  crossings = readings.map(reading => {
    piece = Piece.cut(trace_of(reading, tunnel, span), span, tunnel.face, reading.seen)
    Crossing { reading, group: :ungrouped, piece }
  })

  arrange(layout.sheets(span, 100, tunnel.section)[0], tunnel.face, crossings)
}

fn across(chainage: Millimeters) -> Reading { fracture(chainage, 0, 0.0, 90.0) }

test "an orientation is only written where it was measured, and a prediction gets a question mark" {
  expect labels_for([fracture(139_900, 0, 135.0, 90.0)]).map(label => label.lines.join(" "))
    == ["K139 135/90", "K139?"]
  expect labels_for([fracture(124_000, 0, 135.0, 90.0)]).map(label => label.lines.join(" "))
    == ["K124"]
}

test "a label keeps to its side of the face" {
  [seen, ahead] = labels_for([fracture(140_000, 0, 135.0, 90.0)]) else panic("there are two labels")
  expect seen.area.opposite.x < face_x < ahead.area.corner.x
}

test "a label is beside its symbol, and not on it" {
  area = labels_for([across(130_000)])[0].area
  expect area.corner.x < x_at(130_000) < area.opposite.x
  expect 1.5 <= max(area.corner.y - crown_y, crown_y - area.opposite.y) < 3.0
}

test "a label is shortened, or left out, so as not to hide another trace or an edge" {
  [first, second] =
    labels_for([across(130_000), across(130_450)]) else panic("there are two labels")
  expect first.lines == ["K130"] and second.lines == ["K130"]
  expect first.area.opposite.y < second.area.corner.y
    or second.area.opposite.y < first.area.corner.y
  expect labels_for([across(130_000), across(130_100), across(125_100)]).is_empty()
}

// In Helvetica this id is 17.8 mm wide, and its neighbors are 16 mm apart.
test "an id in wide capitals isn't written over its neighbors" {
  wide = Reading { ..across(130_000), id: "WWWWMMMM" }
  expect labels_for([wide, across(129_200), across(130_800)]).all(label => label.owner != 0)
}

// Helvetica's widths, in thousandths of the font's size. The rest of ASCII is narrower.
const helvetica: List<(Text, F64)> = [
  ("0123456789abdeghnopquL#$?_äöü", 556.0),
  ("+<=>~FTZß", 611.0),
  ("&ABEKPSVXYÄÉ", 667.0),
  ("CDHNRUwÜ", 722.0),
  ("GOQÖ", 778.0),
  ("Mm%æ", 889.0),
  ("W@Æ", 1015.0),
]

test "a label is as wide as its id, whatever the letters" {
  (letters, width) = each(helvetica)
  id = "{each(letters.char_list())}".repeat(20)
  area = labels_for([Reading { ..across(132_000), id }])[0].area
  expect area.opposite.x - area.corner.x >= 20.0 * font_size * width / 1000.0
}

fn with_size(reading: Reading, diameter: Millimeters) -> Reading {
  Reading { ..reading, persistence: :disc(diameter) }
}

test "a short trace has its whole label beside it, and not off its tip" {
  [label] = labels_for([with_size(across(130_000), each(100, 1000))]) else panic("it has a label")
  expect label.lines == ["K130", "000/90"]
  expect label.area.corner.y < crown_y < label.area.opposite.y
  expect 1.5 <= label.area.distance_to(vec2(x_at(130_000), crown_y)) < 3.0
}

test "a label is on a dotted trace that has room for it" {
  along = fracture(130_000, 0, 90.0, 90.0)
  reading = Reading { ..with_size(along, 8000), seen: Span { from: 129_500, to: 130_500 } }
  [label] = labels_for([reading]) else panic("it has a label")
  expect label.area.corner.y < crown_y < label.area.opposite.y
  expect [126_000, 129_500, 130_500, 134_000].all(
    end => label.area.distance_to(vec2(x_at(end), crown_y)) >= 1.5
  )
  expect x_at(126_000) < label.area.corner.x < x_at(134_000)
}

test "a trace that's alone has a label, whatever its size and however little was seen" {
  (direction, followed) = (each(0.0, 45.0, 80.0, 90.0), each(0, 400, 900))
  reading = Reading {
    ..with_size(
      fracture(each(126_200, 132_000), each(0, 10_000), direction, 90.0),
      100 + 400 * each(0..12),
    ),
    id: each("1", "Fault-12b"),
    is_fault: each(false, true),
  }

  seen = Span { from: reading.chainage - followed, to: reading.chainage + followed }
  expect labels_for([Reading { ..reading, seen }]).size == 1
}

test "labels beside a short trace keep to their sides of the face" {
  reading = with_size(fracture(139_900, 0, each(45.0, 90.0), 90.0), 600)
  [seen, ahead] = labels_for([reading]) else panic("there are two labels")
  expect seen.area.opposite.x < face_x < ahead.area.corner.x and ahead.lines == ["K139?"]
}

test "a label isn't put beside a long trace, or where other traces leave no room" {
  expect labels_for([130_000, 130_100].map(at => with_size(across(at), 10_000))).is_empty()
  hemmed_in = [with_size(across(130_000), 500), across(129_700), across(130_300)]
  expect labels_for(hemmed_in).all(label => label.owner != 0)
}
