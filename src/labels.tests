// Some of these tests look at the labels as they're arranged, and the rest read them from the SVG.
import random
import server/scenarios
import ./drawings { bottom_edge, crown_y, drawings, face_x, left_edge, right_edge, top_edge, x_at }
import ./lining { Span }
import ./main { with_tool }
import ./pages { Mark, marks, read_labels, trace_lines }
import ./pieces { Piece }
import ./readings { Reading }
import ./runs { expect_listing, saved_sheets, wide_tunnel }
import ./samples { Kind, as_fault, fracture, north_tunnel, random_readings }
import ./symbols { undug_tint }
import ./traces { trace_of }

// This is the middle one of the sheets that drawings.tests describes.
const span = Span { from: 125_000, to: 150_000 }

fn labels_for(readings: [Reading]) -> List<Label> {
  tunnel = north_tunnel()
  crossings = readings.map(reading => {
    piece = Piece.cut(trace_of(reading, tunnel, span), span, tunnel.face, reading.seen)
    Crossing { reading, group: :ungrouped, piece }
  })

  arrange(layout.sheets(span, 100, tunnel.section)[0], tunnel.face, crossings)
}

fn across(chainage: Millimeters) -> Reading { fracture(chainage, 0, 0.0, 90.0) }

fn with_size(reading: Reading, diameter: Millimeters) -> Reading {
  Reading { ..reading, persistence: :disc(diameter) }
}

// Returns small discs of three families and some strays, in the last 8 m before the face.
fn small_discs(seed: Int, count: Size) -> List<Reading> {
  var rng = random.new(seed)
  List.filled_by(count, at => {
    (chainage, offset) = (rng.between(132_000, 140_000), rng.between(-4000, 4000))
    direction = [40, 100, 170, rng.below(360)][rng.below(4)]
    reading = fracture(chainage, offset, F64(direction), F64(rng.between(60, 90)))
    Reading {
      ..reading,
      id: "K{at}",
      persistence: :disc(rng.between(100, 2500)),
      is_fault: at % 3 == 0,
    }
  })
}

// ---- What a label says, and where it goes ----

test "an orientation is only written where it was measured, and a prediction gets a question mark" {
  expect labels_for([fracture(139_900, 0, 135.0, 90.0)]).map(label => label.lines.join(" "))
    == ["K139 135/90", "K139?"]
  expect labels_for([fracture(124_000, 0, 135.0, 90.0)]).map(label => label.lines.join(" "))
    == ["K124"]
}

test "a label is on its own trace, and has a question mark and a tint just if that's predicted" {
  readings = random_readings(:planes, each(0..10))
  page = marks(drawings(readings)[1])
  expect not read_labels(page).is_empty()
  for label in read_labels(page) {
    reading = readings.first_where(reading => reading.id == label.id())
      else panic("a label names a fracture")
    (id, lie) = (reading.id, reading.orientation.notation())
    is_ahead = label.opposite.x > face_x
    if is_ahead {
      expect label.corner.x > face_x and label.lines == ["{id}?"]
    } else {
      expect label.lines == [id] or label.lines == [id, lie]
    }

    expect label.box.text("fill") == if is_ahead { undug_tint } else { "white" }
    expect page.any(mark => {
      mark.fracture == "{id} {lie}"
        and mark.is_dashed() == is_ahead
        and mark.distance_to(label.box.spot()) < 0.02
    })
  }
}

test "a label is on a dotted trace that has room for it" {
  along = fracture(130_000, 0, 90.0, 90.0)
  reading = Reading { ..with_size(along, 8000), seen: Span { from: 129_500, to: 130_500 } }
  [label] = labels_for([reading]) else panic("it has a label")
  expect label.area.corner.y < crown_y < label.area.opposite.y
  expect [126_000, 129_500, 130_500, 134_000].all(
    end => label.area.distance_to(vec2(x_at(end), crown_y)) >= 1.5
  )
  expect x_at(126_000) < label.area.corner.x < x_at(134_000)
}

test "a label is beside its symbol, and not on it" {
  area = labels_for([across(130_000)])[0].area
  expect area.corner.x < x_at(130_000) < area.opposite.x
  expect 1.5 <= max(area.corner.y - crown_y, crown_y - area.opposite.y) < 3.0
}

test "a label keeps to its side of the face" {
  [seen, ahead] = labels_for([fracture(140_000, 0, 135.0, 90.0)]) else panic("there are two labels")
  expect seen.area.opposite.x < face_x < ahead.area.corner.x
}

// Helvetica's widths, in thousandths of the font's size. The rest of ASCII is narrower.
const helvetica: List<(Text, F64)> = [
  ("0123456789abdeghnopquL#$?_äöü", 556.0),
  ("+<=>~FTZß", 611.0),
  ("&ABEKPSVXYÄÉ", 667.0),
  ("CDHNRUwÜ", 722.0),
  ("GOQÖ", 778.0),
  ("Mm%æ", 889.0),
  ("W@Æ", 1015.0),
]

test "a label is as wide as its id, whatever the letters" {
  (letters, width) = each(helvetica)
  id = "{each(letters.char_list())}".repeat(20)
  area = labels_for([Reading { ..across(132_000), id }])[0].area
  expect area.opposite.x - area.corner.x >= 20.0 * font_size * width / 1000.0
}

test "a trace that's alone has a label, whatever its size and however little was seen" {
  (direction, followed) = (each(0.0, 45.0, 80.0, 90.0), each(0, 400, 900))
  reading = Reading {
    ..with_size(
      fracture(each(126_200, 132_000), each(0, 10_000), direction, 90.0),
      100 + 400 * each(0..12),
    ),
    id: each("1", "Fault-12b"),
    is_fault: each(false, true),
  }

  seen = Span { from: reading.chainage - followed, to: reading.chainage + followed }
  expect labels_for([Reading { ..reading, seen }]).size == 1
}

// ---- A label hides nothing of another fracture ----

fn expect_nothing_hidden(readings: [Reading]) {
  for drawing in drawings(readings) {
    (page, lines) = (marks(drawing), trace_lines(drawing))
    (all_labels, symbols) = (read_labels(page), pages.symbols_in(page, :strip))
    for at, label in all_labels {
      expect not all_labels[..at].any(other => label.overlaps(other.corner, other.opposite))
      expect not symbols.any(symbol => label.overlaps(symbol.spot() - 1.2, symbol.spot() + 1.2))
      for line in lines {
        if line.title.cut(' ').0 == label.id() { continue }
        for end in 1..line.spots.size {
          expect not label.hides(line.spots[end - 1], line.spots[end])
        }
      }
    }
  }
}

// With seed 33, a trace cuts only the corner of a square that a label would otherwise take.
test "a label hides no other trace, symbol or label" {
  expect_nothing_hidden(random_readings(:planes, each(0..40)))
}

test "a label on a dotted trace, or beside a short one, hides no other trace, symbol or label" {
  expect_nothing_hidden(random_readings(:discs, each(0..20)))
}

test "a label among crowded discs hides no other trace, symbol or label" {
  expect_nothing_hidden(small_discs(each(0..10), 25))
}

test "a label hides none of another fault's width" {
  kind = each(Kind.planes_and_faults, Kind.discs_and_faults)
  for drawing in drawings(random_readings(kind, each(0..10))) {
    page = marks(drawing)
    faults = page.filter(mark => mark.fracture is not none and mark.number("stroke-width") == 1.2)
    for label in read_labels(page) {
      for fault in faults {
        if fault.id() == label.id() { continue }
        expect label.box.lines()[0].all(corner => fault.distance_to(corner) > 0.58)
        for line in fault.lines() {
          expect not line.any(spot => label.overlaps(spot - 0.4, spot + 0.4))
          for end in 1..line.size { expect not label.hides(line[end - 1], line[end]) }
        }
      }
    }
  }
}

test "a label is shortened, or left out, so as not to hide another trace or an edge" {
  [first, second] =
    labels_for([across(130_000), across(130_450)]) else panic("there are two labels")
  expect first.lines == ["K130"] and second.lines == ["K130"]
  expect first.area.opposite.y < second.area.corner.y
    or second.area.opposite.y < first.area.corner.y
  expect labels_for([across(130_000), across(130_100), across(125_100)]).is_empty()
}

// In Helvetica this id is 17.8 mm wide, and its neighbors are 16 mm apart.
test "an id in wide capitals isn't written over its neighbors" {
  wide = Reading { ..across(130_000), id: "WWWWMMMM" }
  expect labels_for([wide, across(129_200), across(130_800)]).all(label => label.owner != 0)
}

// ---- A label doesn't hide where a trace ends ----

test "a label never hides where a trace dies out, or turns from solid to dotted" {
  for drawing in drawings(random_readings(:discs, each(0..20))) {
    ends = trace_lines(drawing).flat_map(line => [line.spots[0], line.spots[line.spots.size - 1]])
    for label in read_labels(marks(drawing)) {
      expect not ends.any(end => label.overlaps(end - 1.2, end + 1.2))
    }
  }
}

// The last dot can be 2.5 mm short of the end, and is all that shows where the end is.
test "a label never hides a fault's first or last dot" {
  readings = random_readings(:discs, each(0..20)).map(as_fault)
  for drawing in drawings(readings) {
    page = marks(drawing)
    for mark in page.filter(mark => mark.fracture is not none and mark.is_dotted()) {
      for line in mark.lines() {
        dots = mark.dots_on(line)
        for (end, dot) in [(line[0], dots[0]), (line[line.size - 1], dots[dots.size - 1])] {
          if [left_edge, face_x, right_edge].has(end.x) or [top_edge, bottom_edge].has(end.y) {
            continue
          }

          expect not read_labels(page).any(label => label.overlaps(dot - 0.4, dot + 0.4))
        }
      }
    }
  }
}

// ---- A label leaves a gap in a prediction ----

// Each line of a prediction that shows a gap without the labels has to show one with them.
fn expect_gaps_in_sight(page: [Mark]) {
  boxes = read_labels(page).map(label => label.box.text("d"))
  bare = page.filter(mark => mark.words == "" and not boxes.has(mark.text("d")))
  for trace in page.filter(mark => mark.fracture is not none and mark.is_dashed()) {
    for line in trace.lines() {
      expect pages.shows_gap(page, trace, line) or not pages.shows_gap(bare, trace, line)
    }
  }
}

// The prediction dies out, or else runs off the sheet, this far beyond the face.
test "a lone prediction has its label and a gap in sight, whatever its length and slant" {
  (length, runs_off) = (each(0..12) * 130 + 650, each(false, true))
  face = if runs_off { 149_500 - length } else { 140_000 }
  reading = Reading {
    ..fracture(face - 500, 0, each(90.0, 50.0, 25.0), 90.0),
    id: if runs_off { "F1" } else { each("F1", "Fault-12") },
    persistence: if runs_off { :endless } else { :disc(2 * length + 2400) },
    is_fault: each(false, true),
  }

  page = marks(drawings([reading], face)[1])
  expect read_labels(page).any(label => label.lines == ["{reading.id}?"])
  expect_gaps_in_sight(page)
}

test "a label leaves a gap in sight where other traces and symbols cover some" {
  var rng = random.new(each(0..30))
  readings = List.filled_by(7, at => {
    (chainage, offset) = (rng.between(139_500, 140_001), rng.between(-4000, 4000))
    reading = fracture(chainage, offset, F64(rng.between(20, 160)), F64(rng.between(10, 90)))
    Reading {
      ..reading,
      id: "K{at}",
      persistence: :disc(rng.between(2000, 5000)),
      is_fault: at % 3 == 0,
    }
  })

  expect_gaps_in_sight(marks(drawings(readings)[1]))
}

test "a short prediction keeps both its label and a gap" with scenarios {
  contents = """
    id,chainage,place,dip,dip_direction,persistence,fault
    F13,109,crown,90,90,6.4,yes
    K14,109.1,L2,0,0,6.2,no
    """
  listing = """
    Ungrouped: 2 fractures
      id   chainage  dir/dip  fault  seen  inferred  predicted
      F13  109       090/90   yes    4.2   0         to 112.2
      K14  109.1     000/00   -      4     0         to 112.2

    """
  id = each("F13", "K14")
  with_tool(() => {
    expect_listing(contents, "{wide_tunnel} --face 110", listing)
    page = saved_sheets()[0]
    expect pages.read_labels(page).any(label => label.lines == ["{id}?"])
    expect page.filter(mark => mark.id() == id and mark.is_dashed()) is [trace]
      and pages.shows_gap(page, trace, trace.lines()[0])
  })
}

// ---- A label beside a trace ----

test "a short trace has its whole label beside it, and not off its tip" {
  [label] = labels_for([with_size(across(130_000), each(100, 1000))]) else panic("it has a label")
  expect label.lines == ["K130", "000/90"]
  expect label.area.corner.y < crown_y < label.area.opposite.y
  expect 1.5 <= label.area.distance_to(vec2(x_at(130_000), crown_y)) < 3.0
}

test "labels beside a short trace keep to their sides of the face" {
  reading = with_size(fracture(139_900, 0, each(45.0, 90.0), 90.0), 600)
  [seen, ahead] = labels_for([reading]) else panic("there are two labels")
  expect seen.area.opposite.x < face_x < ahead.area.corner.x and ahead.lines == ["K139?"]
}

test "a label isn't put beside a long trace, or where other traces leave no room" {
  expect labels_for([130_000, 130_100].map(at => with_size(across(at), 10_000))).is_empty()
  hemmed_in = [with_size(across(130_000), 500), across(129_700), across(130_300)]
  expect labels_for(hemmed_in).all(label => label.owner != 0)
}

test "a label beside a trace is nearer to its own fracture than to any other" {
  readings = small_discs(each(0..15), each(8, 25))
  page = marks(drawings(readings)[1])
  traces = page.filter_map(mark => (try mark.id(), mark))
  symbols = pages.symbols_in(page, :strip)
  both = traces + List.filled_by(readings.size, at => (readings[at].id, symbols[at]))
  labels = read_labels(page)
  for label in labels {
    for parts in [traces[..], both[..]] {
      (id, nearest) =
        parts.min_by(((_, mark)) => label.distance_to(mark)) else panic("there are traces")
      expect id == label.id() and label.distance_to(nearest) <= 5.0
    }
  }

  // Leaving the labels out is no way to pass.
  expect 10 * Set.of(labels.map(label => label.id())).size >= 8 * readings.size
}

test "two short traces side by side each have their whole label, on their own side" {
  (apart, turn) = (each(300.0, 500.0, 900.0, 1400.0), F64(each(0..12) * 30).to_radians())
  step = vec2(turn.cos(), turn.sin()) * apart
  first = Reading { ..fracture(132_000, 0, each(0.0, 50.0, 90.0), 90.0), persistence: :disc(400) }
  second = Reading {
    ..first,
    id: "J",
    chainage: 132_000 + lengths.nearest(step.x),
    offset: lengths.nearest(step.y),
  }

  page = marks(drawings([first, second])[1])
  (labels, symbols) = (read_labels(page), pages.symbols_in(page, :strip))
  expect labels.map(label => label.lines.size) == [2, 2]
  for at, label in labels {
    expect label.distance_to(symbols[at]) < label.distance_to(symbols[1 - at])
  }
}

test "a short trace's label isn't put above another fracture's symbol" with scenarios {
  contents = """
    id,chainage,place,dip,dip_direction,persistence,seen_from,seen_to
    K15,126.3,crown,66,324,1,124.3,128.3
    K28,127.9,crown,44,64,20,127.9,129.9
    """
  listing = """
    Ungrouped: 2 fractures
      id   chainage  dir/dip  seen  inferred  predicted
      K15  126.3     324/66   1     0         -
      K28  127.9     064/44   4.4   20.8      to 137.3

    """
  with_tool(() => {
    expect_listing(contents, "{wide_tunnel} --face 135", listing)
    page = saved_sheets()[0]
    labels = pages.read_labels(page)
    expect labels.map(label => label.lines.join(" ")) == ["K15 324/66", "K28 064/44", "K28?"]
    traces = page.filter(mark => mark.fracture is not none)
    for label in labels {
      expect traces.min_by(trace => label.distance_to(trace))?.id() == label.id()
    }
  })
}
