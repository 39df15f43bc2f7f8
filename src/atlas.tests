// These tests read the finished SVG back.
import html
import random
import ./drawings {
  bottom_edge, crown_y, drawings, face_x, left_edge, right_edge, top_edge, x_at, y_at,
}
import ./pages { Mark, marks, read_labels, trace_lines }
import ./samples { Kind, as_fault, fracture, north_tunnel, random_readings }
import ./symbols { undug_tint }

test "a trace is to scale, and turns dashed at the face" {
  sheets = drawings([fracture(137_000, 0, 135.0, 90.0)])
  expect trace_lines(sheets[0]).is_empty() and trace_lines(sheets[2]).is_empty()
  [dashed, solid] = trace_lines(sheets[1]) else panic("there should be two lines")
  expect not solid.is_dashed and dashed.is_dashed

  // It runs from 132 m at the left foot to 142 m at the right, and meets the face 3 m to the right
  // of the middle, which is 3.218 m along the arch.
  expect solid.spots.first() == vec2(x_at(132_000), top_edge)
  expect solid.spots.has(vec2(x_at(137_000), crown_y))
  expect solid.spots.last() == dashed.spots.first()
  expect (dashed.spots[0] - vec2(face_x, y_at(3218))).length() < 0.015
  expect dashed.spots.last() == vec2(x_at(142_000), bottom_edge)
}

fn meeting_edge(drawing: Str, x: F64) -> Set<Text> {
  var meetings = Set<Text>()
  for line in trace_lines(drawing) {
    for spot in line.spots {
      if spot.x == x { meetings.add("{line.title} at {spot.y}") }
    }
  }

  meetings
}

test "each trace enters a sheet just where it left the one before" {
  face = each(125_000, 137_777, 150_000)
  sheets = drawings(random_readings(:planes, each(0..10), face), face)
  for at in 1..sheets.size {
    leaving = meeting_edge(sheets[at - 1], right_edge)
    expect not leaving.is_empty() and leaving == meeting_edge(sheets[at], left_edge)
  }
}

test "discs and dotted traces join up from sheet to sheet too" {
  face = each(125_000, 137_777, 150_000)
  sheets = drawings(random_readings(:discs, each(0..10), face), face)
  for at in 1..sheets.size {
    expect meeting_edge(sheets[at - 1], right_edge) == meeting_edge(sheets[at], left_edge)
  }
}

test "the key on every sheet explains dots, just if some sheet has any" {
  (from, has_dots) = each((109_000, true), (108_000, false), (50_000, false))
  seen = Span { from, to: 112_000 }
  along = Reading { ..fracture(110_000, 0, 90.0, 90.0), persistence: :disc(4000), seen }
  sheets = drawings([along]).map(drawing => marks(drawing))
  expect sheets[0].any(mark => mark.is_dotted() and mark.fracture is not none) == has_dots
  for page in sheets {
    rows = page.filter(mark => mark.words.contains("inferred"))
    lines = page.filter(mark => mark.is_dotted() and mark.region() == :legend)
    if has_dots {
      expect rows is [row] and lines is [line] and line.spot().y.is_near(row.spot().y, 2.0)
    } else {
      expect rows.is_empty() and lines.is_empty()
    }
  }
}

// Round caps would narrow the gaps between dashes, and a style or an inherited pattern could undo
// the dashes altogether. Teach the pages module about a new attribute before you add it here.
test "a sheet uses only the parts of SVG that these tests understand" {
  readings = random_readings(each(Kind.all), 0)
  for token in html.tokens(drawings(readings)[1]) {
    :start(tag) = token else continue
    understood = match tag.name {
      "svg" => "xmlns width height viewbox font-family stroke-linejoin"
      "title" => ""
      "g" => if tag.get("class") == "fracture" { "class clip-path" } else { "transform" }
      "path" if tag.get("class") == "inferred" =>
        "class d fill stroke stroke-width stroke-dasharray stroke-dashoffset stroke-linecap"
      "path" => "class d fill stroke stroke-width stroke-dasharray clip-path"
      "clippath" => "id"
      "rect" => "x y width height"
      "circle" => "cx cy r fill stroke stroke-width"
      "text" => "x y font-size text-anchor fill font-weight font-style"
      else => panic("this element is new")
    }

    expect tag.attributes.all(((name, _)) => understood.words().has(name))
  }
}

test "each sheet gives its own number, and its neighbors'" {
  mentions = drawings([]).map(drawing => {
    texts = marks(drawing).map(mark => mark.words)
    texts.filter(words => words.starts_with("Sheet") or words.contains("continues")).join(", ")
  })

  expect mentions == [
    "Sheet 1 of 3, continues on sheet 2 →",
    "Sheet 2 of 3, ← continues from sheet 1, continues on sheet 3 →",
    "Sheet 3 of 3, ← continues from sheet 2",
  ]
}

test "an id can't add markup" {
  drawing = drawings([Reading { ..fracture(110_000, 0, 0.0, 90.0), id: "<script>&" }])[0]
  expect drawing.contains("&lt;script&gt;&amp;") and not drawing.contains("<script")
}

test "each sheet is A3, and has the families and the tunnel in its legend" {
  steep = [40.0, 220.0, 40.0].map(direction => fracture(110_000, 0, direction, 87.0))
  for drawing in drawings(steep + [fracture(120_000, 0, 0.0, 10.0)]) {
    expect drawing.contains("width='420.00mm' height='297.00mm'\n viewBox='0 0 420.00 297.00'")
    for words in [
      "Family 1, mean 040/89",
      "3 fractures",
      "Ungrouped",
      "1 fracture",
      "Walls 3 m high",
    ] {
      expect drawing.contains(">{words}<")
    }
  }
}

test "the page grows to hold many families, or a wide strip" {
  (scale, count) = each((100, 18), (50, 1))
  readings = List.filled_by(count, at => fracture(110_000, 0, F64(20 * at), 60.0))
  atlas = Atlas(Survey(north_tunnel(), readings, 5.0, 1), Span { from: 0, to: 1 }, scale)
  tags = html.tokens(atlas.draw(atlas.sheets[0], ""))
    .filter_map(token => if token is :start(tag) { tag } else { none })
  height = tags[0].get("height")?.trim_suffix("mm").to_float() else panic("a page has a height")
  lowest_text = tags.filter_map(tag => tag.get("y")?.to_float()).max() else panic("there's text")
  expect 297.0 < lowest_text < height
}

test "a label is on its own trace, and has a question mark and a tint just if that's predicted" {
  readings = random_readings(:planes, each(0..10))
  page = marks(drawings(readings)[1])
  expect not read_labels(page).is_empty()
  for label in read_labels(page) {
    reading = readings.first_where(reading => reading.id == label.id())
      else panic("a label names a fracture")
    (id, lie) = (reading.id, reading.orientation.notation())
    is_ahead = label.opposite.x > face_x
    if is_ahead {
      expect label.corner.x > face_x and label.lines == ["{id}?"]
    } else {
      expect label.lines == [id] or label.lines == [id, lie]
    }

    expect label.box.text("fill") == if is_ahead { undug_tint } else { "white" }
    expect page.any(mark => {
      mark.fracture == "{id} {lie}"
        and mark.is_dashed() == is_ahead
        and mark.distance_to(label.box.spot()) < 0.02
    })
  }
}

// With seed 33, a trace cuts only the corner of a square that a label would otherwise take.
test "a label hides no other trace, symbol or label" {
  expect_nothing_hidden(random_readings(:planes, each(0..40)))
}

test "nor does a label that's on a dotted trace, or beside a short one" {
  expect_nothing_hidden(random_readings(:discs, each(0..20)))
}

test "a label never hides where a trace dies out, or turns from solid to dotted" {
  for drawing in drawings(random_readings(:discs, each(0..20))) {
    ends = trace_lines(drawing).flat_map(line => [line.spots[0], line.spots[line.spots.size - 1]])
    for label in read_labels(marks(drawing)) {
      expect not ends.any(end => label.overlaps(end - 1.2, end + 1.2))
    }
  }
}

test "a label hides none of another fault's width" {
  kind = each(Kind.planes_and_faults, Kind.discs_and_faults)
  for drawing in drawings(random_readings(kind, each(0..10))) {
    page = marks(drawing)
    faults = page.filter(mark => mark.fracture is not none and mark.number("stroke-width") == 1.2)
    for label in read_labels(page) {
      for fault in faults {
        if fault.id() == label.id() { continue }
        expect label.box.lines()[0].all(corner => fault.distance_to(corner) > 0.58)
        for line in fault.lines() {
          expect not line.any(spot => label.overlaps(spot - 0.4, spot + 0.4))
          for end in 1..line.size { expect not label.hides(line[end - 1], line[end]) }
        }
      }
    }
  }
}

// The last dot can be 2.5 mm short of the end, and is all that shows where the end is.
test "a label never hides a fault's first or last dot" {
  readings = random_readings(:discs, each(0..20)).map(as_fault)
  for drawing in drawings(readings) {
    page = marks(drawing)
    for mark in page.filter(mark => mark.fracture is not none and mark.is_dotted()) {
      for line in mark.lines() {
        dots = mark.dots_on(line)
        for (end, dot) in [(line[0], dots[0]), (line[line.size - 1], dots[dots.size - 1])] {
          if [left_edge, face_x, right_edge].has(end.x) or [top_edge, bottom_edge].has(end.y) {
            continue
          }

          expect not read_labels(page).any(label => label.overlaps(dot - 0.4, dot + 0.4))
        }
      }
    }
  }
}

fn expect_nothing_hidden(readings: [Reading]) {
  for drawing in drawings(readings) {
    (page, lines) = (marks(drawing), trace_lines(drawing))
    (all_labels, symbols) = (read_labels(page), pages.symbols_in(page, :strip))
    for at, label in all_labels {
      expect not all_labels[..at].any(other => label.overlaps(other.corner, other.opposite))
      expect not symbols.any(symbol => label.overlaps(symbol.spot() - 1.2, symbol.spot() + 1.2))
      for line in lines {
        if line.title.cut(' ').0 == label.id() { continue }
        for end in 1..line.spots.size {
          expect not label.hides(line.spots[end - 1], line.spots[end])
        }
      }
    }
  }
}

// The part on the left ends at 113.47 m, and the part on the right begins a meter further on.
test "a sheet that falls between two parts of a trace doesn't mark its pole" {
  reading = Reading { ..fracture(110_000, -10_000, 335.0, 80.0), persistence: :disc(22_000) }
  survey = Survey(north_tunnel(), [reading], 20.0, none)
  atlas = Atlas(survey, Span { from: 113_000, to: 114_500 }, 2)
  expect atlas.sheets.map(sheet => pages.symbols_in(marks(atlas.draw(sheet, "")), :plot).size)
    == [1, 0, 1]
}

// Returns small discs of three families and some strays, in the last 8 m before the face.
fn small_discs(seed: Int, count: Size) -> List<Reading> {
  var rng = random.new(seed)
  List.filled_by(count, at => {
    (chainage, offset) = (rng.between(132_000, 140_000), rng.between(-4000, 4000))
    direction = [40, 100, 170, rng.below(360)][rng.below(4)]
    reading = fracture(chainage, offset, F64(direction), F64(rng.between(60, 90)))
    Reading {
      ..reading,
      id: "K{at}",
      persistence: :disc(rng.between(100, 2500)),
      is_fault: at % 3 == 0,
    }
  })
}

test "a label beside a trace is nearer to its own fracture than to any other" {
  readings = small_discs(each(0..15), each(8, 25))
  page = marks(drawings(readings)[1])
  traces = page.filter_map(mark => (try mark.id(), mark))
  symbols = pages.symbols_in(page, :strip)
  both = traces + List.filled_by(readings.size, at => (readings[at].id, symbols[at]))
  labels = read_labels(page)
  for label in labels {
    for parts in [traces[..], both[..]] {
      (id, nearest) =
        parts.min_by(((_, mark)) => label.distance_to(mark)) else panic("there are traces")
      expect id == label.id() and label.distance_to(nearest) <= 5.0
    }
  }

  // Leaving the labels out is no way to pass.
  expect 10 * Set.of(labels.map(label => label.id())).size >= 8 * readings.size
}

test "a label that had to be moved hides nothing either" {
  expect_nothing_hidden(small_discs(each(0..10), 25))
}

test "two short traces side by side each have their whole label, on their own side" {
  (apart, turn) = (each(300.0, 500.0, 900.0, 1400.0), F64(each(0..12) * 30).to_radians())
  step = vec2(turn.cos(), turn.sin()) * apart
  first = Reading { ..fracture(132_000, 0, each(0.0, 50.0, 90.0), 90.0), persistence: :disc(400) }
  second = Reading {
    ..first,
    id: "J",
    chainage: 132_000 + lengths.nearest(step.x),
    offset: lengths.nearest(step.y),
  }

  page = marks(drawings([first, second])[1])
  (labels, symbols) = (read_labels(page), pages.symbols_in(page, :strip))
  expect labels.map(label => label.lines.size) == [2, 2]
  for at, label in labels {
    expect label.distance_to(symbols[at]) < label.distance_to(symbols[1 - at])
  }
}

// Each line of a prediction that shows a gap without the labels has to show one with them.
fn expect_gaps_in_sight(page: [Mark]) {
  boxes = read_labels(page).map(label => label.box.text("d"))
  bare = page.filter(mark => mark.words == "" and not boxes.has(mark.text("d")))
  for trace in page.filter(mark => mark.fracture is not none and mark.is_dashed()) {
    for line in trace.lines() {
      expect pages.shows_gap(page, trace, line) or not pages.shows_gap(bare, trace, line)
    }
  }
}

// The prediction dies out, or else runs off the sheet, this far beyond the face.
test "a lone prediction has its label and a gap in sight, whatever its length and slant" {
  (length, runs_off) = (each(0..12) * 130 + 650, each(false, true))
  face = if runs_off { 149_500 - length } else { 140_000 }
  reading = Reading {
    ..fracture(face - 500, 0, each(90.0, 50.0, 25.0), 90.0),
    id: if runs_off { "F1" } else { each("F1", "Fault-12") },
    persistence: if runs_off { :endless } else { :disc(2 * length + 2400) },
    is_fault: each(false, true),
  }

  page = marks(drawings([reading], face)[1])
  expect read_labels(page).any(label => label.lines == ["{reading.id}?"])
  expect_gaps_in_sight(page)
}

test "a label leaves a gap in sight where other traces and symbols cover some" {
  var rng = random.new(each(0..30))
  readings = List.filled_by(7, at => {
    (chainage, offset) = (rng.between(139_500, 140_001), rng.between(-4000, 4000))
    reading = fracture(chainage, offset, F64(rng.between(20, 160)), F64(rng.between(10, 90)))
    Reading {
      ..reading,
      id: "K{at}",
      persistence: :disc(rng.between(2000, 5000)),
      is_fault: at % 3 == 0,
    }
  })

  expect_gaps_in_sight(marks(drawings(readings)[1]))
}
