// These tests read the finished SVG back.
import html
import ./drawings {
  bottom_edge, crown_y, drawings, face_x, left_edge, right_edge, top_edge, x_at, y_at,
}
import ./pages { marks, trace_lines }
import ./samples { Kind, fracture, north_tunnel, random_readings }

test "a trace is to scale, and turns dashed at the face" {
  sheets = drawings([fracture(137_000, 0, 135.0, 90.0)])
  expect trace_lines(sheets[0]).is_empty() and trace_lines(sheets[2]).is_empty()
  [dashed, solid] = trace_lines(sheets[1]) else panic("there should be two lines")
  expect not solid.is_dashed and dashed.is_dashed

  // It runs from 132 m at the left foot to 142 m at the right, and meets the face 3 m to the right
  // of the middle, which is 3.218 m along the arch.
  expect solid.spots.first() == vec2(x_at(132_000), top_edge)
  expect solid.spots.has(vec2(x_at(137_000), crown_y))
  expect solid.spots.last() == dashed.spots.first()
  expect (dashed.spots[0] - vec2(face_x, y_at(3218))).length() < 0.015
  expect dashed.spots.last() == vec2(x_at(142_000), bottom_edge)
}

fn meeting_edge(drawing: Str, x: F64) -> Set<Text> {
  var meetings = Set<Text>()
  for line in trace_lines(drawing) {
    for spot in line.spots {
      if spot.x == x { meetings.add("{line.title} at {spot.y}") }
    }
  }

  meetings
}

test "each trace enters a sheet just where it left the one before" {
  face = each(125_000, 137_777, 150_000)
  sheets = drawings(random_readings(:planes, each(0..10), face), face)
  for at in 1..sheets.size {
    leaving = meeting_edge(sheets[at - 1], right_edge)
    expect not leaving.is_empty() and leaving == meeting_edge(sheets[at], left_edge)
  }
}

test "discs and dotted traces join up from sheet to sheet too" {
  face = each(125_000, 137_777, 150_000)
  sheets = drawings(random_readings(:discs, each(0..10), face), face)
  for at in 1..sheets.size {
    expect meeting_edge(sheets[at - 1], right_edge) == meeting_edge(sheets[at], left_edge)
  }
}

test "the key on every sheet explains dots, just if some sheet has any" {
  (from, has_dots) = each((109_000, true), (108_000, false), (50_000, false))
  seen = Span { from, to: 112_000 }
  along = Reading { ..fracture(110_000, 0, 90.0, 90.0), persistence: :disc(4000), seen }
  sheets = drawings([along]).map(drawing => marks(drawing))
  expect sheets[0].any(mark => mark.is_dotted() and mark.fracture is not none) == has_dots
  for page in sheets {
    rows = page.filter(mark => mark.words.contains("inferred"))
    lines = page.filter(mark => mark.is_dotted() and mark.region() == :legend)
    if has_dots {
      expect rows is [row] and lines is [line] and line.spot().y.is_near(row.spot().y, 2.0)
    } else {
      expect rows.is_empty() and lines.is_empty()
    }
  }
}

// Round caps would narrow the gaps between dashes, and a style or an inherited pattern could undo
// the dashes altogether. Teach the pages module about a new attribute before you add it here.
test "a sheet uses only the parts of SVG that these tests understand" {
  readings = random_readings(each(Kind.all), 0)
  for token in html.tokens(drawings(readings)[1]) {
    :start(tag) = token else continue
    understood = match tag.name {
      "svg" => "xmlns width height viewbox font-family stroke-linejoin"
      "title" => ""
      "g" => if tag.get("class") == "fracture" { "class clip-path" } else { "transform" }
      "path" if tag.get("class") == "inferred" =>
        "class d fill stroke stroke-width stroke-dasharray stroke-dashoffset stroke-linecap"
      "path" => "class d fill stroke stroke-width stroke-dasharray clip-path"
      "clippath" => "id"
      "rect" => "x y width height"
      "circle" => "cx cy r fill stroke stroke-width"
      "text" => "x y font-size text-anchor fill font-weight font-style"
      else => panic("this element is new")
    }

    expect tag.attributes.all(((name, _)) => understood.words().has(name))
  }
}

test "each sheet gives its own number, and its neighbors'" {
  mentions = drawings([]).map(drawing => {
    texts = marks(drawing).map(mark => mark.words)
    texts.filter(words => words.starts_with("Sheet") or words.contains("continues")).join(", ")
  })

  expect mentions == [
    "Sheet 1 of 3, continues on sheet 2 →",
    "Sheet 2 of 3, ← continues from sheet 1, continues on sheet 3 →",
    "Sheet 3 of 3, ← continues from sheet 2",
  ]
}

test "an id can't add markup" {
  drawing = drawings([Reading { ..fracture(110_000, 0, 0.0, 90.0), id: "<script>&" }])[0]
  expect drawing.contains("&lt;script&gt;&amp;") and not drawing.contains("<script")
}

test "each sheet is A3, and has the families and the tunnel in its legend" {
  steep = [40.0, 220.0, 40.0].map(direction => fracture(110_000, 0, direction, 87.0))
  for drawing in drawings(steep + [fracture(120_000, 0, 0.0, 10.0)]) {
    expect drawing.contains("width='420.00mm' height='297.00mm'\n viewBox='0 0 420.00 297.00'")
    for words in [
      "Family 1, mean 040/89",
      "3 fractures",
      "Ungrouped",
      "1 fracture",
      "Walls 3 m high",
    ] {
      expect drawing.contains(">{words}<")
    }
  }
}

test "the page grows to hold many families, or a wide strip" {
  (scale, count) = each((100, 18), (50, 1))
  readings = List.filled_by(count, at => fracture(110_000, 0, F64(20 * at), 60.0))
  atlas = Atlas(Survey(north_tunnel(), readings, 5.0, 1), Span { from: 0, to: 1 }, scale)
  tags = html.tokens(atlas.draw(atlas.sheets[0], ""))
    .filter_map(token => if token is :start(tag) { tag } else { none })
  height = tags[0].get("height")?.trim_suffix("mm").to_float() else panic("a page has a height")
  lowest_text = tags.filter_map(tag => tag.get("y")?.to_float()).max() else panic("there's text")
  expect 297.0 < lowest_text < height
}

// The part on the left ends at 113.47 m, and the part on the right begins a meter further on.
test "a sheet that falls between two parts of a trace doesn't mark its pole" {
  reading = Reading { ..fracture(110_000, -10_000, 335.0, 80.0), persistence: :disc(22_000) }
  survey = Survey(north_tunnel(), [reading], 20.0, none)
  atlas = Atlas(survey, Span { from: 113_000, to: 114_500 }, 2)
  expect atlas.sheets.map(sheet => pages.symbols_in(marks(atlas.draw(sheet, "")), :plot).size)
    == [1, 0, 1]
}
