// The page as a whole. What's drawn on it is tested in the file for each part, such as dots.tests.
import html
import ./drawings { drawings }
import ./pages { marks }
import ./samples { Kind, fracture, north_tunnel, random_readings }

test "each sheet is A3, and has the families and the tunnel in its legend" {
  steep = [40.0, 220.0, 40.0].map(direction => fracture(110_000, 0, direction, 87.0))
  for drawing in drawings(steep + [fracture(120_000, 0, 0.0, 10.0)]) {
    expect drawing.contains("width='420.00mm' height='297.00mm'\n viewBox='0 0 420.00 297.00'")
    for words in [
      "Family 1, mean 040/89",
      "3 fractures",
      "Ungrouped",
      "1 fracture",
      "Walls 3 m high",
    ] {
      expect drawing.contains(">{words}<")
    }
  }
}

test "the page grows to hold many families, or a wide strip" {
  (scale, count) = each((100, 18), (50, 1))
  readings = List.filled_by(count, at => fracture(110_000, 0, F64(20 * at), 60.0))
  atlas = Atlas(Survey(north_tunnel(), readings, 5.0, 1), Span { from: 0, to: 1 }, scale)
  tags = html.tokens(atlas.draw(atlas.sheets[0], ""))
    .filter_map(token => if token is :start(tag) { tag } else { none })
  height = tags[0].get("height")?.trim_suffix("mm").to_float() else panic("a page has a height")
  lowest_text = tags.filter_map(tag => tag.get("y")?.to_float()).max() else panic("there's text")
  expect 297.0 < lowest_text < height
}

test "each sheet gives its own number, and its neighbors'" {
  mentions = drawings([]).map(drawing => {
    texts = marks(drawing).map(mark => mark.words)
    texts.filter(words => words.starts_with("Sheet") or words.contains("continues")).join(", ")
  })

  expect mentions == [
    "Sheet 1 of 3, continues on sheet 2 →",
    "Sheet 2 of 3, ← continues from sheet 1, continues on sheet 3 →",
    "Sheet 3 of 3, ← continues from sheet 2",
  ]
}

test "an id can't add markup" {
  drawing = drawings([Reading { ..fracture(110_000, 0, 0.0, 90.0), id: "<script>&" }])[0]
  expect drawing.contains("&lt;script&gt;&amp;") and not drawing.contains("<script")
}

// Round caps would narrow the gaps between dashes, and a style or an inherited pattern could undo
// the dashes altogether. Teach the pages module about a new attribute before you add it here.
test "a sheet uses only the parts of SVG that these tests understand" {
  readings = random_readings(each(Kind.all), 0)
  for token in html.tokens(drawings(readings)[1]) {
    :start(tag) = token else continue
    understood = match tag.name {
      "svg" => "xmlns width height viewbox font-family stroke-linejoin"
      "title" => ""
      "g" => if tag.get("class") == "fracture" { "class clip-path" } else { "transform" }
      "path" if tag.get("class") == "inferred" =>
        "class d fill stroke stroke-width stroke-dasharray stroke-dashoffset stroke-linecap"
      "path" => "class d fill stroke stroke-width stroke-dasharray clip-path"
      "clippath" => "id"
      "rect" => "x y width height"
      "circle" => "cx cy r fill stroke stroke-width"
      "text" => "x y font-size text-anchor fill font-weight font-style"
      else => panic("this element is new")
    }

    expect tag.attributes.all(((name, _)) => understood.words().has(name))
  }
}
