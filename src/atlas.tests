// These tests read the finished SVG back.
import html
import random
import ./lengths { Millimeters }
import ./readings { Reading }
import ./samples { fracture, north_tunnel }
import ./svg { Spot }
import ./tunnel { Tunnel }

// Draws three sheets at 1:100, from 100 m to 175 m. Each strip runs from x = 28 to x = 278.
fn drawings(readings: [Reading], face: Millimeters = 140_000) -> List<Text> {
  survey = Survey(Tunnel { ..north_tunnel(), face }, readings, 20.0, none)
  atlas = Atlas(survey, Span { from: 100_000, to: 175_000 }, 100)
  atlas.sheets.map(sheet => atlas.draw(sheet, "North drive"))
}

// One unbroken line of a trace.
data Line { title: Text, is_dashed: Bool, spots: List<Spot> }

fn trace_lines(drawing: Str) -> List<Line> {
  var lines = List<Line>()
  for group in drawing.split_text("<g class='fracture'><title>").list()[1..] {
    for token in html.tokens(group.cut_text("</g>").0) {
      :start(tag) = token else continue
      for run in (tag.get("d") else panic("a trace has only paths")).split('M').list()[1..] {
        is_dashed = tag.get("stroke-dasharray") is not none
        lines.push(Line { title: group.cut('<').0, is_dashed, spots: run.words().map(read_spot) })
      }
    }
  }

  lines
}

fn read_spot(pair: Str) -> Spot {
  numbers = pair.split(',').filter_map(number => number.to_float())
  vec2(numbers[0], numbers[1])
}

// Round numbers are common, so that traces often begin, turn or lie just on an edge or the face.
fn random_readings(seed: Int, face: Millimeters) -> List<Reading> {
  var rng = random.new(seed)
  List.filled_by(30, at => {
    (length, angle) = if at % 2 == 0 { (5000, 45) } else { (1, 1) }
    chainage = rng.between(90_000, face) / length * length
    (direction, dip) = (rng.below(360) / angle * angle, rng.below(90 / angle + 1) * angle)
    offset = rng.between(-10_000, 10_000) / length * length
    Reading { ..fracture(chainage, offset, F64(direction), F64(dip)), id: "K{at}" }
  })
}

test "a trace is to scale, and turns dashed at the face" {
  sheets = drawings([fracture(137_000, 0, 135.0, 90.0)])
  expect trace_lines(sheets[0]).is_empty() and trace_lines(sheets[2]).is_empty()
  [solid, dashed] = trace_lines(sheets[1]) else panic("there should be two lines")
  expect not solid.is_dashed and dashed.is_dashed

  // It runs from 132 m at the left foot to 142 m at the right, and meets the face 3 m to the right
  // of the middle, which is 3.218 m along the arch.
  expect solid.spots.first() == vec2(98.0, 48.0) and solid.spots.has(vec2(148.0, 156.54))
  expect solid.spots.last() == dashed.spots.first()
  expect (dashed.spots[0] - vec2(178.0, 188.72)).length() < 0.015
  expect dashed.spots.last() == vec2(198.0, 265.08)
}

fn meeting_edge(drawing: Str, x: F64) -> Set<Text> {
  var meetings = Set<Text>()
  for line in trace_lines(drawing) {
    for spot in line.spots {
      if spot.x == x { meetings.add("{line.title} at {spot.y}") }
    }
  }

  meetings
}

test "each trace enters a sheet just where it left the one before" {
  face = each(125_000, 137_777, 150_000)
  sheets = drawings(random_readings(each(0..10), face), face)
  for at in 1..sheets.size {
    leaving = meeting_edge(sheets[at - 1], 278.0)
    expect not leaving.is_empty() and leaving == meeting_edge(sheets[at], 28.0)
  }
}

test "traces are dashed beyond the face, and only there" {
  face = each(100_000, 125_000, 137_500, 175_000)
  for at, drawing in drawings(random_readings(each(0..10), face), face) {
    face_x = 28.0 + F64(face - 100_000 - 25_000 * at) / 100.0
    for line in trace_lines(drawing) {
      expect line.spots.all(spot => 28.0 <= spot.x <= 278.0 and 48.0 <= spot.y <= 265.08)
      expect line.spots.all(spot => if line.is_dashed {
        spot.x >= face_x
      } else {
        spot.x <= face_x
      })
    }
  }
}

test "an id can't add markup" {
  drawing = drawings([Reading { ..fracture(110_000, 0, 0.0, 90.0), id: "<script>&" }])[0]
  expect drawing.contains("&lt;script&gt;&amp;") and not drawing.contains("<script")
}

test "each sheet is A3, and has the families and the tunnel in its legend" {
  steep = [40.0, 220.0, 40.0].map(direction => fracture(110_000, 0, direction, 87.0))
  for drawing in drawings(steep + [fracture(120_000, 0, 0.0, 10.0)]) {
    expect drawing.contains("width='420.00mm' height='297.00mm'\n viewBox='0 0 420.00 297.00'")
    for words in [
      "Family 1, mean 040/89",
      "3 fractures",
      "Ungrouped",
      "1 fracture",
      "Walls 3 m high",
    ] {
      expect drawing.contains(">{words}<")
    }
  }
}

test "the page grows to hold many families, or a wide strip" {
  (scale, count) = each((100, 18), (50, 1))
  readings = List.filled_by(count, at => fracture(110_000, 0, F64(20 * at), 60.0))
  atlas = Atlas(Survey(north_tunnel(), readings, 5.0, 1), Span { from: 0, to: 1 }, scale)
  tags = html.tokens(atlas.draw(atlas.sheets[0], ""))
    .filter_map(token => if token is :start(tag) { tag } else { none })
  height = tags[0].get("height")?.trim_suffix("mm").to_float() else panic("a page has a height")
  lowest_text = tags.filter_map(tag => tag.get("y")?.to_float()).max() else panic("there's text")
  expect 297.0 < lowest_text < height
}
