// Where traces and symbols are drawn.
import vectors { vec2 }
import server/scenarios
import ./drawings {
  bottom_edge, crown_y, drawings, face_x, left_edge, right_edge, top_edge, x_at, y_at,
}
import ./main { with_tool }
import ./model { random_rows }
import ./pages { symbols_in, trace_lines }
import ./runs { Strip, check_trace, run_survey, sites }
import ./samples { fracture, random_readings }

test "a trace is to scale, and turns dashed at the face" {
  sheets = drawings([fracture(137_000, 0, 135.0, 90.0)])
  expect trace_lines(sheets[0]).is_empty() and trace_lines(sheets[2]).is_empty()
  [dashed, solid] = trace_lines(sheets[1]) else panic("there should be two lines")
  expect not solid.is_dashed and dashed.is_dashed

  // It runs from 132 m at the left foot to 142 m at the right, and meets the face 3 m to the right
  // of the middle, which is 3.218 m along the arch.
  expect solid.spots.first() == vec2(x_at(132_000), top_edge)
  expect solid.spots.has(vec2(x_at(137_000), crown_y))
  expect solid.spots.last() == dashed.spots.first()
  expect (dashed.spots[0] - vec2(face_x, y_at(3218))).length() < 0.015
  expect dashed.spots.last() == vec2(x_at(142_000), bottom_edge)
}

test "the sheets show each plane where it cuts the tunnel that the options describe"
    with scenarios {
  (site, scale) = (each(sites), each("", "--scale 50", "--scale 250"))
  rows = random_rows(1, site, 14)
  with_tool(() => {
    for page in run_survey(site, rows, scale).sheets {
      strip = Strip.of(page, site)
      for row in rows {
        check_trace(page.filter(mark => mark.id() == row.id), strip, site, row)
      }
    }
  })
}

test "the sheets show each disc where it cuts the lining, and solid just where it was seen"
    with scenarios {
  (site, seed) = (each(sites), each(0..4))
  rows = model.with_limits(random_rows(1, site, 14), site, seed)
  with_tool(() => {
    for page in run_survey(site, rows).sheets {
      strip = Strip.of(page, site)
      for row in rows {
        check_trace(page.filter(mark => mark.id() == row.id), strip, site, row)
      }
    }
  })
}

test "a fracture's trace, labels and symbol show the family that the list puts it in"
    with scenarios {
  site = each(sites)
  var rows = random_rows(each(0..3), site, 28)
  if each(false, true) { rows = model.with_limits(rows, site, 0) }
  with_tool(() => {
    outcome = run_survey(site, rows, "--from {site.face - 30.0}")
    for page in outcome.sheets {
      (legend, strip) = (outcome.legend(page), Strip.of(page, site))
      expect legend.size == 4
      for mark in page {
        id = mark.id() else mark.words.trim_suffix("?")
        listed = outcome.listed.get(id) else continue
        paint = if mark.tag.name == "text" { "fill" } else { "stroke" }
        expect mark.text(paint) == legend[listed.group].color
      }

      symbols = symbols_in(page, :strip)
      measured_here = rows.filter(row => strip.caption.from <= row.chainage <= strip.caption.to)
      expect symbols.size == measured_here.size
      for row in measured_here {
        spot = strip.place(row.chainage, site.offset(row))
        look = legend[outcome.listed[row.id].group]
        expect symbols.any(
          symbol => (symbol.spot() - spot).length() < 0.15 and symbol.look() == look
        )
      }
    }
  })
}

// ---- From sheet to sheet ----

fn meeting_edge(drawing: Str, x: F64) -> Set<Text> {
  var meetings = Set<Text>()
  for line in trace_lines(drawing) {
    for spot in line.spots {
      if spot.x == x { meetings.add("{line.title} at {spot.y}") }
    }
  }

  meetings
}

test "each trace enters a sheet just where it left the one before" {
  face = each(125_000, 137_777, 150_000)
  sheets = drawings(random_readings(:planes, each(0..10), face), face)
  for at in 1..sheets.size {
    leaving = meeting_edge(sheets[at - 1], right_edge)
    expect not leaving.is_empty() and leaving == meeting_edge(sheets[at], left_edge)
  }
}

test "discs and dotted traces join up from sheet to sheet" {
  face = each(125_000, 137_777, 150_000)
  sheets = drawings(random_readings(:discs, each(0..10), face), face)
  for at in 1..sheets.size {
    expect meeting_edge(sheets[at - 1], right_edge) == meeting_edge(sheets[at], left_edge)
  }
}
