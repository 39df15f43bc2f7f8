import server/scenarios
import ./drawings { corners_from, crown_y, face_x, left_edge }
import ./geometry { Spot }
import ./lining { Span }
import ./main { with_tool }
import ./pages { Mark }
import ./runs { Strip, is_at, run_survey, sites }
import ./samples { north_tunnel }

fn frames(scale: layout.Scale) -> List<Text> {
  tunnel = north_tunnel()
  sheets = layout.sheets(Span { from: 103_000, to: 160_000 }, scale, tunnel.section)
  sheets.map(sheet => draw(sheet, tunnel, "").xml())
}

test "only rock beyond the face is tinted and called predicted" {
  expect frames(100).map(frame => frame.contains(">FACE<")) == [false, true, false]
  expect frames(100).map(frame => frame.contains(">PREDICTED<")) == [false, true, true]
  expect not frames(100)[0].contains(symbols.undug_tint)
  expect pages.marks(frames(100)[1]).any(mark => {
    mark.text("fill") == symbols.undug_tint
      and mark.text("d").ends_with("Z")
      and mark.lines() == [corners_from(face_x)]
  })
}

test "the ruler numbers round chainages within what's drawn" {
  expect [100, 105, 106, 125].map(meters => frames(100)[0].contains(">{meters}<"))
    == [false, true, false, true]
  expect [110, 115, 150].map(meters => frames(200)[0].contains(">{meters}<")) == [true, false, true]
}

test "a narrow strip names only its sides" {
  expect frames(200)[0].contains(">LEFT WALL<")
  expect frames(500)[0].contains(">LEFT<") and not frames(500)[0].contains("WALL")
}

// At 1:100 the springlines are 30 mm from the strip's top and bottom edges.
test "each side's name is beside that side, with the left wall on top" {
  (name, y) = each(
    ("LEFT WALL", 63.0),
    ("LEFT ARCH", 117.27),
    ("CROWN", crown_y),
    ("RIGHT ARCH", 195.81),
    ("RIGHT WALL", 250.08),
  )
  expect pages.marks(frames(100)[0]).any(mark => mark.words == name and mark.spot().y == y)
}

test "the ruler across the strip numbers every meter, from foot to foot" {
  beside = pages.marks(frames(100)[1]).filter(mark => mark.spot().x < left_edge)
  expect beside.filter_map(mark => mark.words.to_int()) == List.filled_by(21, at => at - 10)
}

fn has_line(page: [Mark], from: Spot, to: Spot) -> Bool {
  page.any(mark => mark.lines() is [[start, end]] and is_at(start, from) and is_at(end, to))
}

test "the rulers, the scale bar and the face are to the traces' scale" with scenarios {
  (site, scale) = (each(sites), each(100, 250))
  with_tool(() => {
    for page in run_survey(site, [], "--scale {scale} --from {site.face - 33.0}").sheets {
      strip = Strip.of(page, site)
      (from, to, foot) = (strip.caption.from, strip.caption.to, site.foot())
      (left, bottom) = (strip.crown.x, strip.place(from, foot).y)
      for offset in [-site.springline(), 0.0, site.springline()] {
        expect has_line(page, strip.place(from, offset), strip.place(to, offset))
      }

      for mark in page {
        meters = mark.words.to_float() else continue
        if mark.spot().x < left - 1.0 and mark.spot().y < bottom + 2.0 {
          tick = strip.place(from, meters)
          expect mark.spot().y.is_near(tick.y, 1.0) and has_line(page, tick - vec2(1.2, 0.0), tick)
        } else if mark.spot().y < bottom + 10.0 {
          tick = strip.place(meters, foot)
          expect mark.spot().x.is_near(tick.x, 0.02) and has_line(page, tick, tick + vec2(0.0, 2.5))
        }
      }

      // The first mark is the paper itself.
      footer =
        page[1..].filter(mark => mark.region() == :strip and 10.0 < mark.spot().y - bottom < 20.0)
      bar = footer.flat_map(mark => mark.lines()).sum(block => block[1].x - block[0].x)
      expect footer.any(mark => mark.words == "{bar * strip.caption.scale / 1000.0} m")

      if from <= site.face <= to {
        above = strip.place(site.face, -foot) - vec2(0.0, 8.0)
        expect has_line(page, above, strip.place(site.face, foot))
        expect page.any(mark => mark.words == "{site.face} m")
      }
    }
  })
}
