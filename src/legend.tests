import ./drawings { drawings }
import ./lining { Span }
import ./pages { Mark, marks }
import ./readings { Reading }
import ./samples { fracture, north_tunnel }

fn drawn() -> List<Mark> {
  readings = [fracture(0, 0, 40.0, 84.0), fracture(0, 0, 170.0, 30.0), fracture(0, 0, 40.0, 86.0)]
  tunnel = Tunnel { ..north_tunnel(), heading: 117.5, gradient: -1.2 }
  legend = Legend.of(Survey(tunnel, readings, 20.0, 1), has_dots: false, has_faults: false)
  pages.marks(legend.drawing.xml())
}

test "each family's row has its own mean, beside a line of its own color" {
  (index, words) = each((0, "Family 1, mean 040/85"), (1, "Family 2, mean 170/30"))
  page = drawn()
  row = page.first_where(mark => mark.words == words) else panic("the family has a row")
  lines = page.filter(mark => mark.lines() is [[start, _]] and start.y.is_near(row.spot().y, 2.0))
  expect lines is [line] and line.text("stroke") == symbols.color(:family(index))
}

test "the legend repeats the tunnel that was given" {
  words = each(
    "Heading 117.5°, gradient -1.2%",
    "Width 10 m, height 8 m",
    "Walls 3 m high",
    "Lining 21.708 m around",
  )
  expect drawn().any(mark => mark.words == words)
}

test "the cross section is upright, and in proportion" {
  lines = drawn().flat_map(mark => mark.lines())
  lining = lines.max_by(line => line.size) else panic("the legend has lines")
  (left_foot, crown, right_foot) = (lining[0], lining[lining.size / 2], lining[lining.size - 1])
  meter = (right_foot.x - left_foot.x) / 10.0
  expect (crown - left_foot - vec2(5.0, -8.0) * meter).length() < 0.02
}

test "the key on every sheet explains dots, just if some sheet has any" {
  (from, has_dots) = each((109_000, true), (108_000, false), (50_000, false))
  seen = Span { from, to: 112_000 }
  along = Reading { ..fracture(110_000, 0, 90.0, 90.0), persistence: :disc(4000), seen }
  sheets = drawings([along]).map(drawing => marks(drawing))
  expect sheets[0].any(mark => mark.is_dotted() and mark.fracture is not none) == has_dots
  for page in sheets {
    rows = page.filter(mark => mark.words.contains("inferred"))
    lines = page.filter(mark => mark.is_dotted() and mark.region() == :legend)
    if has_dots {
      expect rows is [row] and lines is [line] and line.spot().y.is_near(row.spot().y, 2.0)
    } else {
      expect rows.is_empty() and lines.is_empty()
    }
  }
}
