// What marking a fault changes, and what it doesn't. A fault's dots, dashes and labels are tested
// with those of other traces, in dots.tests, dashes.tests and labels.tests.
import server/scenarios { read_file, run_command, write_file }
import ./drawings { drawings, ink_on_wall }
import ./main { with_tool }
import ./model { random_rows }
import ./pages { Mark, marks, symbols_in }
import ./runs {
  Listed, Strip, basic, check_trace, expect_listing, expect_weight, run_survey, sites, survey_file,
}
import ./samples {
  as_fault, fracture, meeting_right_wall, random_readings, seen_only_where_measured,
}

// ---- In the list ----

test "the list marks each fault, which is grouped like any other fracture" with scenarios {
  contents = """
    id,chainage,place,dip,dip_direction,fault
    F1,82,L2,70,130,yes
    K1,80,R1,72,126,no
    K2,97,crown,68,134,
    K3,90,R2,20,300,No
    """
  listing = """
    Family 1, mean 130/70: 3 fractures
      id  chainage  dir/dip  fault  predicted
      F1  82        130/70   yes    -
      K1  80        126/72   -      -
      K2  97        134/68   -      to 104.3

    Ungrouped: 1 fracture
      id  chainage  dir/dip  fault  predicted
      K3  90        300/20   -      to 109.5

    """
  with_tool(() => expect_listing(contents, "--face 100", listing))
}

test "the fault column comes before the lengths" with scenarios {
  contents = """
    id,chainage,place,dip,dip_direction,persistence,seen_from,seen_to,fault
    F1,90,crown,90,100,endless,,,YES
    F2,88,crown,90,280,10,,,Yes
    K1,98,L1,0,0,10,97,99,no
    """
  listing = """
    Ungrouped: 3 fractures
      id  chainage  dir/dip  fault  seen  inferred  predicted
      F1  90        100/90   yes    21.7  0         -
      F2  88        280/90   yes    10.5  0         -
      K1  98        000/00   -      2     5         to 103

    """
  with_tool(() => expect_listing(contents, "--face 100", listing))
}

test "a fault that reaches no sheet is still marked in the list" with scenarios {
  contents = """
    Fault;ID;Chainage;Place;Dip;Dip Direction
    yes;F1;60;crown;90;100
    ;K1;99;L2;0;0
    """
  listing = """
    Ungrouped: 2 fractures
      id  chainage  dir/dip  fault  seen  inferred  predicted
      F1  60        100/90   yes    0     0         -
      K1  99        000/00   -      4     0         to 102

    """
  with_tool(() => expect_listing(contents, "--face 100 --from 90 --persistence 6", listing))
}

test "the list has the fault column whenever the file does" with scenarios {
  contents = """
    id,chainage,place,dip,dip_direction,fault
    F1,90,crown,90,100,
    K1,90,R2,20,300,no
    """
  listing = """
    Ungrouped: 2 fractures
      id  chainage  dir/dip  fault  predicted
      F1  90        100/90   -      -
      K1  90        300/20   -      to 109.5

    """
  with_tool(() => expect_listing(contents, "--face 100", listing))
}

test "a note that says fault marks nothing" with scenarios {
  contents = """
    id,chainage,place,dip,dip_direction,note
    F1,90,crown,90,100,fault
    """
  listing = """
    Ungrouped: 1 fracture
      id  chainage  dir/dip  predicted
      F1  90        100/90   -

    """
  with_tool(() => expect_listing(contents, "--face 100", listing))
}

// ---- On the sheets ----

test "just the faults are heavy, at any scale, and solid, dotted or dashed like any other trace"
    with scenarios {
  (site, scale) = (each(sites), each(50, 100, 500))
  rows = model.with_faults(model.with_limits(random_rows(1, site, 14), site, scale), each(0..3))
  with_tool(() => {
    outcome = run_survey(site, rows, "--scale {scale}")
    for page in outcome.sheets {
      strip = Strip.of(page, site)
      for row in rows {
        paths = page.filter(mark => mark.id() == row.id)
        expect outcome.listed[row.id].is_fault == row.is_fault
        expect_weight(paths, row.is_fault)
        check_trace(paths, strip, site, row)
      }
    }
  })
}

// The fault runs down the right wall. The others run with it, or cross it on their way to the face.
test "no crowd chops up a fault, or fills its gaps" {
  (chainage, is_seen) = each((133_000, true), (133_000, false), (143_000, true))
  var fault = as_fault(meeting_right_wall(chainage, 135.0))
  if not is_seen { fault = seen_only_where_measured(fault) }

  // Three alike make a family, so their ink isn't the fault's.
  var crowd = [8500, 9000, 9500].map(offset => fracture(110_000, offset, 0.0, 0.0))
    + [106.0, 107.0, 108.0].map(direction => meeting_right_wall(chainage, direction))
  if not is_seen or each(false, true) { crowd = crowd.map(seen_only_where_measured) }

  // These dots lie in the face, so they go over the frame.
  if each(false, true) {
    crowd.push(seen_only_where_measured(meeting_right_wall(140_000, 150.0)))
  }

  crowd.insert(each(0, 3, 6), fault)
  expect ink_on_wall(crowd, chainage) == ink_on_wall([fault], chainage)
}

test "the only traces in front of a fault are solid ones over its dots, and dashes beyond them" {
  readings = random_readings(:discs_and_faults, each(0..10))
  in_face = seen_only_where_measured(meeting_right_wall(140_000, 135.0))
  for drawing in drawings(readings + [in_face].first_items(each(0, 1))) {
    traces = marks(drawing).filter(mark => mark.fracture is not none)
    for at, fault in traces {
      if fault.number("stroke-width") != 1.2 { continue }
      in_front = traces[at..].filter(mark => mark.number("stroke-width") != 1.2)
      expect in_front.all(mark => fault.is_dotted() and not mark.is_dotted())
    }
  }
}

test "the key on every sheet has a row for faults, just if some sheet draws one" {
  (reading, has_row) = each(
    (as_fault(fracture(110_000, 0, 0.0, 90.0)), true),
    (as_fault(fracture(98_000, 0, 135.0, 90.0)), true),  // measured before the first sheet
    (as_fault(fracture(60_000, 0, 0.0, 90.0)), false),
    (fracture(110_000, 0, 0.0, 90.0), false),
  )
  for drawing in drawings([fracture(130_000, 0, 0.0, 90.0), reading]) {
    key = marks(drawing).filter(mark => mark.region() == :legend)
    rows = key.filter(mark => mark.words == "A fault")
    lines = key.filter(mark => mark.text("stroke-width") == "1.2")
    if has_row {
      expect rows is [row] and lines is [line] and line.spot().y.is_near(row.spot().y, 2.0)
    } else {
      expect rows.is_empty() and lines.is_empty()
    }
  }
}

// ---- What stays the same ----

// Returns each line's title, color and spots, and each symbol, whatever their order.
fn traces_and_symbols(page: [Mark]) -> List<Text> {
  var traces = List<Text>()
  for mark in page {
    title = mark.fracture else continue
    traces += mark.lines().map(line => "{title} {mark.text("stroke")} {line}")
  }

  symbols = symbols_in(page, :strip) + symbols_in(page, :plot)
  (traces + symbols.map(symbol => "{symbol.look()} {symbol.spot()}")).sorted()
}

test "marking faults changes no family, length or forecast, and moves no trace" with scenarios {
  (site, seed) = (each(sites), each(0..3))
  rows = model.with_limits(random_rows(seed, site, 28), site, seed)
  with_tool(() => {
    (plain, marked) = (run_survey(site, rows), run_survey(site, model.with_faults(rows, seed)))
    expect marked.listed.any((_, listed) => listed.is_fault)
    expect marked.listed.values().map(listed => Listed { ..listed, is_fault: false })
      == plain.listed.values()
    expect marked.sheets.map(page => traces_and_symbols(page))
      == plain.sheets.map(page => traces_and_symbols(page))
  })
}

test "a fault column that marks nothing changes no sheet" with scenarios {
  with_tool(() => {
    _ = run_command(basic)
    plain = read_file("sheets/sheet-002.svg")
    write_file("in.csv", "fault," + survey_file.replace("\n", each("\n,", "\nno,")))
    expect run_command(basic).exit_code == 0 and read_file("sheets/sheet-002.svg") == plain
  })
}
