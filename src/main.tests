// These tests run the real main on a simulated machine.
import server/scenarios {
  CommandResult, check_concurrent, read_file, run_command, start_command, write_file,
}
import vectors { vec2 }
import ./model { Row, Site, random_rows }
import ./pages { Look, Mark, symbols_in }

const survey_file = """
  id,chainage,place,dip,dip_direction
  a,110,L1.5,86,40
  b,125.5,crown,88,220
  c,139,R2,90,40
  d,138,crown,45,0
  """

const basic = "in.csv --out sheets --heading 0 --width 10 --height 8 --face 140"

fn with_tool(scene: fn()) {
  scenarios.run(main, autostart: false, files: [("in.csv", survey_file)], scene)
}

test "it lists each family, and then the ungrouped" with scenarios {
  listing = """
    Family 1, mean 040/89: 3 fractures
      id  chainage  dir/dip  predicted
      a   110       040/86   -
      b   125.5     220/88   -
      c   139       040/90   to 147.4

    Ungrouped: 1 fracture
      id  chainage  dir/dip  predicted
      d   138       000/45   to 146

    """
  with_tool(() => {
    expect run_command(basic)
      == CommandResult { stdout: listing, stderr: "Saved 3 sheets at 1:100 in sheets\n" }
  })
}

test "the list says when a prediction runs off the last sheet" with scenarios {
  with_tool(() => {
    expect run_command("{basic} --ahead 7").stdout.contains("040/90   to 147 or further\n")
  })
}

// Returns the title of each sheet that's in the folder.
fn saved_titles() -> List<Text> {
  [1, 2, 3, 4].filter_map(number => {
    drawing = try read_file("sheets/sheet-00{number}.svg")
    expect drawing.ends_with("</svg>\n")
    Text((try drawing.cut_text("<title>").1).cut('<').0)
  })
}

test "the sheets run from the first reading to 20 m beyond the face" with scenarios {
  with_tool(() => {
    _ = run_command(basic)
    expect saved_titles()
      == ["100 to 125", "125 to 150", "150 to 160"].map(span => "Tunnel geology, chainage {span} m")
  })
}

test "a new run replaces all the old sheets, and leaves other files alone" with scenarios {
  with_tool(() => {
    _ = run_command(basic)
    write_file("sheets/sheet-001-edited.svg", "mine")
    _ = run_command("{basic} --title New --scale 200 --from 120 --ahead 5.5")
    expect saved_titles() == ["New, chainage 120 to 145.5 m"]
    expect read_file("sheets/sheet-001-edited.svg") == "mine"
  })
}

test "a mistake in the readings leaves the old sheets" with scenarios {
  with_tool(() => {
    _ = run_command(basic)
    expect run_command("{basic} --face 130").exit_code == 1
    expect saved_titles().size == 3
  })
}

test "with no readings there's an empty sheet" with scenarios {
  with_tool(() => {
    write_file("in.csv", survey_file.lines()[0])
    expect run_command("{basic} --ahead 0").stdout == "Ungrouped: 0 fractures\n"
    expect saved_titles() == ["Tunnel geology, chainage 125 to 140 m"]
  })
}

test "two runs at once act as if one ran after the other" with scenarios {
  with_tool(() => check_concurrent(basic, "{basic} --scale 200"))
}

test "whatever fails, old sheets are never mixed with new ones" with scenarios {
  with_tool(() => {
    _ = run_command("{basic} --title Old")
    simulate(() => { _ = run_command("{basic} --title New --scale 200") })
    titles = saved_titles()
    expect ["Old", "New"].any(run => titles.all(title => title.starts_with(run)))
  })
}

test "a folder that can't be made" with scenarios {
  with_tool(() => {
    outcome = run_command("{basic} --out in.csv")
    expect outcome.exit_code == 3 and outcome.stderr.contains("the sheets are incomplete")
    expect read_file("in.csv") == survey_file
  })
}

test "the options say what makes a family" with scenarios {
  with_tool(() => {
    expect run_command("{basic} --spread 2").stdout.starts_with("Ungrouped: 4 fractures\n")
    expect run_command("{basic} --min-family 1").stdout.ends_with("Ungrouped: 0 fractures\n")
  })
}

test "a mistake in the readings names its line" with scenarios {
  with_tool(() => {
    message = "line 4: the chainage is beyond the face, where nothing can have been measured"
    expect run_command("{basic} --face 130")
      == CommandResult { exit_code: 1, stderr: "tunnelsheet: in.csv: {message}\n" }
  })
}

test "a missing file" with scenarios {
  with_tool(() => {
    expect run_command(basic.replace("in.csv", "x"))
      == CommandResult { exit_code: 2, stderr: "tunnelsheet: \"x\": no such file or folder\n" }
  })
}

test "an option that's out of range is named" with scenarios {
  (option, value) = each(
    ("--heading", "361"),
    ("--gradient", "101"),
    ("--width", "0"),
    ("--height", "nan"),
    ("--wall", "8"),
    ("--wall", "-1"),
    ("--face", "1e9"),
    ("--ahead", "-1"),
    ("--from", "141"),
    ("--scale", "0"),
    ("--spread", "90"),
    ("--min-family", "0"),
  )
  with_tool(() => {
    outcome = run_command("{basic} {option} {value}")
    expect outcome.exit_code == 2 and outcome.stderr.lines()[0].contains(option)
  })
}

test "a reader that goes away ends the tool with 141" with scenarios {
  with_tool(() => {
    process = start_command(basic)
    process.close_output()
    expect process.wait_for_exit(1m) == 141
  })
}

// A row of the printed list. `group` is its heading, as in "Family 1, mean 040/89".
data Listed { group: Text, forecast: Text }

// All that a run makes: the list, by id, and the marks on each sheet.
data Outcome { listed: Map<Text, Listed> = Map(), sheets: List<List<Mark>> = [] }

fn run_survey(site: Site, rows: [Row], more_options: Str = "") -> Outcome {
  write_file("in.csv", model.table_of(rows))
  ran = run_command("in.csv --out sheets {site.options()} {more_options}")
  expect ran.exit_code == 0

  var outcome = Outcome {}
  for block in ran.stdout.split_text("\n\n") {
    for at, line in block.lines() {
      if at < 2 { continue }
      cells = line.words().list()
      expect not outcome.listed.has(cells[0])
      outcome.listed[cells[0]] = Listed { group: block.cut(':').0, forecast: cells[3..].join(" ") }
    }
  }

  expect outcome.listed.keys().sorted() == rows.map(row => row.id).sorted()
  while read_file("sheets/sheet-{(outcome.sheets.size + 1).zero_pad(3)}.svg") is some(drawing) {
    outcome.sheets.push(pages.marks(drawing))
  }

  outcome
}

// Returns how each group looks in a sheet's legend, having checked its size against the list.
fn Outcome.legend(self, page: [Mark]) -> Map<Text, Look> {
  texts = page.filter(mark => mark.tag.name == "text" and mark.region() == :legend)
  var looks = Map<Text, Look>()
  for symbol in symbols_in(page, :legend) {
    [name, count] = texts.filter(text => text.spot().y.is_near(symbol.spot().y, 2.0)) else continue
    members = @listed.values().count(listed => listed.group == name.words)
    expect count.words == members.with_noun("fracture", "fractures")
    looks[name.words] = symbol.look()
  }

  looks
}

test "a fracture's trace, labels and symbol show the family that the list puts it in"
    with scenarios {
  site = Site {}
  rows = random_rows(each(0..3), site, 28)
  with_tool(() => {
    outcome = run_survey(site, rows, "--from 100")
    for at, page in outcome.sheets {
      (legend, start) = (outcome.legend(page), 100.0 + 25.0 * F64(at))
      expect legend.size == 4
      for mark in page {
        id = mark.id() else mark.words.trim_suffix("?")
        listed = outcome.listed.get(id) else continue
        paint = if mark.tag.name == "text" { "fill" } else { "stroke" }
        expect mark.text(paint) == legend[listed.group].color
      }

      symbols = symbols_in(page, :strip)
      measured_here = rows.filter(row => start <= row.chainage <= start + 25.0)
      expect symbols.size == measured_here.size
      for row in measured_here {
        spot = vec2(28.0, 48.0) + vec2(row.chainage - start, site.foot() + site.offset(row)) * 10.0
        look = legend[outcome.listed[row.id].group]
        expect symbols.any(
          symbol => (symbol.spot() - spot).length() < 0.15 and symbol.look() == look
        )
      }
    }
  })
}

test "the plot has a symbol at the pole of each fracture on the sheet, and a dot for the rest"
    with scenarios {
  site = Site { heading: 25.0 }
  rows = random_rows(each(0..3), site, 28)
  with_tool(() => {
    outcome = run_survey(site, rows)
    for page in outcome.sheets {
      (legend, rim, symbols) = (outcome.legend(page), pages.rim(page), symbols_in(page, :plot))
      dots = page.filter(mark => mark.tag.name == "circle" and mark.text("stroke") == "none")
      on_sheet = Set.of(page.filter_map(mark => mark.id()))
      expect symbols.size == on_sheet.size and dots.size <= rows.size
      for row in rows {
        pole = rim.spot() + row.pole_on_net() * rim.number("r")

        // one in each square millimeter
        expect dots.any(dot => (dot.spot() - pole).length() < 1.42)
        if not on_sheet.has(row.id) { continue }
        look = legend[outcome.listed[row.id].group]
        expect symbols.any(
          symbol => (symbol.spot() - pole).length() < 0.1 and symbol.look() == look
        )
      }
    }
  })
}
