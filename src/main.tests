// These tests run the real main on a simulated machine.
import server/scenarios {
  CommandResult, check_concurrent, read_file, run_command, start_command, write_file,
}

const survey_file = """
  id,chainage,place,dip,dip_direction
  a,110,L1.5,86,40
  b,125.5,crown,88,220
  c,139,R2,90,40
  d,138,crown,45,0
  """

const basic = "in.csv --out sheets --heading 0 --width 10 --height 8 --face 140"

fn with_tool(scene: fn()) {
  scenarios.run(main, autostart: false, files: [("in.csv", survey_file)], scene)
}

test "it lists each family, and then the ungrouped" with scenarios {
  listing = """
    Family 1, mean 040/89: 3 fractures
      id  chainage  dir/dip  predicted
      a   110       040/86   -
      b   125.5     220/88   -
      c   139       040/90   to 147.4

    Ungrouped: 1 fracture
      id  chainage  dir/dip  predicted
      d   138       000/45   to 146

    """
  with_tool(() => {
    expect run_command(basic)
      == CommandResult { stdout: listing, stderr: "Saved 3 sheets at 1:100 in sheets\n" }
  })
}

test "the list says when a prediction runs off the last sheet" with scenarios {
  with_tool(() => {
    expect run_command("{basic} --ahead 7").stdout.contains("040/90   to 147 or further\n")
  })
}

// Returns the title of each sheet that's in the folder.
fn saved_titles() -> List<Text> {
  [1, 2, 3, 4].filter_map(number => {
    drawing = try read_file("sheets/sheet-00{number}.svg")
    expect drawing.ends_with("</svg>\n")
    Text((try drawing.cut_text("<title>").1).cut('<').0)
  })
}

test "the sheets run from the first reading to 20 m beyond the face" with scenarios {
  with_tool(() => {
    _ = run_command(basic)
    expect saved_titles()
      == ["100 to 125", "125 to 150", "150 to 160"].map(span => "Tunnel geology, chainage {span} m")
  })
}

test "a new run replaces all the old sheets, and leaves other files alone" with scenarios {
  with_tool(() => {
    _ = run_command(basic)
    write_file("sheets/sheet-001-edited.svg", "mine")
    _ = run_command("{basic} --title New --scale 200 --from 120 --ahead 5.5")
    expect saved_titles() == ["New, chainage 120 to 145.5 m"]
    expect read_file("sheets/sheet-001-edited.svg") == "mine"
  })
}

test "a mistake in the readings leaves the old sheets" with scenarios {
  with_tool(() => {
    _ = run_command(basic)
    expect run_command("{basic} --face 130").exit_code == 1
    expect saved_titles().size == 3
  })
}

test "with no readings there's an empty sheet" with scenarios {
  with_tool(() => {
    write_file("in.csv", survey_file.lines()[0])
    expect run_command("{basic} --ahead 0").stdout == "Ungrouped: 0 fractures\n"
    expect saved_titles() == ["Tunnel geology, chainage 125 to 140 m"]
  })
}

test "two runs at once act as if one ran after the other" with scenarios {
  with_tool(() => check_concurrent(basic, "{basic} --scale 200"))
}

test "whatever fails, old sheets are never mixed with new ones" with scenarios {
  with_tool(() => {
    _ = run_command("{basic} --title Old")
    simulate(() => { _ = run_command("{basic} --title New --scale 200") })
    titles = saved_titles()
    expect ["Old", "New"].any(run => titles.all(title => title.starts_with(run)))
  })
}

test "a folder that can't be made" with scenarios {
  with_tool(() => {
    outcome = run_command("{basic} --out in.csv")
    expect outcome.exit_code == 3 and outcome.stderr.contains("the sheets are incomplete")
    expect read_file("in.csv") == survey_file
  })
}

test "the options say what makes a family" with scenarios {
  with_tool(() => {
    expect run_command("{basic} --spread 2").stdout.starts_with("Ungrouped: 4 fractures\n")
    expect run_command("{basic} --min-family 1").stdout.ends_with("Ungrouped: 0 fractures\n")
  })
}

test "a mistake in the readings names its line" with scenarios {
  with_tool(() => {
    message = "line 4: the chainage is beyond the face, where nothing can have been measured"
    expect run_command("{basic} --face 130")
      == CommandResult { exit_code: 1, stderr: "tunnelsheet: in.csv: {message}\n" }
  })
}

test "a missing file" with scenarios {
  with_tool(() => {
    expect run_command(basic.replace("in.csv", "x"))
      == CommandResult { exit_code: 2, stderr: "tunnelsheet: \"x\": no such file or folder\n" }
  })
}

test "an option that's out of range is named" with scenarios {
  (option, value) = each(
    ("--heading", "361"),
    ("--gradient", "101"),
    ("--width", "0"),
    ("--height", "nan"),
    ("--wall", "8"),
    ("--wall", "-1"),
    ("--face", "1e9"),
    ("--ahead", "-1"),
    ("--from", "141"),
    ("--scale", "0"),
    ("--spread", "90"),
    ("--min-family", "0"),
  )
  with_tool(() => {
    outcome = run_command("{basic} {option} {value}")
    expect outcome.exit_code == 2 and outcome.stderr.lines()[0].contains(option)
  })
}

test "a reader that goes away ends the tool with 141" with scenarios {
  with_tool(() => {
    process = start_command(basic)
    process.close_output()
    expect process.wait_for_exit(1m) == 141
  })
}
