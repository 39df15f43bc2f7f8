// The command's options, messages and exit codes. These tests run the real main on a simulated
// machine, as any other can by calling `with_tool`.
import server/scenarios { CommandResult, read_file, run_command, start_command, write_file }
import ./model { Row, Site, random_rows }
import ./runs { basic, run_survey, saved_titles, survey_file }

// Starts a machine on which in.csv holds `survey_file`.
pub fn with_tool(scene: fn()) {
  scenarios.run(main, autostart: false, files: [("in.csv", survey_file)], scene)
}

// ---- Options ----

test "an option that's left out has the default that README.md gives" with scenarios {
  command = "{basic} --width 14 --height 11"
  defaults = "--wall 4 --gradient 0 --ahead 20 --from 50 --scale 200 --spread 20 --min-family 3"
  with_tool(() => {
    // The first reading along the tunnel is in the last row.
    write_file("in.csv", "{survey_file}\ne,99,R1,20,300")
    implied = (run_command(command), saved_titles(), read_file("sheets/sheet-002.svg"))
    stated =
      (run_command("{command} {defaults}"), saved_titles(), read_file("sheets/sheet-002.svg"))
    expect implied.1.size == 3 and implied == stated
  })
}

test "the sheets run from the first reading to 20 m beyond the face" with scenarios {
  with_tool(() => {
    _ = run_command(basic)
    expect saved_titles()
      == ["100 to 125", "125 to 150", "150 to 160"].map(span => "Tunnel geology, chainage {span} m")
  })
}

test "with no readings there's an empty sheet" with scenarios {
  with_tool(() => {
    write_file("in.csv", survey_file.lines()[0])
    expect run_command("{basic} --ahead 0").stdout == "Ungrouped: 0 fractures\n"
    expect saved_titles() == ["Tunnel geology, chainage 125 to 140 m"]
  })
}

test "the options say what makes a family" with scenarios {
  with_tool(() => {
    expect run_command("{basic} --spread 2").stdout.starts_with("Ungrouped: 4 fractures\n")
    expect run_command("{basic} --min-family 1").stdout.ends_with("Ungrouped: 0 fractures\n")
  })
}

test "--persistence is the size of each fracture that has none of its own" with scenarios {
  rows = model.with_limits(random_rows(1, Site {}, 14), Site {}, 0)
  filled = rows.map(row => Row { ..row, persistence: row.persistence else 7.5 })
  with_tool(() => {
    _ = run_survey(Site {}, filled, "--scale 1000")
    expected = read_file("sheets/sheet-001.svg")
    for (option, is_same) in [("7.5", true), ("ENDLESS", false)] {
      _ = run_survey(Site {}, rows, "--scale 1000 --persistence {option}")
      expect (read_file("sheets/sheet-001.svg") == expected) == is_same
    }
  })
}

test "an option that's out of range is named" with scenarios {
  (option, value) = each(
    ("--heading", "361"),
    ("--gradient", "101"),
    ("--width", "0"),
    ("--height", "nan"),
    ("--wall", "8"),
    ("--wall", "-1"),
    ("--face", "1e9"),
    ("--ahead", "-1"),
    ("--from", "141"),
    ("--persistence", "0"),
    ("--persistence", "10001"),
    ("--persistence", "high"),
    ("--scale", "0"),
    ("--spread", "90"),
    ("--min-family", "0"),
  )
  with_tool(() => {
    outcome = run_command("{basic} {option} {value}")
    expect outcome.exit_code == 2 and outcome.stderr.lines()[0].contains(option)
  })
}

test "a tunnel that's too low for a semicircle needs --wall" with scenarios {
  with_tool(() => {
    outcome = run_command("{basic} --height 4")
    expect outcome.exit_code == 2 and outcome.stdout == "" and outcome.stderr.contains("--wall")
  })
}

// ---- Messages and exit codes ----

test "a mistake in the readings names its line" with scenarios {
  with_tool(() => {
    message = "line 4: the chainage is beyond the face, where nothing can have been measured"
    expect run_command("{basic} --face 130")
      == CommandResult { exit_code: 1, stderr: "tunnelsheet: in.csv: {message}\n" }
  })
}

test "a table that can't be understood is refused with the reason" with scenarios {
  header = survey_file.lines()[0]
  (contents, message) = each(
    ("id,chainage", "the header has no column named place"),
    ("{header},ID", "the header has more than one column named id"),
    ("{header}\na,1", "line 2: the row has a different number of cells than the header"),
    (
      "{header}\nK1,130,L2,50,40\n\nK2,131,R8.5,50,40\n",
      "line 4: the place isn't on the walls or the roof",
    ),
    (
      "{header}\nK1,130,L2,50,40\nK2,131,R2,50,40\nK1,132,crown,60,45\n",
      "line 4: an earlier reading has the same id",
    ),
  )
  with_tool(() => {
    write_file("in.csv", contents)
    expect run_command(basic)
      == CommandResult { exit_code: 1, stderr: "tunnelsheet: in.csv: {message}\n" }
  })
}

test "a wrong persistence or seen stretch is refused with its line" with scenarios {
  (rest, line) = each(
    ("persistence\nK1,98,L1.5,55,174,5\nK2,99,R2,60,170,3-10", 3),
    ("seen_from,seen_to\nK1,98,L1.5,55,174,98,100\nK2,97,R2,60,170,,\nK3,99,R2,60,170,95,100.5", 4),
    ("seen_from,seen_to\nK1,90,L1.5,55,174,92,96", 2),
  )
  with_tool(() => {
    write_file("in.csv", "{survey_file.lines()[0]},{rest}\n")
    outcome = run_command("{basic} --heading 100 --face 100")
    expect outcome.exit_code == 1 and outcome.stdout == "" and saved_titles().is_empty()
    expect outcome.stderr.contains("line {line}: ")
  })
}

test "a fault column that can't be understood is refused" with scenarios {
  (rest, message) = each(
    (
      "fault\nF1,90,crown,90,100,yes\nF2,88,crown,90,280,maybe",
      "line 3: the fault column has to be yes, no or blank",
    ),
    ("fault,Fault\nF1,90,crown,90,100,yes,no", "the header has more than one column named fault"),
  )
  with_tool(() => {
    write_file("in.csv", "{survey_file.lines()[0]},{rest}\n")
    expect run_command("{basic} --heading 100 --face 100")
      == CommandResult { exit_code: 1, stderr: "tunnelsheet: in.csv: {message}\n" }
  })
}

test "a file that isn't UTF-8 ends the run with 2" with scenarios {
  with_tool(() => {
    write_file("in.csv", concat([survey_file, "\n", [0xfc], ",120,0,10,10"]))
    expect run_command(basic).exit_code == 2
  })
}

test "a missing file is named, and ends the run with 2" with scenarios {
  with_tool(() => {
    expect run_command(basic.replace("in.csv", "x"))
      == CommandResult { exit_code: 2, stderr: "tunnelsheet: \"x\": no such file or folder\n" }
  })
}

test "a reader that goes away ends the tool with 141" with scenarios {
  with_tool(() => {
    process = start_command(basic)
    process.close_output()
    expect process.wait_for_exit(1m) == 141
  })
}
