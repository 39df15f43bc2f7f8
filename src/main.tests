// These tests run the real main on a simulated machine.
import server/scenarios { CommandResult, run_command, start_command }

const survey_file = """
  id,chainage,place,dip,dip_direction
  a,110,L1.5,86,40
  b,125.5,crown,88,220
  c,139,R2,90,40
  d,138,crown,45,0
  """

const basic = "in.csv --heading 0 --width 10 --height 8 --face 140"

fn with_tool(scene: fn()) {
  scenarios.run(main, autostart: false, files: [("in.csv", survey_file)], scene)
}

test "it lists each family, and then the ungrouped" with scenarios {
  listing = """
    Family 1, mean 040/89: 3 fractures
      id  chainage  dir/dip
      a   110       040/86
      b   125.5     220/88
      c   139       040/90

    Ungrouped: 1 fracture
      id  chainage  dir/dip
      d   138       000/45

    """
  with_tool(() => {
    expect run_command(basic) == CommandResult { stdout: listing }
  })
}

test "the options say what makes a family" with scenarios {
  with_tool(() => {
    expect run_command("{basic} --spread 2").stdout.starts_with("Ungrouped: 4 fractures\n")
    expect run_command("{basic} --min-family 1").stdout.ends_with("Ungrouped: 0 fractures\n")
  })
}

test "a mistake in the readings names its line" with scenarios {
  with_tool(() => {
    message = "line 4: the chainage is beyond the face, where nothing can have been measured"
    expect run_command("{basic} --face 130")
      == CommandResult { exit_code: 1, stderr: "tunnelsheet: in.csv: {message}\n" }
  })
}

test "a missing file" with scenarios {
  with_tool(() => {
    expect run_command(basic.replace("in.csv", "x"))
      == CommandResult { exit_code: 2, stderr: "tunnelsheet: \"x\": no such file or folder\n" }
  })
}

test "an option that's out of range is named" with scenarios {
  (option, value) = each(
    ("--heading", "361"),
    ("--gradient", "101"),
    ("--width", "0"),
    ("--height", "nan"),
    ("--wall", "8"),
    ("--wall", "-1"),
    ("--face", "1e9"),
    ("--spread", "90"),
    ("--min-family", "0"),
  )
  with_tool(() => {
    outcome = run_command("{basic} {option} {value}")
    expect outcome.exit_code == 2 and outcome.stderr.lines()[0].contains(option)
  })
}

test "a reader that goes away ends the tool with 141" with scenarios {
  with_tool(() => {
    process = start_command(basic)
    process.close_output()
    expect process.wait_for_exit(1m) == 141
  })
}
