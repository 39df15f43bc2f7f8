// Saving the sheets, in place of those of an earlier run.
import server/scenarios { check_concurrent, read_file, run_command, write_file }
import ./main { with_tool }
import ./runs { basic, saved_titles, survey_file }

test "a new run replaces all the old sheets, and leaves other files alone" with scenarios {
  with_tool(() => {
    _ = run_command(basic)
    write_file("sheets/sheet-001-edited.svg", "mine")
    _ = run_command("{basic} --title New --scale 200 --from 120 --ahead 5.5")
    expect saved_titles() == ["New, chainage 120 to 145.5 m"]
    expect read_file("sheets/sheet-001-edited.svg") == "mine"
  })
}

test "a mistake in the readings leaves the old sheets" with scenarios {
  with_tool(() => {
    _ = run_command(basic)
    expect run_command("{basic} --face 130").exit_code == 1
    expect saved_titles().size == 3
  })
}

test "two runs at once act as if one ran after the other" with scenarios {
  with_tool(() => check_concurrent(basic, "{basic} --scale 200"))
}

test "whatever fails, old sheets are never mixed with new ones" with scenarios {
  with_tool(() => {
    _ = run_command("{basic} --title Old")
    simulate(() => { _ = run_command("{basic} --title New --scale 200") })
    titles = saved_titles()
    expect ["Old", "New"].any(run => titles.all(title => title.starts_with(run)))
  })
}

test "whatever fails, a run that reports success has saved all its sheets, and no others"
    with scenarios {
  with_tool(() => {
    _ = run_command("{basic} --title Old")
    var exit_code = 1
    simulate(() => {
      exit_code = run_command("{basic} --title New --scale 200").exit_code
    })

    if exit_code == 0 {
      expect saved_titles() == ["New, chainage 100 to 150 m", "New, chainage 150 to 160 m"]
    }
  })
}

test "a folder that can't be made ends the run with 3" with scenarios {
  with_tool(() => {
    outcome = run_command("{basic} --out in.csv")
    expect outcome.exit_code == 3 and outcome.stderr.contains("the sheets are incomplete")
    expect read_file("in.csv") == survey_file
  })
}
