// The printed list. Its column for faults is tested in faults.tests.
import server/scenarios { CommandResult, read_file, run_command, write_file }
import ./main { with_tool }
import ./model { Row, Site, random_rows }
import ./runs { basic, expect_listing, run_survey, sites, survey_file }

test "the list has each family, and then the ungrouped" with scenarios {
  listing = """
    Family 1, mean 040/89: 3 fractures
      id  chainage  dir/dip  predicted
      a   110       040/86   -
      b   125.5     220/88   -
      c   139       040/90   to 147.4

    Ungrouped: 1 fracture
      id  chainage  dir/dip  predicted
      d   138       000/45   to 146

    """
  with_tool(() => {
    expect run_command(basic)
      == CommandResult { stdout: listing, stderr: "Saved 3 sheets at 1:100 in sheets\n" }
  })
}

test "a file with only a header gives an empty list" with scenarios {
  contents = "id,chainage,place,dip,dip_direction\n"
  with_tool(() => expect_listing(contents, "--heading 0 --face 140", "Ungrouped: 0 fractures\n"))
}

// ---- Forecasts ----

test "the list says how far each plane reaches beyond the face" with scenarios {
  site = each(sites)
  rows = random_rows(2, site, 70)
  with_tool(() => {
    outcome = run_survey(site, rows, "--from {site.face}")
    for row in rows {
      reach = site.trace(row, 2000).map(point => point.x).max() else panic("a trace has points")
      forecast = outcome.listed[row.id].forecast
      if reach < site.face + 0.0005 {
        expect forecast == "-"
      } else if reach >= site.face + site.ahead {
        expect forecast == "to {site.face + site.ahead} or further"
      } else {
        expect forecast.trim_prefix("to ").to_float() is some(to) and -0.002 < to - reach < 0.102
      }
    }
  })
}

test "the list forecasts a level bed, and a reading at the face, in a rising horseshoe"
    with scenarios {
  contents = """
    id,chainage,place,dip,dip_direction
    K1,1236,L2,50,130
    K2,1237.5,crown,55,120
    K3,1231,R4,47,126
    B1,1230,R3,0,0
    K4,1238.25,R0.5,70,20
    """
  listing = """
    Family 1, mean 125/51: 3 fractures
      id  chainage  dir/dip  predicted
      K1  1236      130/50   -
      K2  1237.5    120/55   to 1242.5
      K3  1231      126/47   -

    Ungrouped: 2 fractures
      id  chainage  dir/dip  predicted
      B1  1230      000/00   to 1255
      K4  1238.25   020/70   to 1258.25 or further

    """
  options = "--heading 117.5 --gradient 12 --width 8 --height 9 --wall 1 --face 1238.25"
  with_tool(() => expect_listing(contents, options, listing))
}

test "the list says when a prediction runs off the last sheet" with scenarios {
  with_tool(() => {
    expect run_command("{basic} --ahead 7").stdout.contains("040/90   to 147 or further\n")
  })
}

test "the list predicts nothing for a fracture that lies in the face" with scenarios {
  row = Row { id: "a", chainage: 140.0, place: "crown", dip: 90.0, direction: 0.0 }
  with_tool(() => {
    expect run_survey(Site {}, [row]).listed["a"].forecast == "-"
  })
}

// ---- Lengths that were seen and inferred ----

test "the list gives the length of all of a disc's parts" with scenarios {
  contents = """
    id,chainage,place,dip,dip_direction,persistence
    K1,98,L1.5,0,0,4
    K2,98,L1,0,0,10
    K3,98,L2,0,0,26
    K4,98,L2.5,0,0,
    K5,90,crown,90,100,10
    K6,92,crown,90,280,endless
    """
  listing = """
    Family 1, mean 000/00: 4 fractures
      id  chainage  dir/dip  seen  inferred  predicted
      K1  98        000/00   4     0         -
      K2  98        000/00   7     0         to 103
      K3  98        000/00   25.3  0         to 111
      K4  98        000/00   50    0         to 120 or further

    Ungrouped: 2 fractures
      id  chainage  dir/dip  seen  inferred  predicted
      K5  90        100/90   10.5  0         -
      K6  92        280/90   21.7  0         -

    """
  with_tool(() => expect_listing(contents, "--face 100", listing))
}

test "--persistence alone adds the lengths to the list" with scenarios {
  contents = """
    id,chainage,place,dip,dip_direction
    K1,60,L1,80,15
    K2,98,L2,79,20
    K3,99,crown,82,18
    K4,40,R1.5,3,190
    K5,97,L3,35,275
    """
  listing = """
    Family 1, mean 018/80: 3 fractures
      id  chainage  dir/dip  seen  inferred  predicted
      K1  60        015/80   16.4  0         -
      K2  98        020/79   10    0         to 101.6
      K3  99        018/82   7     0         to 105

    Ungrouped: 2 fractures
      id  chainage  dir/dip  seen  inferred  predicted
      K4  40        190/03   12    0         -
      K5  97        275/35   8.9   0         to 101.9

    """
  with_tool(() => expect_listing(contents, "--face 100 --persistence 12", listing))
}

test "a blank optional column, or --persistence endless, adds the lengths and changes no sheet"
    with scenarios {
  (column, option) =
    each(("persistence", ""), ("seen_from", ""), ("seen_to", ""), ("note", "--persistence endless"))
  with_tool(() => {
    _ = run_command(basic)
    plain = read_file("sheets/sheet-002.svg")
    write_file("in.csv", "{column}," + survey_file.replace("\n", "\n,"))
    expect run_command("{basic} {option}").stdout.count("seen  inferred  predicted") == 2
    expect read_file("sheets/sheet-002.svg") == plain
  })
}

test "the lengths are of what's drawn, and a fracture that reaches no sheet is still listed"
    with scenarios {
  contents = """
    ID;Chainage;Place;Dip;Dip Direction;Seen To;Persistence
    K1;99,5;L1,5;0;0;;2,6
    K2;99;R2;0;0;99,5;
    F1;70;crown;90;10;95;Endless
    K3;80;L1;60;150;;
    """
  listing = """
    Ungrouped: 4 fractures
      id  chainage  dir/dip  seen  inferred  predicted
      K1  99.5      000/00   1.8   0         to 100.8
      K2  99        000/00   3.5   0.5       to 102
      F1  70        010/90   5     5         to 120 or further
      K3  80        150/60   0     0         -

    """
  with_tool(() => expect_listing(contents, "--face 100 --from 90 --persistence 6", listing))
}

const followed_file = """
  id,chainage,place,dip,dip_direction,persistence,seen_from,seen_to
  K1,98,L1.5,0,0,16,95,100
  K2,98,R2,0,0,16,,
  K3,90,crown,90,190,,88,93
  K4,96,crown,90,100,10,96,96
  K5,97,R1,60,150,18,93,97
  """

test "the list parts what was seen from what's inferred" with scenarios {
  listing = """
    Ungrouped: 5 fractures
      id  chainage  dir/dip  seen  inferred  predicted
      K1  98        000/00   5     5         to 106
      K2  98        000/00   10    0         to 106
      K3  90        190/90   5     20        to 120 or further
      K4  96        100/90   10.5  0         -
      K5  97        150/60   12.4  2         -

    """
  with_tool(() => expect_listing(followed_file, "--face 100", listing))
}

test "when the face moves on past what was seen, dashes turn into dots" with scenarios {
  listing = """
    Ungrouped: 5 fractures
      id  chainage  dir/dip  seen  inferred  predicted
      K1  98        000/00   5     11        -
      K2  98        000/00   16    0         -
      K3  90        190/90   5     30        to 130 or further
      K4  96        100/90   10.5  0         -
      K5  97        150/60   12.4  2         -

    """
  with_tool(() => expect_listing(followed_file, "--face 110", listing))
}

test "the list measures a falling flat arch whose chainage passes zero, from a file with tabs"
    with scenarios {
  contents = """
    id,chainage,place,dip,dip_direction,persistence,seen_from,seen_to,fault
    F1,-3,-4.5,75,215,,-6,0,yes
    K1,0.5,7,40,280,9,-1.1,1,
    K2,-8.25,0,85,110,5,,,
    """
  listing = """
    Ungrouped: 3 fractures
      id  chainage  dir/dip  fault  seen  inferred  predicted
      F1  -3        215/75   yes    10.8  10.5      to 8 or further
      K1  0.5       280/40   -      2.4   3.9       to 4.6
      K2  -8.25     110/85   -      5     0         -

    """
  options =
    "--heading 290 --gradient -25 --width 12 --height 6.5 --wall 4.5 --face 2 --ahead 6 --from -20"
  with_tool(() => expect_listing(contents.replace(",", "\t"), options, listing))
}

test "with --ahead 0 the list has lengths, at any scale, but predicts nothing" with scenarios {
  contents = """
    id,chainage,place,dip,dip_direction,persistence,seen_from,seen_to
    K1,130,L2,0,0,,128,135
    K2,139,crown,46,0,,,
    """
  listing = """
    Ungrouped: 2 fractures
      id  chainage  dir/dip  seen  inferred  predicted
      K1  130       000/00   14    66        -
      K2  139       000/46   6.9   0         -

    """
  options = "--heading 0 --width 10 --height 8 --face 140 --scale 200 --ahead 0"
  with_tool(() => expect_listing(contents, options, listing))
}

test "sizes and seen stretches change no family, and the sheets hold the listed lengths"
    with scenarios {
  (site, seed) = (each(sites), each(0..3))
  (rows, options) = (random_rows(seed, site, 28), "--scale 100 --from {site.face - 25.0}")
  with_tool(() => {
    endless = run_survey(site, rows, options)
    limited = run_survey(site, model.with_limits(rows, site, seed), options)
    for id, listed in limited.listed {
      expect listed.group == endless.listed[id].group
      limited.expect_lengths(id)
    }
  })
}
