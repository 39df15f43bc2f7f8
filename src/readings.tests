import ./samples { north_tunnel }

const header = "id,chainage,place,dip,dip_direction\n"

test "a table may come from a spreadsheet in any of the usual forms" {
  text = each(
    "id,chainage,place,dip,dip_direction\nK1,120.5,L1.5,62.5,45\n",
    "\u{feff}Note;Dip Direction;Dip;Place;Chainage;ID\r\nwet;45;62,5;l 1,5;120,5;K1\r\n;;;;;\r\n",
    "id\tchainage\tplace\tdip\tdip_direction\n\n K1 \t120.5\t-9.354\t62.5\t045",
  )
  lie = Orientation { dip: 62.5, direction: 45.0 }
  expect parse(text, north_tunnel()).readings
    == [Reading { id: "K1", chainage: 120_500, offset: -9354, orientation: lie }]
}

test "a blank row is skipped wherever it is, but counts as a line" {
  (separator, blank, at) =
    (each(",", ";", "\t"), each("", "  ", ",,", ",,,,", ",,,,,,"), each(0..3))
  var lines: List<Text> = [header.trim(), "a,100,0,10,10", "b,110,0,10,10"]
  lines.insert(at, blank)
  text = lines.join("\n").replace(",", separator)
  expect parse(text, north_tunnel()).readings.map(reading => reading.id) == ["a", "b"]
  expect parse(text + "00", north_tunnel()) fails InvalidTable.bad_row(4, :bad_direction)
}

test "only a column that's ignored may be repeated" {
  expect parse("note,Note,{header}wet,open,a,100,0,10,10", north_tunnel()).readings.size == 1
  expect parse("Dip,{header}20,a,100,0,10,10", north_tunnel()) fails InvalidTable.repeated_column(
    "dip"
  )
}

test "a quote that isn't closed can't swallow the readings after it" {
  text = "{header.trim()},note\na,100,0,10,10,\"wet\nb,110,0,10,10,dry\n"
  expect parse(text, north_tunnel()) fails csv.ParseError { line: 2, kind: :unclosed_quote }
}

test "two ditto marks can't make one reading out of two" {
  text = "id,chainage,rock,place,dip,dip_direction\nb,110,\",0,20,20\nc,120,\",0,80,300\n"
  expect parse(text, north_tunnel()) fails InvalidTable.bad_row(2, _)
}

// Returns a header and four readings, with one of `notes` put into each line as it is.
fn with_notes(notes: [Text], column: Size, separator: Str) -> Text {
  List
    .filled_by(5, line => {
      row = if line == 0 { header.trim() } else { "K{line},100,L2,10,10" }
      var cells = row.split(',').map(cell => Text(cell))
      cells.insert(column, notes[line])
      cells.join(separator)
    })
    .join("\n")
}

test "wherever two stray quotes are, no reading is lost between them" {
  (opening, closing) = each(("\"", "\""), ("\"wet", "5\""))
  first = each(0..4)
  var notes = List.filled(5, Text("dry"))
  notes[first] = opening
  notes[each(first + 1..5)] = closing
  text = with_notes(notes, each(0..6), each(",", ";", "\t")).replace("\n", each("\n", "\r\n"))
  _ = parse(text, north_tunnel()) catch InvalidTable(invalid) {
    // A quote in the header may take a column's name with it.
    if first == 0 and invalid is :missing_column(_) { return }
    expect invalid is :bad_row(line, _) and line == first + 1
    return
  }

  panic("the table was accepted")
}

test "a note may have several lines, or many numbers" {
  var notes = List.filled(5, Text("dry"))
  notes[each(0..5)] =
    each("\"wet, open, rough,\nclay, 3 mm, rusty, long\"", "\"1,2,3,4,5,6,7\"", "\"2\n3\"")
  expect parse(with_notes(notes, each(0..6), each(",", "\t")), north_tunnel()).readings.size == 4
}

test "commas in a heading don't hide the semicolons between the cells" {
  fill = "fill (clay, calcite, quartz, chlorite, gouge, none, other)"
  text = "id;chainage;place;dip;dip_direction;{fill}\na;100,5;L1,5;10;10;clay\n"
  expect parse(text, north_tunnel()).readings.map(reading => reading.chainage) == [100_500]
}

test "another separator in an ignored column never changes the readings" {
  (separator, other) = (each(",", ";", "\t"), each(",", ";", "\t", "|"))
  if other == separator { return }
  notes = List.filled(5, "wet{other}".repeat(each(0..12)))
  plain = with_notes(List.filled(5, Text("dry")), 0, ",")
  expect parse(with_notes(notes, each(0..6), separator), north_tunnel())
    == parse(plain, north_tunnel())
}

test "a decimal comma is read only between semicolons" {
  text = header.replace(",", "\t") + "a\t1,200\t0\t10\t10"
  expect parse(text, north_tunnel()) fails InvalidTable.bad_row(2, :bad_chainage)
}

test "a no-break space around a cell is like any other space" {
  text = "id\u{a0},chainage,place,dip,dip_direction\na,100\u{a0},L\u{a0}2,10,10\n"
  expect parse(text, north_tunnel()) == parse("{header}a,100,L2,10,10", north_tunnel())
  expect parse("{text}\u{a0},9,0,1,1", north_tunnel()) fails InvalidTable.bad_row(3, :bad_id)
  expect parse("{text}a\u{a0},9,0,1,1", north_tunnel()) fails InvalidTable.bad_row(3, :repeated_id)
}

test "each kind of place" {
  (place, offset) =
    each(("crown", 0), ("R8", 0), ("R3", 7854), ("L0", -10_854), ("+2", 2000), ("10.854", 10_854))
  expect parse("{header}a,140,{place},90,360", north_tunnel()).readings[0].offset == offset
}

test "a reading that makes no sense is refused with its line" {
  (row, mistake) = each(
    ("b,120,0,10", Mistake.uneven_row),
    ("b,120,5,0,10,10", Mistake.uneven_row),
    ("b", Mistake.uneven_row),
    (",,,,10", Mistake.bad_id),
    ("b\u{202e},120,0,10,10", Mistake.bad_id),
    (" ,120,0,10,10", Mistake.bad_id),
    ("\"b\nc\",120,0,10,10", Mistake.bad_id),
    ("a,120,0,10,10", Mistake.repeated_id),
    ("b,,0,10,10", Mistake.bad_chainage),
    ("b,-1e30,0,10,10", Mistake.bad_chainage),
    ("b,\"1,200\",0,10,10", Mistake.bad_chainage),
    ("b,140.001,0,10,10", Mistake.beyond_face),
    ("b,120,,10,10", Mistake.bad_place),
    ("b,120,left,10,10", Mistake.bad_place),
    ("b,120,L8.1,10,10", Mistake.off_lining),
    ("b,120,R-1,10,10", Mistake.off_lining),
    ("b,120,-10.855,10,10", Mistake.off_lining),
    ("b,120,0,90.1,10", Mistake.bad_dip),
    ("b,120,0,nan,10", Mistake.bad_dip),
    ("b,120,0,-1,10", Mistake.bad_dip),
    ("b,120,0,,10", Mistake.bad_dip),
    ("b,120,0,10,", Mistake.bad_direction),
    ("b,120,0,10,360.1", Mistake.bad_direction),
    ("b,120,0,10,-1", Mistake.bad_direction),
    ("b,120,0,10,NE", Mistake.bad_direction),
  )
  _ = parse("{header}a,100,0,10,10\n{row}\n", north_tunnel()) catch InvalidTable(invalid) {
    expect invalid == :bad_row(3, mistake)
    return
  }

  panic("the row was accepted")
}

expect parse(header, north_tunnel()).readings.is_empty()
expect parse("", north_tunnel()) fails InvalidTable.missing_column("id")

expect parse("id,chainage,place,dip\n", north_tunnel()) fails InvalidTable.missing_column(
  "dip_direction"
)

test "a damaged table is read or refused, without a panic" (position: u16, new_byte: u8?) {
  var bytes = concat([header, "K1,120.5,L1.5,62.5,45\nK2,99,-3,0,360\n"])
  at = Int(position) % bytes.size
  if new_byte is some(byte) { bytes[at] = byte } else { bytes.truncate(at) }
  found = parse(bytes.utf8_lossy(), north_tunnel()) catch _ { return }
  expect found.readings.all(reading => reading.offset.abs() <= 10_854)
}

test "a persistence is in meters or endless, and a blank one is the usual one" {
  (written, expected) = each(
    ("0.1", Persistence.disc(100)),
    ("2,6", Persistence.disc(2600)),
    (" 10000\u{a0}", Persistence.disc(10_000_000)),
    ("EndLess", Persistence.endless),
    (" ", Persistence.disc(7000)),
  )
  text = " Persistence;{header.replace(",", ";")}{written};a;100;0;10;10"
  expect parse(text, north_tunnel(), :disc(7000)).readings[0].persistence == expected
}

expect parse("{header}a,100,0,10,10", north_tunnel(), :disc(7000)).readings[0].persistence
  == :disc(7000)

test "any other persistence is refused with its line" {
  written = each("0", "0.0999", "10000.001", "-5", "3-10", "high", "nan", "inf", "5 m", "\"2,6\"")
  text = "persistence,{header}{written},a,100,0,10,10"
  expect parse(text, north_tunnel()) fails InvalidTable.bad_row(2, :bad_persistence)
}

test "an optional column can't be repeated" {
  name = each(optional_columns)
  text = "{name},{name.upper_ascii()},{header},,a,100,0,10,10"
  expect parse(text, north_tunnel()) fails InvalidTable.repeated_column(_)
}

test "a seen stretch may end at the reading or the face, and a blank cell sets no limit" {
  (cells, seen) = each(
    ("-2,5;140", Span { from: -2500, to: 140_000 }),
    ("100;100", Span { from: 100_000, to: 100_000 }),
    ("99.5; ", Span { ..everywhere, from: 99_500 }),
    (";120", Span { ..everywhere, to: 120_000 }),
    (";", everywhere),
  )
  text = "Seen From;SEEN_TO;{header.replace(",", ";")}{cells};a;100;0;10;10"
  expect parse(text, north_tunnel()).readings[0].seen == seen
}

test "a stretch that can't have been seen is refused with its line" {
  (cells, mistake) = each(
    ("start,", Mistake.bad_seen),
    (",face", Mistake.bad_seen),
    ("-1e7,", Mistake.bad_seen),
    (",nan", Mistake.bad_seen),
    ("\"99,5\",", Mistake.bad_seen),
    ("100.001,", Mistake.seen_elsewhere),
    (",99.999", Mistake.seen_elsewhere),
    ("110,90", Mistake.seen_elsewhere),
    ("90,140.001", Mistake.seen_ahead),
  )
  text = "seen_from,seen_to,{header}{cells},a,100,0,10,10"
  _ = parse(text, north_tunnel()) catch InvalidTable(invalid) {
    expect invalid == :bad_row(2, mistake)
    return
  }

  panic("the row was accepted")
}

test "a fault is marked by yes in any case, and no or a blank is none" {
  (written, is_fault) = each(
    ("yes", true),
    ("YES", true),
    (" yEs\u{a0}", true),
    ("No", false),
    ("", false),
    (" ", false),
  )
  text = " Fault,{header}{written},a,100,0,10,10"
  expect parse(text, north_tunnel()).readings[0].is_fault == is_fault
}

test "anything else in the fault column is refused with its line" {
  written = each("maybe", "1", "0", "y", "true", "-", "yes?", "yes no", "fault")
  text = "fault,{header}{written},a,100,0,10,10"
  expect parse(text, north_tunnel()) fails InvalidTable.bad_row(2, :bad_fault)
}
