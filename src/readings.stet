// Reads the geologists' table of fractures.
import csv
import unicode
import ./lengths { Meters, Millimeters }
import ./lining { Span, everywhere }
import ./orientation { Bearing, Dip, Orientation }
import ./persistence { Persistence }
import ./section { Section }
import ./tunnel { Tunnel }

// One fracture, and the point on the lining where it was measured.
pub data Reading {
  id: Text,
  chainage: Millimeters,
  offset: Millimeters,
  orientation: Orientation,
  persistence: Persistence = :endless,
  seen: Span = everywhere,  // the stretch in which the geologist followed its trace
  is_fault: Bool = false,
}

pub data Table { readings: List<Reading>, has_length_columns: Bool, has_fault_column: Bool }

const columns: List<Text> = ["id", "chainage", "place", "dip", "dip_direction"]
const length_columns: List<Text> = ["persistence", "seen_from", "seen_to"]
const optional_columns: List<Text> = length_columns + ["fault"]

const separators: List<csv.Separator> = [',', ';', '\t']

pub table Mistake | message: Str {
  uneven_row      | "the row has a different number of cells than the header"
  quoted_rows     | "a quote here runs on into a later row, so remove it or close it"
  bad_id          | "the id is blank or has a control character"
  repeated_id     | "an earlier reading has the same id"
  bad_chainage    | "the chainage has to be a number of meters, within a million of 0"
  beyond_face     | "the chainage is beyond the face, where nothing can have been measured"
  bad_place       | "the place has to be crown, a side and a height such as L1.5, or a distance"
  off_lining      | "the place isn't on the walls or the roof"
  bad_dip         | "the dip has to be from 0 to 90"
  bad_direction   | "the dip direction has to be from 0 to 360"
  bad_persistence | "the persistence has to be from 0.1 to 10000 meters, or endless"
  bad_seen        | "seen_from and seen_to have to be numbers of meters, within a million of 0"
  seen_elsewhere  | "the stretch from seen_from to seen_to has to include the reading's chainage"
  seen_ahead      | "seen_to is beyond the face, where nothing can have been seen"
  bad_fault       | "the fault column has to be yes, no or blank"
}

pub type InvalidTable =
  | missing_column(Text)
  | repeated_column(Text)
  | bad_row(line: Int, mistake: Mistake)

pub InvalidTable is Shown {
  fn text(self) -> Text {
    match self {
      :missing_column(name) => "the header has no column named {name}"
      :repeated_column(name) => "the header has more than one column named {name}"
      :bad_row(line, mistake) => "line {line}: {mistake.message}"
    }
  }
}

// Returns a reading for each row of a CSV file, in order. A row that gives no persistence gets
// the `usual` one.
pub fn parse(text: Str, tunnel: Tunnel, usual: Persistence = :endless) -> Table {
  claim if succeeds {
    last parse_separated returned found and identical(result, found)
  }

  parse_separated(text, find_separator(text), tunnel, usual)
}

fn parse_separated(
  text: Str,
  separator: csv.Separator,
  tunnel: Tunnel,
  usual: Persistence,
) -> Table {
  // Nothing counts as measured in rock that hasn't been dug.
  claim if succeeds {
    every reading in result.readings { reading.chainage <= tunnel.face }
  }

  claim if succeeds {
    every reading in result.readings { can_have_been_seen(reading, tunnel.face) }
  }

  // No row is dropped. Of the two calls that give no reading, one finds the header and one the end.
  claim if succeeds {
    result.readings.size == next_filled.calls.size - 2 and last next_filled returned false
  }

  claim if succeeds { have_different_ids(result.readings) }

  var rows = csv.reader(text, separator)
  header = read_header(edit rows, separator)
  var readings = List<Reading>(), ids = Set<Text>()
  while next_filled(edit rows, separator) {
    invariant have_different_ids(readings) and every earlier in readings { ids.has(earlier.id) }
    invariant readings.size == next_filled.calls.size - 1

    if rows.row.size != header.size { fail InvalidTable.bad_row(rows.line, :uneven_row) }
    reading = parse_row(Row { header, cells: rows.row }, separator, tunnel, usual) catch mistake {
      fail InvalidTable.bad_row(rows.line, mistake)
    }

    if ids.has(reading.id) { fail InvalidTable.bad_row(rows.line, :repeated_id) }
    ids.add(reading.id)
    readings.push(reading)
  }

  Table {
    readings,
    has_length_columns: length_columns.any(name => header.has(name)),
    has_fault_column: header.has("fault"),
  }
}

// A fracture was seen where it was measured, and no end that's given is beyond the face.
spec fn can_have_been_seen(reading: Reading, face: Millimeters) -> Bool {
  reading.seen.from <= reading.chainage <= reading.seen.to
    and (reading.seen.to <= face or reading.seen.to == everywhere.to)
}

spec fn have_different_ids(readings: [Reading]) -> Bool {
  every at, reading in readings {
    every earlier in 0..at { readings[earlier].id != reading.id }
  }
}

// Other columns may be full of commas, so the separator is the one that gives a good header.
// If none does, a guess still gives the best message.
fn find_separator(text: Str) -> csv.Separator {
  separators.first_where(separator => has_header(text, separator)) else csv.guess_separator(text)
}

fn has_header(text: Str, separator: csv.Separator) -> Bool {
  var rows = csv.reader(text, separator)
  _ = read_header(edit rows, separator) catch _ { return false }
  true
}

// Moves to the next row that isn't blank, if there is one.
fn next_filled(edit rows: csv.Reader, separator: csv.Separator) -> Bool {
  while rows.next() {
    if rows.row.any(cell => holds_a_row(cell, rows.row.size, separator)) {
      fail InvalidTable.bad_row(rows.line, :quoted_rows)
    }

    if not rows.row.all(cell => cell.is_blank()) { return true }
  }

  false
}

// Two stray quotes in a column, such as ditto marks, make one cell of all that's between them.
// Unlike a note, that has both a whole row's separators and numbers between them.
fn holds_a_row(cell: Str, row_size: Size, separator: csv.Separator) -> Bool {
  if not cell.has('\n') { return false }
  parts = cell.split('\n')
    .list()
    .flat_map(line => line.split(separator).map(part => Text(unicode.trim(part))))
  parts.size > row_size and parts.any(part => number(part, separator) is not none)
}

fn read_header(edit rows: csv.Reader, separator: csv.Separator) -> List<Text> {
  if not next_filled(edit rows, separator) { fail InvalidTable.missing_column(columns[0]) }
  header = rows.row.map(name => unicode.trim(name).lower_ascii().replace(" ", "_"))
  for name in columns + optional_columns {
    if columns.has(name) and not header.has(name) { fail InvalidTable.missing_column(name) }
    if header.count(other => other == name) > 1 { fail InvalidTable.repeated_column(name) }
  }

  header
}

type Row { header: [Text], cells: [Text] } where cells.size == header.size

fn parse_row(row: Row, separator: csv.Separator, tunnel: Tunnel, usual: Persistence) -> Reading {
  claim if succeeds {
    result.chainage <= tunnel.face and can_have_been_seen(result, tunnel.face)
  }

  id = cell(row, "id")
  if id.is_empty() or id.chars.any(c => c.is_unsafe_to_print() or c < ' ') { fail Mistake.bad_id }

  meters = number(cell(row, "chainage"), separator) else fail Mistake.bad_chainage
  chainage = lengths.from_meters(Meters.of(meters) else fail Mistake.bad_chainage)
  if chainage > tunnel.face { fail Mistake.beyond_face }
  offset = parse_place(cell(row, "place"), separator, tunnel.section)

  dip = number(cell(row, "dip"), separator) else fail Mistake.bad_dip
  direction = number(cell(row, "dip_direction"), separator) else fail Mistake.bad_direction
  Reading {
    id,
    chainage,
    offset,
    orientation: Orientation {
      dip: Dip.of(dip) else fail Mistake.bad_dip,
      direction: Bearing.of(direction) else fail Mistake.bad_direction,
    },
    persistence: parse_persistence(row, separator) else usual,
    seen: parse_seen(row, separator, chainage, tunnel.face),
    is_fault: parse_fault(row),
  }
}

fn parse_fault(row: Row) -> Bool {
  text = optional_cell(row, "fault") else return false
  match text.lower_ascii() {
    "yes" => true
    "no" => false
    else => fail Mistake.bad_fault
  }
}

// Returns none if the row gives no persistence.
fn parse_persistence(row: Row, separator: csv.Separator) -> Persistence? {
  text = with_decimal_point(try optional_cell(row, "persistence"), separator)
  Persistence.read(text) else fail Mistake.bad_persistence
}

fn parse_seen(
  row: Row,
  separator: csv.Separator,
  chainage: Millimeters,
  face: Millimeters,
) -> Span {
  from = parse_limit(row, "seen_from", separator)
  to = parse_limit(row, "seen_to", separator)
  if not ((from else chainage) <= chainage <= (to else chainage)) { fail Mistake.seen_elsewhere }
  if (to else face) > face { fail Mistake.seen_ahead }
  Span { from: from else everywhere.from, to: to else everywhere.to }
}

// Returns none if the row sets no limit in that column.
fn parse_limit(row: Row, column: Str, separator: csv.Separator) -> Millimeters? {
  text = try optional_cell(row, column)
  length(text, separator) else fail Mistake.bad_seen
}

// A place is "crown", a side and a height above the floor, or an offset from the crown.
fn parse_place(text: Str, separator: csv.Separator, section: Section) -> Millimeters {
  place = text.lower_ascii()
  if place == "crown" { return 0 }
  for (letter, side) in [("l", -1), ("r", 1)] {
    if place.strip_prefix(letter) is some(rest) {
      height = length(unicode.trim(rest), separator) else fail Mistake.bad_place
      return side * (section.offset_at_height(height) else fail Mistake.off_lining)
    }
  }

  offset = length(place, separator) else fail Mistake.bad_place
  if offset.abs() > section.foot() { fail Mistake.off_lining }
  offset
}

fn cell(row: Row, column: Str) -> Text {
  unicode.trim(row.cells[row.header.find(column) else panic("the header has been checked")])
}

// Returns none for a blank cell or a missing column.
fn optional_cell(row: Row, column: Str) -> Text? {
  text = unicode.trim(row.cells[try row.header.find(column)])
  if text.is_empty() { none } else { text }
}

// Spreadsheets that put semicolons between cells mostly write a decimal comma.
fn with_decimal_point(text: Str, separator: csv.Separator) -> Text {
  if separator == ';' { text.replace(",", ".") } else { text }
}

fn number(text: Str, separator: csv.Separator) -> F64? {
  with_decimal_point(text, separator).to_float()
}

fn length(text: Str, separator: csv.Separator) -> Millimeters? {
  lengths.from_meters(try Meters.of(try number(text, separator)))
}
