// Runs the command on a simulated machine, and reads back its list and its sheets. Call these
// inside `with_tool`, which is in main.tests.
import vectors { vec2 }
import server/scenarios { read_file, run_command, write_file }
import ./geometry { Spot }
import ./model { Row, Site }
import ./pages { Look, Mark, symbols_in }

pub const survey_file = """
  id,chainage,place,dip,dip_direction
  a,110,L1.5,86,40
  b,125.5,crown,88,220
  c,139,R2,90,40
  d,138,crown,45,0
  """

pub const basic = "in.csv --out sheets --heading 0 --width 10 --height 8 --face 140"

// A level semicircle, a rising horseshoe, and a falling flat arch whose chainage passes zero.
pub const sites: List<Site> = [
  Site {},
  Site { heading: 117.5, gradient: 12.0, width: 8.0, height: 9.0, wall: 1.0, face: 1238.25 },
  Site {
    heading: 290.0,
    gradient: -25.0,
    width: 12.0,
    height: 6.5,
    wall: 4.5,
    face: 9.0,
    ahead: 6.0,
  },
]

// The options for a tunnel that's drawn at 1:200.
pub const wide_tunnel = "--heading 0 --width 12 --height 9"

// A row of the printed list. `group` is its heading, as in "Family 1, mean 040/89".
pub data Listed { group: Text, is_fault: Bool, lengths: List<Text>, forecast: Text }

// All that a run makes: the list as it's printed and by id, and the marks on each sheet.
pub data Outcome { listing: Text, listed: Map<Text, Listed>, sheets: List<List<Mark>> }

// Runs the command on a file with these contents, and reads back what it made.
pub fn run_on(contents: Str, options: Str) -> Outcome {
  write_file("in.csv", contents)
  ran = run_command("in.csv --out sheets {options}")
  expect ran.exit_code == 0
  Outcome { listing: ran.stdout, listed: read_listing(ran.stdout), sheets: saved_sheets() }
}

pub fn run_survey(site: Site, rows: [Row], more_options: Str = "") -> Outcome {
  outcome = run_on(model.table_of(rows), "{site.options()} {more_options}")
  expect outcome.listed.keys().sorted() == rows.map(row => row.id).sorted()
  outcome
}

fn read_listing(listing: Str) -> Map<Text, Listed> {
  var listed = Map<Text, Listed>()
  lengths_at = if listing.contains("dir/dip  fault") { 4 } else { 3 }
  forecast_at = if listing.contains("inferred") { lengths_at + 2 } else { lengths_at }
  for block in listing.split_text("\n\n") {
    for at, line in block.lines() {
      if at < 2 { continue }
      cells = line.words().list()
      expect not listed.has(cells[0])
      listed[cells[0]] = Listed {
        group: block.cut(':').0,
        is_fault: cells[3] == "yes",
        lengths: cells[lengths_at..forecast_at].map(cell => Text(cell)),
        forecast: cells[forecast_at..].join(" "),
      }
    }
  }

  listed
}

pub fn saved_sheets() -> List<List<Mark>> {
  var sheets = List<List<Mark>>()
  while read_file("sheets/sheet-{(sheets.size + 1).zero_pad(3)}.svg") is some(drawing) {
    sheets.push(pages.marks(drawing))
  }

  sheets
}

// Returns the title of each sheet that's in the folder.
pub fn saved_titles() -> List<Text> {
  [1, 2, 3, 4].filter_map(number => {
    drawing = try read_file("sheets/sheet-00{number}.svg")
    expect drawing.ends_with("</svg>\n")
    Text((try drawing.cut_text("<title>").1).cut('<').0)
  })
}

// Checks the whole list, and that the sheets hold the faults and the lengths that it gives. The
// tunnel heads 100 degrees, and is 10 m wide and 8 m high, unless the options say otherwise.
pub fn expect_listing(contents: Str, options: Str, listing: Str) {
  outcome = run_on(contents, "--heading 100 --width 10 --height 8 {options}")
  expect outcome.listing == listing
  for id, listed in outcome.listed {
    expect_weight(outcome.paths_of(id), listed.is_fault)
    if not listed.lengths.is_empty() { outcome.expect_lengths(id) }
  }
}

fn Outcome.paths_of(self, id: Str) -> List<Mark> {
  @sheets.flat_map(page => page.filter(mark => mark.id() == id))
}

pub fn expect_weight(paths: [Mark], is_fault: Bool) {
  for path in paths {
    expected = if is_fault { 1.2 } else if path.is_dashed() { 0.3 } else { 0.5 }
    expect path.number("stroke-width") == expected
  }
}

// Checks that the sheets hold as much solid and dotted trace of a fracture as the list says.
pub fn Outcome.expect_lengths(self, id: Str) {
  [seen, inferred] = @listed[id].lengths else panic("the list has both lengths")
  (paths, meters_per_mm) = (@paths_of(id), pages.caption(@sheets[0]).scale / 1000.0)
  solid = paths.filter(path => path.dash_pattern().is_empty())
  dotted = paths.filter(path => path.is_dotted())
  for (listed, lines) in [(seen, solid), (inferred, dotted)] {
    meters = lines.sum(line => line.length()) * meters_per_mm
    expect listed.to_float() is some(rounded) and (rounded - meters).abs() < 0.052
  }
}

// Returns how each group looks in a sheet's legend, having checked its size against the list.
pub fn Outcome.legend(self, page: [Mark]) -> Map<Text, Look> {
  texts = page.filter(mark => mark.tag.name == "text" and mark.region() == :legend)
  var looks = Map<Text, Look>()
  for symbol in symbols_in(page, :legend) {
    [name, count] = texts.filter(text => text.spot().y.is_near(symbol.spot().y, 2.0)) else continue
    members = @listed.values().count(listed => listed.group == name.words)
    expect count.words == members.with_noun("fracture", "fractures")
    looks[name.words] = symbol.look()
  }

  looks
}

// A strip as a reader measures it, by the header's scale, from the middle of its left edge.
pub data Strip { caption: pages.Caption, crown: Spot }

pub fn Strip.of(page: [Mark], site: Site) -> Strip {
  corners = pages.outline(page)
  strip = Strip { caption: pages.caption(page), crown: corners[0].mix(corners[3], 0.5) }
  expect is_at(corners[2], strip.place(strip.caption.to, site.foot()))
  strip
}

// Returns where a point of the lining belongs on the paper.
pub fn Strip.place(self, chainage: F64, offset: F64) -> Spot {
  @crown + vec2(chainage - @caption.from, offset) * (1000.0 / @caption.scale)
}

// The lining is rounded to a millimeter, and the paper to a hundredth of one.
pub fn is_at(spot: Spot, expected: Spot) -> Bool { (spot - expected).length() < 0.02 }

// Measures the paths of one row's trace on a sheet against the model.
pub fn check_trace(paths: [Mark], strip: Strip, site: Site, row: Row) {
  meters_per_mm = strip.caption.scale / 1000.0
  rounding = 0.01 * meters_per_mm
  for path in paths {
    for spot in path.lines().flat_map(line => line) {
      point = vec2(strip.caption.from, 0.0) + (spot - strip.crown) * meters_per_mm
      expect site.distance(row, point.x, point.y).abs() < 0.002 + rounding
      expect site.past_rim(row, point.x, point.y) < 0.002 + rounding
      past_face = point.x - site.face
      expect if path.is_dashed() { past_face > -rounding } else { past_face < rounding }
      if path.is_dotted() {
        expect row.past_seen(point.x) > -rounding
      } else if not path.is_dashed() {
        expect path.dash_pattern().is_empty() and row.past_seen(point.x) < rounding
      }
    }
  }

  // No part of it is missing.
  for point in site.trace(row, if row.persistence is none { 24 } else { 240 }) {
    if site.past_rim(row, point.x, point.y) > -0.002 { continue }
    if not (strip.caption.from + 0.01 < point.x < strip.caption.to - 0.01) { continue }
    expect paths.any(path => path.distance_to(strip.place(point.x, point.y)) < 0.1)
  }
}
