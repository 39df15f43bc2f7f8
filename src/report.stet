// The printed list of fractures, by family.
import unicode
import ./atlas { Atlas, whole_piece }
import ./lengths { in_meters }
import ./lining { Segment }

// The columns that only some lists have.
pub data Columns { fault: Bool, lengths: Bool }

pub fn write(atlas: Atlas, columns: Columns) -> Text {
  survey = atlas.survey
  var blocks = List<Text>()
  for group in survey.grouping.groups() {
    members = survey.grouping.members(group)
    heading = "{survey.describe(group)}: {members.size.with_noun("fracture", "fractures")}\n"
    blocks.push(
      if members.is_empty() { heading } else { heading + table_of(atlas, members, columns) }
    )
  }

  blocks.join("\n")
}

fn table_of(atlas: Atlas, members: [Size], columns: Columns) -> Text {
  var header: List<Text> = ["", "id", "chainage", "dir/dip"]
  if columns.fault { header.push("fault") }
  if columns.lengths { header += ["seen", "inferred"] }
  var rows: List<List<Text>> = [header + ["predicted"]]
  for fracture in members {
    reading = atlas.survey.readings[fracture]
    var row: List<Text> = [
      "",
      reading.id,
      in_meters(reading.chainage),
      reading.orientation.notation(),
    ]
    if columns.fault {
      row.push(if reading.is_fault { "yes" } else { "-" })
    }

    if columns.lengths {
      piece = whole_piece(reading, atlas.survey.tunnel, atlas.drawn)
      row += [total_length(piece.observed), total_length(piece.inferred)]
    }

    rows.push(row + [forecast(atlas, fracture)])
  }

  unicode.format_table(rows, [])
}

// Writes the length in meters, to the nearest tenth.
fn total_length(segments: [Segment]) -> Text {
  tenths = segments.sum(segment => segment.length()) / 100.0
  in_meters(lengths.nearest(100.0 * tenths.round()))
}

// Says how far beyond the face a fracture's trace goes, if it gets past it.
fn forecast(atlas: Atlas, fracture: Size) -> Text {
  extent = atlas.extents[fracture] else return "-"
  if extent.to <= atlas.survey.tunnel.face { return "-" }
  if extent.to == atlas.drawn.to { return "to {in_meters(extent.to)} or further" }
  "to {in_meters(extent.to.round_up(100))}"
}
