// The printed list of fractures, by family.
import unicode
import ./atlas { Atlas }
import ./lengths { in_meters }

pub fn write(atlas: Atlas) -> Text {
  survey = atlas.survey
  var blocks = List<Text>()
  for group in survey.grouping.groups() {
    members = survey.grouping.members(group)
    heading = "{survey.describe(group)}: {members.size.with_noun("fracture", "fractures")}\n"
    blocks.push(if members.is_empty() { heading } else { heading + table_of(atlas, members) })
  }

  blocks.join("\n")
}

fn table_of(atlas: Atlas, members: [Size]) -> Text {
  var rows: List<List<Text>> = [["", "id", "chainage", "dir/dip", "predicted"]]
  for fracture in members {
    reading = atlas.survey.readings[fracture]
    rows.push([
      "",
      reading.id,
      in_meters(reading.chainage),
      reading.orientation.notation(),
      forecast(atlas, fracture),
    ])
  }

  unicode.format_table(rows, [])
}

// Says how far beyond the face a fracture's trace goes, if it gets past it.
fn forecast(atlas: Atlas, fracture: Size) -> Text {
  extent = atlas.extents[fracture] else return "-"
  if extent.to <= atlas.survey.tunnel.face { return "-" }
  if extent.to == atlas.drawn.to { return "to {in_meters(extent.to)} or further" }
  "to {in_meters(extent.to.round_up(100))}"
}
