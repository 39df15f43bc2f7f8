// The printed list of fractures, by family.
import unicode
import ./lengths { in_meters }
import ./survey { Survey }

pub fn write(survey: Survey) -> Text {
  var blocks = List<Text>()
  for group in survey.grouping.groups() {
    members = survey.grouping.members(group)
    heading = "{survey.describe(group)}: {members.size.with_noun("fracture", "fractures")}\n"
    blocks.push(if members.is_empty() { heading } else { heading + table_of(survey, members) })
  }

  blocks.join("\n")
}

fn table_of(survey: Survey, members: [Size]) -> Text {
  var rows: List<List<Text>> = [["", "id", "chainage", "dir/dip"]]
  for fracture in members {
    reading = survey.readings[fracture]
    rows.push(["", reading.id, in_meters(reading.chainage), reading.orientation.notation()])
  }

  unicode.format_table(rows, [])
}
