// The column below the orientation plot: the families, the key and the cross section.
import markup
import vectors { vec2 }
import ./lengths { in_meters }
import ./survey { Survey }
import ./svg { ink, soft_ink }
import ./symbols
import ./tunnel { Tunnel }

const left = 300.0
const words_left = 316.0
const right = 406.0
const top = 170.0
const row_height = 5.2

// It's the same on every sheet, and grows downward as rows are added.
pub type Legend { pub readonly drawing: Html, pub readonly bottom: F64 }

pub fn Legend.of(survey: Survey, has_dots: Bool, has_faults: Bool) -> Legend {
  var legend = Legend { drawing: "", bottom: top }
  legend.add_families(survey)
  legend.add_key(has_dots, has_faults)
  legend.add_tunnel(survey.tunnel)
  legend
}

fn Legend.add_heading(edit self, words: Str) {
  @bottom += 9.0
  @drawing.add(svg.text(words, vec2(left, @bottom - 0.5), 3.6, emphasis: :bold))
}

// Returns the y at which the row's symbol belongs.
fn Legend.add_row(edit self, words: Str) -> F64 {
  @bottom += row_height
  @drawing.add(svg.text(words, vec2(words_left, @bottom)))
  @bottom - 1.0
}

fn Legend.add_families(edit self, survey: Survey) {
  @add_heading("Families in the whole survey (dip direction/dip)")
  for group in survey.grouping.groups() {
    y = @add_row(survey.describe(group))
    @drawing.add(svg.line(vec2(left, y), vec2(left + 12.0, y), symbols.color(group), 0.5))
    @drawing.add(symbols.marker(group, vec2(left + 6.0, y), 1.5))
    count = survey.grouping.members(group).size.with_noun("fracture", "fractures")
    @drawing.add(svg.text(count, vec2(right, @bottom), anchor: :end))
  }
}

fn Legend.add_key(edit self, has_dots: Bool, has_faults: Bool) {
  @add_heading("Key")
  var y = @add_row("Where a fracture was measured")
  @drawing.add(symbols.marker(:ungrouped, vec2(left + 6.0, y), 1.5))

  y = @add_row(
    if has_dots { "Its trace where it was seen" } else { "Its trace in rock that has been dug" }
  )
  @drawing.add(symbols.observed_line(sample_line(y), :ungrouped, :thin))

  if has_dots {
    y = @add_row("Its inferred trace, in dug rock where it wasn't seen")
    @drawing.add(symbols.inferred_line(sample_line(y), :ungrouped, :thin))
  }

  y = @add_row("Its predicted trace, in rock not yet dug")
  @drawing.add(svg.rectangle(vec2(left, y - 1.8), vec2(left + 12.0, y + 1.8), symbols.undug_tint))
  @drawing.add(symbols.predicted_line(sample_line(y), :ungrouped, :thin))

  if has_faults {
    y = @add_row("A fault")
    @drawing.add(symbols.observed_line(sample_line(y), :ungrouped, :heavy))
  }

  y = @add_row("The direction of the digging")
  @drawing.add(symbols.arrow(vec2(left, y), vec2(left + 12.0, y)))
}

fn sample_line(y: F64) -> Text { svg.through([vec2(left, y), vec2(left + 12.0, y)]) }

fn Legend.add_tunnel(edit self, tunnel: Tunnel) {
  @add_heading("Cross section")
  section = tunnel.section
  outline = section.facet_edges().map(offset => section.position(offset))
  half_width = outline.map(corner => corner.x).max() else panic("a section has corners")
  shrink = min(15.0 / half_width, 18.0 / F64(section.height))
  floor = vec2(left + 15.0, @bottom + 21.0)
  corners = outline.map(corner => floor + vec2(corner.x, -corner.y) * shrink)
  @drawing.add(svg.polygon(corners, "#f2f2f2", outline: svg.faint_ink))
  @drawing.add(svg.stroke(svg.through(corners), ink, 0.5))

  for fact in [
    "Heading {tunnel.heading}°, gradient {tunnel.gradient}%",
    "Width {in_meters(section.width)} m, height {in_meters(section.height)} m",
    "Walls {in_meters(section.wall)} m high",
    "Lining {in_meters(2 * section.foot())} m around",
  ] {
    @bottom += row_height
    @drawing.add(svg.text(fact, vec2(left + 36.0, @bottom), color: soft_ink))
  }
}
