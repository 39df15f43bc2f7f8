// Divides the tunnel among sheets, and places the lining on the paper. Paper is measured in
// millimeters from its top left corner.
import vectors { vec2 }
import ./geometry { Area, Spot }
import ./lengths { Millimeters }
import ./lining { Point, Segment, Span }
import ./section { Section }

// The N of 1:N.
pub type Scale = Int where 1 <= it <= 100_000

const usual_scales: List<Scale> = [50, 100, 200, 500, 1000, 2000, 5000, 10_000, 20_000]

// A sheet is A3, unless it has to be taller to hold its strip or its legend.
pub const page_width = 420.0
pub const usual_page_height = 297.0

pub const strip_left = 28.0
pub const strip_top = 48.0
const strip_length = 250
const room_for_strip = 222

// Returns the largest of the usual scales at which the unrolled lining fits on A3.
pub fn fitting_scale(section: Section) -> Scale {
  usual_scales.first_where(scale => 2 * section.foot() <= room_for_strip * scale)
    else panic("the options allow no section that's too large for 1:20,000")
}

// Sheets begin at multiples of their length, so their edges stay put as the digging goes on.
pub fn sheet_start(chainage: Millimeters, scale: Scale) -> Millimeters {
  chainage - chainage.floor_mod(strip_length * scale)
}

// Returns the stretch that each sheet has room for.
pub fn sheet_spans(drawn: Span, scale: Scale) -> List<Span> {
  // The sheets cover all that's drawn, with no gap or overlap.
  claim result.size > 0 and result[0].from <= drawn.from and drawn.to <= result[result.size - 1].to
  claim every at in 1..result.size { result[at - 1].to == result[at].from }
  claim every span in result {
    span.meets(drawn) and span.to - span.from == strip_length * scale
  }

  var spans = List<Span>(), from = sheet_start(drawn.from, scale)
  loop {
    to = from + strip_length * scale
    spans.push(Span { from, to })
    if to >= drawn.to { return spans }
    from = to
  }
}

pub data Sheet {
  number: Int,  // from 1 to `count`
  count: Int,
  scale: Scale,
  room: Span,         // from the strip's left end to its right
  drawn: Span,        // less than `room` only on the first sheet and the last
  foot: Millimeters,  // the offset at the strip's lower edge
}

// What the sheets show adds up to `drawn`, with no gap or overlap, and they're numbered in order.
pub spec fn are_joined(set: [Sheet], drawn: Span) -> Bool {
  set.size > 0
    and set[0].drawn.from == drawn.from
    and set[set.size - 1].drawn.to == drawn.to
    and every at in 1..set.size { set[at - 1].drawn.to == set[at].drawn.from }
    and every at, sheet in set { sheet.number == at + 1 and sheet.count == set.size }
}

pub fn sheets(drawn: Span, scale: Scale, section: Section) -> List<Sheet> {
  claim are_joined(result, drawn)

  // A point that two sheets share is only at the same height on both if their strips are alike.
  claim every sheet in result { sheet.scale == scale and sheet.foot == section.foot() }

  // Nothing is drawn beyond the ends of a strip.
  claim every sheet in result {
    sheet.room.from <= sheet.drawn.from and sheet.drawn.to <= sheet.room.from + strip_length * scale
  }

  spans = sheet_spans(drawn, scale)
  List.filled_by(spans.size, at => {
    room = spans[at]
    shown = Span { from: max(room.from, drawn.from), to: min(room.to, drawn.to) }
    Sheet { number: at + 1, count: spans.size, scale, room, drawn: shown, foot: section.foot() }
  })
}

pub fn Sheet.on_paper(self, length: Int) -> F64 { F64(length) / F64(@scale) }

// The lining is seen from above, with the digging going to the right, so the left wall is on top.
pub fn Sheet.x(self, chainage: Millimeters) -> F64 { strip_left + @on_paper(chainage - @room.from) }
pub fn Sheet.y(self, offset: Millimeters) -> F64 { strip_top + @on_paper(offset + @foot) }
pub fn Sheet.place(self, point: Point) -> Spot { vec2(@x(point.chainage), @y(point.offset)) }

pub fn Sheet.top(self) -> F64 { @y(-@foot) }
pub fn Sheet.bottom(self) -> F64 { @y(@foot) }

// The strip is the paper that the lining is drawn on. The face parts it in two.
pub fn Sheet.strip(self) -> Area { @between(@drawn.from, @drawn.to) }
pub fn Sheet.dug(self, face: Millimeters) -> Area { @between(@drawn.from, min(@drawn.to, face)) }
pub fn Sheet.undug(self, face: Millimeters) -> Area { @between(max(@drawn.from, face), @drawn.to) }

fn Sheet.between(self, from: Millimeters, to: Millimeters) -> Area {
  Area { corner: vec2(@x(from), @top()), opposite: vec2(@x(to), @bottom()) }
}

// Segments that meet have to be joined into one line. Dashes start afresh on each line, and most
// segments are shorter than a dash, so a prediction would otherwise come out solid.
pub fn Sheet.lines(self, segments: [Segment]) -> List<List<Spot>> {
  var lines = List<List<Spot>>()
  for at, segment in segments {
    if at == 0 or segments[at - 1].end != segment.start { lines.push([@place(segment.start)]) }
    lines[lines.size - 1].push(@place(segment.end))
  }

  lines
}
