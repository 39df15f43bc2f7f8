// The whole set of sheets for a survey. They're drawn one at a time, to keep memory low.
import markup
import unicode
import vectors { vec2 }
import ./crossing { Crossing }
import ./frame
import ./labels
import ./layout { Scale, Sheet, strip_left }
import ./legend { Legend }
import ./lengths { in_meters }
import ./lining { Point, Segment, Span, everywhere }
import ./pieces { Piece, reaches }
import ./readings { Reading }
import ./stereonet
import ./strip
import ./survey { Survey }
import ./svg
import ./traces { trace_of }
import ./tunnel { Tunnel }

pub type Atlas {
  pub readonly survey: Survey,
  pub readonly drawn: Span,
  pub readonly sheets: List<Sheet>,
  pub readonly extents: List<Span?>,  // of each fracture's trace, if it's drawn at all
  plot_backdrop: Html,
  legend: Legend,
}
  claim layout.are_joined(@sheets, @drawn)

  // A sheet skips a fracture by its extent, so that has to be the extent of the trace that's drawn.
  claim @extents.size == @survey.readings.size
  claim every fracture, reading in @survey.readings {
    @extents[fracture] == extent(trace_of(reading, @survey.tunnel, @drawn))
  }

pub fn Atlas.new(take survey: Survey, drawn: Span, scale: Scale) -> Atlas {
  claim identical(result.survey, survey) and result.drawn == drawn

  sheets = layout.sheets(drawn, scale, survey.tunnel.section)
  extents = survey.readings.map(reading => extent(trace_of(reading, survey.tunnel, drawn)))
  plot_backdrop = stereonet.backdrop(survey)
  has_dots = survey.readings.any(reading => {
    reading.seen != everywhere
      and not whole_piece(reading, survey.tunnel, drawn).inferred.is_empty()
  })

  has_faults = survey.readings.any(reading => {
    reading.is_fault and not whole_piece(reading, survey.tunnel, drawn).is_empty()
  })

  legend = Legend.of(survey, has_dots, has_faults)
  Atlas { survey, drawn, sheets, extents, plot_backdrop, legend }
}

// Returns what all the sheets together show of a fracture.
pub fn whole_piece(reading: Reading, tunnel: Tunnel, drawn: Span) -> Piece {
  Piece.cut(trace_of(reading, tunnel, drawn), drawn, tunnel.face, reading.seen)
}

// Marking a fault moves no part of its trace.
pub proof fn faults_are_traced_alike(reading: Reading, tunnel: Tunnel, drawn: Span) {
  claim trace_of(Reading { ..reading, is_fault: true }, tunnel, drawn)
    == trace_of(Reading { ..reading, is_fault: false }, tunnel, drawn)
}

fn extent(segments: [Segment]) -> Span? {
  claim every segment in segments {
    result is some(span) and span.has(segment.start.chainage) and span.has(segment.end.chainage)
  }

  Span {
    from: try segments.map(segment => segment.span().from).min(),
    to: try segments.map(segment => segment.span().to).max(),
  }
}

// The part of a fracture's trace that a sheet has to show. Only the claims call this.
fn Atlas.due(self, fracture: Size, sheet: Sheet) -> Piece {
  require fracture < @survey.readings.size

  claim result.is_empty() or (@extents[fracture] is some(span) and span.meets(sheet.drawn))

  reading = @survey.readings[fracture]
  whole = trace_of(reading, @survey.tunnel, @drawn)
  Piece.cut(whole, sheet.drawn, @survey.tunnel.face, reading.seen)
}

// Each fracture leaves a sheet at just the points where it enters the next.
pub proof fn fractures_continue(atlas: Atlas, fracture: Size, next: Size, point: Point) {
  require fracture < atlas.survey.readings.size, 1 <= next < atlas.sheets.size
  require point.chainage == atlas.sheets[next].drawn.from

  claim if atlas.due(fracture, atlas.sheets[next - 1]) returns leaving {
    if atlas.due(fracture, atlas.sheets[next]) returns entering {
      reaches(leaving, point) == reaches(entering, point)
    }
  }
}

spec fn Atlas.is_of(self, crossing: Crossing, fracture: Int) -> Bool {
  0 <= fracture < @survey.readings.size
    and identical(crossing.reading, @survey.readings[fracture])
    and crossing.group == @survey.grouping.group_of[fracture]
}

spec fn Atlas.shows(self, crossings: [Crossing], fracture: Int, piece: Piece) -> Bool {
  any crossing in crossings { @is_of(crossing, fracture) and crossing.piece == piece }
}

fn Atlas.crossings(self, sheet: Sheet) -> List<Crossing> {
  // Each crossing has the reading, the family and the trace of one and the same fracture.
  claim every crossing in result {
    any fracture in 0..@survey.readings.size {
      @is_of(crossing, fracture) and crossing.piece == @due(fracture, sheet)
    }
  }

  claim every crossing in result { not crossing.piece.is_empty() }

  // No fracture that reaches the sheet is left off it, wherever it was measured.
  claim every fracture in 0..@survey.readings.size {
    if @due(fracture, sheet) returns due { due.is_empty() or @shows(result, fracture, due) }
  }

  var crossings = List<Crossing>()
  for fracture, reading in @survey.readings {
    invariant every done in 0..fracture {
      if @due(done, sheet) returns due { due.is_empty() or @shows(crossings, done, due) }
    }

    if not (@extents[fracture] is some(span) and span.meets(sheet.drawn)) { continue }

    // Every sheet cuts its piece from the same whole trace. That's why the pieces meet.
    whole = trace_of(reading, @survey.tunnel, @drawn)
    piece = Piece.cut(whole, sheet.drawn, @survey.tunnel.face, reading.seen)
    if piece.is_empty() { continue }  // The sheet falls between two parts of the trace.
    crossings.push(Crossing { reading, group: @survey.grouping.group_of[fracture], piece })
  }

  crossings
}

// Returns one sheet as an SVG document.
pub fn Atlas.draw(self, sheet: Sheet, title: Str) -> Text {
  crossings = @crossings(sheet)
  height = max(layout.usual_page_height, max(sheet.bottom() + 27.0, @legend.bottom + 10.0))
  svg.document("{title}, {caption(sheet)}", vec2(layout.page_width, height), [
    header(sheet, title),
    strip.draw(sheet, @survey.tunnel, crossings),
    labels.draw(sheet, @survey.tunnel.face, crossings),
    footer(sheet),
    @plot_backdrop,
    stereonet.poles(crossings),
    @legend.drawing,
  ])
}

fn caption(sheet: Sheet) -> Text {
  "chainage {in_meters(sheet.drawn.from)} to {in_meters(sheet.drawn.to)} m"
}

fn header(sheet: Sheet, title: Str) -> Html {
  right = layout.page_width - 14.0
  Html.join([
    svg.text(unicode.truncate(title, 70), vec2(strip_left, 21.0), 7.0, emphasis: :bold),
    svg.text(
      "Walls and roof unrolled and seen from above, {caption(sheet)}",
      vec2(strip_left, 28.5),
      4.0,
    ),
    svg.text("Sheet {sheet.number} of {sheet.count}", vec2(right, 21.0), 7.0, :end),
    svg.text("Scale 1:{sheet.scale}", vec2(right, 28.5), 4.0, :end),
    svg.line(vec2(strip_left, 32.5), vec2(right, 32.5), svg.ink, 0.4),
  ])
}

// Names the neighboring sheets, and has a scale bar for copies that aren't printed at full size.
fn footer(sheet: Sheet) -> Html {
  (y, right, step) = (sheet.bottom() + 15.0, sheet.x(sheet.room.to), frame.tick_length(sheet))
  block = sheet.on_paper(step)
  left = (strip_left + right - 5.0 * block) / 2.0
  var parts: List<Html> = [
    svg.text("0", vec2(left - 2.0, y), anchor: :end),
    svg.text("{in_meters(5 * step)} m", vec2(left + 5.0 * block + 2.0, y)),
  ]
  for at in 0..5 {
    corner = vec2(left + F64(at) * block, y - 1.8)
    fill = if at % 2 == 0 { svg.ink } else { "white" }
    parts.push(svg.rectangle(corner, corner + vec2(block, 1.6), fill, outline: svg.ink))
  }

  if sheet.number > 1 {
    parts.push(svg.text("← continues from sheet {sheet.number - 1}", vec2(strip_left, y)))
  }

  if sheet.number < sheet.count {
    parts.push(svg.text("continues on sheet {sheet.number + 1} →", vec2(right, y), anchor: :end))
  }

  Html.join(parts)
}
