// Knows what's on a sheet that a label has to keep off.
part of labels

// The paper that's kept clear around a symbol or a landmark.
const clear_box = vec2(3.0, 3.0)

// The paper that a heavy line covers, around each spot along its middle.
const heavy_pen = vec2(Weight.heavy.width, Weight.heavy.width)

// A label stays this far from the strip's outline and from the face.
const frame_margin = 1.5

// The traces are kept in three forms, to answer three questions.
type Paper {
  strip: Area,
  face_x: F64,

  // Is there room here? This has the traces, what's kept clear, and the labels so far.
  occupied: Grid,

  // Is another trace between a label and its own? This has only the traces, since the way from a
  // label to its trace may cross paper that's kept clear.
  traces: Grid,

  // Which fracture is nearest, and is a sign covered? Cells are too coarse for that, so this has
  // the exact lines of the traces and symbols. They're much slower to search.
  strokes: List<Stroke>,
}

fn Paper.new(sheet: Sheet, face: Millimeters, crossings: [Crossing]) -> Paper {
  var traces = Grid(), strokes = List<Stroke>(), kept_clear = List<Area>()
  for owner, crossing in crossings {
    piece = crossing.piece
    for segments in [piece.observed[..], piece.inferred[..], piece.predicted[..]] {
      for segment in segments {
        traces.add_line(sheet.place(segment.start), sheet.place(segment.end), owner)
      }

      if crossing.reading.is_fault {
        for spot in spots_along(sheet, segments) {
          traces.add_patch(Area.around(spot, heavy_pen), owner)
        }
      }

      kept_clear += landmarks(sheet, face, segments).map(spot => Area.around(spot, clear_box))
    }

    if crossing.measured_spot(sheet) is some(spot) { kept_clear.push(Area.around(spot, clear_box)) }
    if crossing.reading.is_fault { kept_clear += end_dot_areas(sheet, face, piece.inferred) }
    strokes += strokes_of(sheet, crossing, owner)
  }

  var occupied = copy traces
  for area in kept_clear { occupied.reserve(area) }
  Paper { strip: sheet.strip(), face_x: sheet.x(face), occupied, traces, strokes }
}

// Heavy dots are so far apart that the one which shows a landmark can be outside its clear box.
// This returns the paper that such a dot could be on.
fn end_dot_areas(sheet: Sheet, face: Millimeters, inferred: [Segment]) -> List<Area> {
  ends = landmarks(sheet, face, inferred)
  spots_along(sheet, inferred)
    .filter(spot => ends.any(end => (spot - end).length() <= Weight.heavy.dot_gap))
    .map(spot => Area.around(spot, heavy_pen))
}

// Returns where lines of one kind stop, other than at the face or the strip's edge.
fn landmarks(sheet: Sheet, face: Millimeters, segments: [Segment]) -> List<Spot> {
  var ends = List<Point>()
  for at, segment in segments {
    if segments.get(at - 1)?.end != segment.start { ends.push(segment.start) }
    if segments.get(at + 1)?.start != segment.end { ends.push(segment.end) }
  }

  cuts = [sheet.drawn.from, sheet.drawn.to, face]
  ends.retain(end => not cuts.has(end.chainage) and end.offset.abs() < sheet.foot)
  ends.map(end => sheet.place(end))
}

// The area may cover the `owner`'s trace, if one is given.
fn Paper.has_room(self, area: Area, owner: Size?) -> Bool {
  (near, far) = (area.corner - frame_margin, area.opposite + frame_margin)
  if near.min(@strip.corner) != @strip.corner or far.max(@strip.opposite) != @strip.opposite {
    return false
  }

  if near.x < @face_x < far.x { return false }
  @occupied.is_free(area, owner)
}

fn spots_along(sheet: Sheet, segments: [Segment]) -> List<Spot> {
  var spots = List<Spot>()
  for segment in segments {
    (start, end) = (sheet.place(segment.start), sheet.place(segment.end))
    steps = grid.step_count(start, end)
    for step in 0..steps { spots.push(start.mix(end, F64(step) / F64(steps))) }
  }

  spots
}
