// Writes each fracture's id on its trace, as a height is written on a contour. A label never hides
// another trace, a symbol, the face or the strip's edge, and is left out if it would have to.
//
// Nor does it hide a *landmark*, which is where a trace dies out, or turns from solid to dotted. A
// short trace may have no room between those, and then its label goes beside it.
part nearness, signs

import markup
import vectors { vec2 }
import ./crossing { Crossing }
import ./dashes
import ./dots
import ./geometry { Area, Spot }
import ./grid { Grid }
import ./layout { Sheet }
import ./lengths { Millimeters }
import ./lining { Point, Segment }
import ./strip
import ./svg { Emphasis }
import ./symbols { Weight }

const font_size = 2.5
const line_height = 2.7

// The paper that's kept clear around a symbol or a landmark.
const clear_box = vec2(3.0, 3.0)

// A label beside a trace is no further from it than this.
const max_distance = 5.0

// The paper that a heavy line covers, around each spot along its middle.
const heavy_pen = vec2(Weight.heavy.width, Weight.heavy.width)

// A letter is no wider than this in Helvetica or Arial.
table letter_width(letter: Char) -> F64 {
  'M' or 'W' or 'm' or '%' or '@' => 2.55
  'C' or 'D' or 'G' or 'H' or 'N' => 1.95
  'O' or 'Q' or 'R' or 'U' or 'w' => 1.95
  'A'..='Z' or '&'                => 1.7
  ' '..='~'                       => 1.55
  else                            => 2.55
}

// The traces are kept in three forms, to answer three questions.
type Paper {
  strip: Area,
  face_x: F64,

  // Is there room here? This has the traces, what's kept clear, and the labels so far.
  occupied: Grid,

  // Is another trace between a label and its own? This has only the traces, since the way from a
  // label to its trace may cross paper that's kept clear.
  traces: Grid,

  // Which fracture is nearest, and is a sign covered? Cells are too coarse for that, so this has
  // the exact lines of the traces and symbols. They're much slower to search.
  strokes: List<Stroke>,
}

fn Paper.new(sheet: Sheet, face: Millimeters, crossings: [Crossing]) -> Paper {
  var traces = Grid(), strokes = List<Stroke>(), kept_clear = List<Area>()
  for owner, crossing in crossings {
    piece = crossing.piece
    for segments in [piece.observed[..], piece.inferred[..], piece.predicted[..]] {
      for segment in segments {
        traces.add_line(sheet.place(segment.start), sheet.place(segment.end), owner)
      }

      if crossing.reading.is_fault {
        for spot in spots_along(sheet, segments) {
          traces.add_patch(Area.around(spot, heavy_pen), owner)
        }
      }

      kept_clear += landmarks(sheet, face, segments).map(spot => Area.around(spot, clear_box))
    }

    if crossing.measured_spot(sheet) is some(spot) { kept_clear.push(Area.around(spot, clear_box)) }
    if crossing.reading.is_fault { kept_clear += end_dot_areas(sheet, face, piece.inferred) }
    strokes += strokes_of(sheet, crossing, owner)
  }

  var occupied = copy traces
  for area in kept_clear { occupied.reserve(area) }
  Paper { strip: sheet.strip(), face_x: sheet.x(face), occupied, traces, strokes }
}

// Heavy dots are so far apart that the one which shows a landmark can be outside its clear box.
// This returns the paper that such a dot could be on.
fn end_dot_areas(sheet: Sheet, face: Millimeters, inferred: [Segment]) -> List<Area> {
  ends = landmarks(sheet, face, inferred)
  spots_along(sheet, inferred)
    .filter(spot => ends.any(end => (spot - end).length() <= Weight.heavy.dot_gap))
    .map(spot => Area.around(spot, heavy_pen))
}

// Returns where lines of one kind stop, other than at the face or the strip's edge.
fn landmarks(sheet: Sheet, face: Millimeters, segments: [Segment]) -> List<Spot> {
  var ends = List<Point>()
  for at, segment in segments {
    if segments.get(at - 1)?.end != segment.start { ends.push(segment.start) }
    if segments.get(at + 1)?.start != segment.end { ends.push(segment.end) }
  }

  cuts = [sheet.drawn.from, sheet.drawn.to, face]
  ends.retain(end => not cuts.has(end.chainage) and end.offset.abs() < sheet.foot)
  ends.map(end => sheet.place(end))
}

// The area may cover the `owner`'s trace, if one is given.
fn Paper.has_room(self, area: Area, owner: Size?) -> Bool {
  (near, far) = (area.corner - 1.5, area.opposite + 1.5)
  if near.min(@strip.corner) != @strip.corner or far.max(@strip.opposite) != @strip.opposite {
    return false
  }

  if near.x < @face_x < far.x { return false }
  @occupied.is_free(area, owner)
}

fn spots_along(sheet: Sheet, segments: [Segment]) -> List<Spot> {
  var spots = List<Spot>()
  for segment in segments {
    (start, end) = (sheet.place(segment.start), sheet.place(segment.end))
    steps = grid.step_count(start, end)
    for step in 0..steps { spots.push(start.mix(end, F64(step) / F64(steps))) }
  }

  spots
}

data Label { owner: Size, lines: List<Text>, area: Area }

fn size_of(lines: [Text]) -> Spot {
  width =
    lines.map(line => line.char_list().sum(letter_width)).max() else panic("a label has a line")
  vec2(width + 0.6, F64(lines.size) * line_height + 0.4)
}

// The part of a trace that's on one side of the face, which gets one label.
data Side {
  owner: Size,
  is_ahead: Bool,
  spots: List<Spot>,
  landmarks: List<Spot>,
  signs: List<List<Sign>> = [],
}

// Reserves room for the first of `wordings` that fits on the trace, or else beside it. That's as
// near as can be to `wanted`, or else to the trace's middle.
fn Paper.place(edit self, side: Side, wordings: [List<Text>], wanted: Spot? = none) -> Label? {
  goal = wanted else try side.spots.get(side.spots.size / 2)
  for is_beside in [false, true] {
    if is_beside and not @may_go_beside(side, wordings) { break }
    for lines in wordings {
      size = size_of(lines)
      found = if is_beside { @room_beside(side, size, goal) } else { @room_on(side, size, goal) }
      middle = found else continue
      area = Area.around(middle, size)
      @occupied.reserve(area)
      return Label { owner: side.owner, lines, area }
    }
  }

  none
}

fn Paper.room_on(self, side: Side, size: Spot, goal: Spot) -> Spot? {
  side.spots.sorted_by(spot => (spot - goal).length_squared()).first_where(spot => {
    area = Area.around(spot, size)
    @has_room(area, side.owner) and @leaves_signs(area, side)
  })
}

// A label that doesn't fit on its trace goes beside it only if the trace is short, or if just the
// trace's signs are in the way. It doesn't if other traces crowd it out.
fn Paper.may_go_beside(self, side: Side, wordings: [List<Text>]) -> Bool {
  (largest, smallest) = (size_of(wordings[0]), size_of(wordings[wordings.size - 1]))
  side.is_short(largest)
    or (not side.signs.is_empty()
      and side.spots.any(spot => @has_room(Area.around(spot, smallest), side.owner)))
}

fn Paper.room_beside(self, side: Side, size: Spot, goal: Spot) -> Spot? {
  usual = (side.landmarks + [goal]).flat_map(anchor => middles_around(anchor, size))
  best = @best_beside(side, size, goal, usual, none)
  if best?.lead == clear_lead { return best?.middle }

  // None of the usual places is clearly this trace's, so every place near it is tried.
  @best_beside(side, size, goal, @occupied.vacancies(side.spots, size, max_distance), best)?.middle
}

data Choice { middle: Spot, lead: F64, detour: F64 }

fn Choice.beats(self, rival: Choice?) -> Bool {
  other = rival else return true
  (@lead, -@detour) > (other.lead, -other.detour)
}

// Returns the place nearest to `goal` that has a clear lead, or else the one with the largest.
// `best` is the one to beat.
fn Paper.best_beside(
  self,
  side: Side,
  size: Spot,
  goal: Spot,
  middles: [Spot],
  take best: Choice?,
) -> Choice? {
  // A crowded sheet has many strokes to look through, but hardly any room, so that's asked first.
  first = middles.find_where(middle => @has_room(Area.around(middle, size), none)) else return best
  nearby = Nearby.of(side, size, @strokes)

  // A label off the trace's tip looks as if it hid more of the trace, so that counts as further.
  along = (side.spots[side.spots.size - 1] - side.spots[0]).normalize_or_zero()
  for middle in middles[first..] {
    if (middle.x > @face_x) != side.is_ahead { continue }
    detour = (middle - goal).length() + 2.0 * (middle - goal).dot(along).abs()
    area = Area.around(middle, size)
    could_win = Choice { middle, detour, lead: clear_lead }.beats(best)
    if not (could_win and @has_room(area, none)) { continue }

    lead = nearby.lead(area) else continue
    choice = Choice { middle, detour, lead }
    if choice.beats(best) and @is_in_sight(area, side) { best = choice }
  }

  best
}

// With another trace between a label and its own, it would seem to belong to that one.
fn Paper.is_in_sight(self, area: Area, side: Side) -> Bool {
  anchor = side.spots.min_by(spot => area.distance_to(spot)) else panic("a labeled trace has spots")
  area.distance_to(anchor) <= max_distance
    and @traces.is_free_between(anchor, area.nearest_to(anchor), side.owner)
}

// A trace that gets further than this from its landmarks has room for a label next to its symbol.
fn Side.is_short(self, size: Spot) -> Bool {
  reach = 2.0 * (size + clear_box).length()
  @spots.all(spot => @landmarks.any(landmark => (spot - landmark).length() <= reach))
}

// Returns where the middle of a label can go, to be just outside the clear box around `anchor`.
fn middles_around(anchor: Spot, size: Spot) -> List<Spot> {
  var middles = List<Spot>()
  for gap in [0.5, 1.0, 2.0] {
    step = (size + clear_box) / 2.0 + vec2(gap, gap)
    for across in [-1.0, 1.0] {
      for slide in [0.0, -0.5, 0.5, -1.0, 1.0] {
        middles.push(anchor + step.times(vec2(slide, across)))
        middles.push(anchor + step.times(vec2(across, slide)))
      }
    }
  }

  middles
}

fn arrange(sheet: Sheet, face: Millimeters, crossings: [Crossing]) -> List<Label> {
  var paper = Paper(sheet, face, crossings), labels = List<Label>()
  for owner, crossing in crossings {
    (id, measured) = (crossing.reading.id, crossing.measured_spot(sheet))
    piece = crossing.piece
    dug = Side {
      owner,
      is_ahead: false,
      spots: spots_along(sheet, piece.observed) + spots_along(sheet, piece.inferred),
      landmarks: landmarks(sheet, face, piece.observed) + landmarks(sheet, face, piece.inferred),
      signs: dot_signs(sheet, face, crossing),
    }

    var wordings: List<List<Text>> = [[id]]
    if measured is not none {
      wordings.insert(0, [id, crossing.reading.orientation.notation()])
    }

    if paper.place(dug, wordings, measured) is some(label) { labels.push(label) }

    ahead = Side {
      owner,
      is_ahead: true,
      spots: spots_along(sheet, piece.predicted),
      landmarks: landmarks(sheet, face, piece.predicted),
      signs: gap_signs(sheet, crossing),
    }

    if paper.place(ahead, [["{id}?"]]) is some(label) { labels.push(label) }
  }

  labels
}

pub fn draw(sheet: Sheet, face: Millimeters, crossings: [Crossing]) -> Html {
  var drawing: Html = ""
  for label in arrange(sheet, face, crossings) {
    (corner, opposite) = (label.area.corner, label.area.opposite)
    is_ahead = corner.x > sheet.x(face)
    drawing.add(
      svg.rectangle(corner, opposite, if is_ahead { symbols.undug_tint } else { "white" })
    )

    color = symbols.color(crossings[label.owner].group)
    emphasis: Emphasis = if is_ahead { :italic } else { :plain }
    for at, line in label.lines {
      baseline = vec2((corner.x + opposite.x) / 2.0, corner.y + F64(at + 1) * line_height - 0.25)
      drawing.add(svg.text(line, baseline, font_size, :middle, color, emphasis))
    }
  }

  drawing
}
