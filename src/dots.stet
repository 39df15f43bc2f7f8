// Draws inferred traces, which are dotted, and works out where a fault's dots fall. Those are so
// far apart that a short line may have only one, which is lost if it runs into the fault's solid
// part or its dashes.
//
// Dots are drawn in three tiers, from back to front: the joints, the faults' long lines, and the
// faults' short lines, which can't spare a dot. They go under the *frame*, which is the strip's
// outline and the face's line, unless `Tier.of` raises them over it.
import markup
import ./crossing { Crossing }
import ./geometry { Spot }
import ./layout { Sheet }
import ./lengths { Millimeters }
import ./lining { Segment, Span }
import ./pieces { Piece }
import ./svg
import ./symbols { Weight }

const spacing = symbols.dot_spacing(Weight.heavy)

// A dot stands clear of whatever is this far from its middle.
pub const clearance = 1.2

pub data Layers { under_frame: Html, raised_joints: Html, raised_faults: Html }

pub fn draw(sheet: Sheet, face: Millimeters, crossings: [Crossing]) -> Layers {
  var of_joints = List<Dotting>(), of_long = List<Dotting>(), of_short = List<(F64, Dotting)>()
  for crossing in crossings {
    if not crossing.reading.is_fault {
      of_joints.push(evenly_dotted(sheet, face, crossing, sheet.lines(crossing.piece.inferred)))
      continue
    }

    lines = fault_lines(sheet, face, crossing.piece)
    long = lines.filter(line => not line.is_short).map(line => line.spots)
    of_long.push(evenly_dotted(sheet, face, crossing, long))

    short = lines.filter(line => line.is_short)
    shortest = short.map(line => line.length).min() else continue
    of_short.push((shortest, singly_dotted(sheet, face, crossing, short)))
  }

  // The fault with the shortest line goes in front of all.
  of_short.sort_by(((shortest, _)) => -shortest)
  back = Tier.of(of_joints, behind: Tier {})
  middle = Tier.of(of_long, behind: back)
  front = Tier.of(of_short.map(((_, dotting)) => dotting), behind: middle)
  Layers {
    under_frame: Html.join([back.under, middle.under, front.under]),
    raised_joints: back.raised,
    raised_faults: Html.join([middle.raised, front.raised]),
  }
}

// The dots that one fracture has in one tier.
type Dotting { drawing: Html, would_frame_hide: Bool }

type Tier {
  under: Html = "",
  raised: Html = "",
  raises_next: Bool = false,  // some dots of this tier, or of one behind it, are raised
}

// Dots are raised if the frame would hide them, or to stay in front of a tier with raised dots.
fn Tier.of(dottings: [Dotting], behind: Tier) -> Tier {
  var tier = Tier { raises_next: behind.raises_next }
  for dotting in dottings {
    if dotting.would_frame_hide or behind.raises_next {
      tier.raised.add(dotting.drawing)
      tier.raises_next = true
    } else {
      tier.under.add(dotting.drawing)
    }
  }

  tier
}

// Draws some of a fracture's lines as one path, with a dot at the start of each.
fn evenly_dotted(
  sheet: Sheet,
  face: Millimeters,
  crossing: Crossing,
  lines: [List<Spot>],
) -> Dotting {
  would_frame_hide = runs_along_edge(sheet, face, crossing.piece.inferred)
  if lines.is_empty() { return Dotting { drawing: "", would_frame_hide } }

  (path, weight) = (svg.through_each(lines), crossing.weight())
  dotted = crossing.titled(symbols.inferred_line(path, crossing.group, weight))
  Dotting {
    drawing: Html.join([symbols.clearing_for_dots(path, weight), dotted]),
    would_frame_hide,
  }
}

// Draws each of a fault's short lines as a path of its own, so that it has a dot at its anchor.
fn singly_dotted(sheet: Sheet, face: Millimeters, fault: Crossing, lines: [FaultLine]) -> Dotting {
  var drawing = symbols.clearing_for_dots(svg.through_each(lines.map(line => line.spots)), :heavy)
  for line in lines {
    dotted = symbols.inferred_line(svg.through(line.spots), fault.group, :heavy, line.anchor)
    drawing.add(fault.titled(dotted))
  }

  Dotting { drawing, would_frame_hide: lines.any(line => line.has_dot_in_face(sheet.x(face))) }
}

// A trace runs along the face or the outline if it's within half a millimeter of it for 3 mm.
fn runs_along_edge(sheet: Sheet, face: Millimeters, segments: [Segment]) -> Bool {
  margin = sheet.scale / 2
  var near = segments.filter(segment => {
    min(segment.start.offset.abs(), segment.end.offset.abs()) >= sheet.foot - margin
  })

  for edge in [sheet.drawn.from, min(sheet.drawn.to, face)] {
    band = Span { from: edge - margin, to: edge + margin }
    near += segments.filter_map(segment => segment.clip(band))
  }

  near.sum(part => part.length()) >= F64(3 * sheet.scale)
}

// One unbroken inferred line of a fault. Its dots are evenly spaced on both sides of its anchor.
pub data FaultLine {
  spots: List<Spot>,
  length: F64,
  is_short: Bool,  // a line that isn't has two clear dots, however they fall
  anchor: F64,     // how far along the line one of the dots is
}

pub fn fault_lines(sheet: Sheet, face: Millimeters, piece: Piece) -> List<FaultLine> {
  sheet.lines(piece.inferred).map(spots => {
    length = geometry.length(spots)
    is_short = length < 3.0 * spacing
    anchor = if is_short { clearest(sheet, face, piece, spots) } else { 0.0 }
    FaultLine { spots, length, is_short, anchor }
  })
}

// Returns how far along the line each dot is. There's always at least one.
pub fn FaultLine.dot_distances(self) -> List<F64> {
  first = @anchor.floor_mod(spacing)
  count = geometry.whole_part((@length - first) / spacing) + 1
  List.filled_by(count, at => first + F64(at) * spacing)
}

// Returns whether the line has room for a clear dot, but has it in the face's line, which reaches
// about half a millimeter to each side of `face_x`.
fn FaultLine.has_dot_in_face(self, face_x: F64) -> Bool {
  @length > 2.0 * clearance and geometry.spot_along(@spots, @anchor).x > face_x - 0.5
}

// Returns how far along a line a dot is clearest of the rest of its trace, and then of the frame.
// Of equal places it takes the first, so dots only leave their usual ones if they have to.
fn clearest(sheet: Sheet, face: Millimeters, piece: Piece, line: [Spot]) -> F64 {
  // A dot at the very end could be rounded off the line.
  length = geometry.length(line)
  last = max(length - 0.1, 0.0)
  var places: List<F64> = [0.0, spacing, 2.0 * spacing, last, length / 2.0]
  places += List.filled_by(20, step => length * F64(step) / 20.0)
  places.retain(distance => distance <= last)

  rest = piece.observed + piece.predicted
  places.max_by(distance => {
    dot = geometry.spot_along(line, distance)
    (room_from_trace(sheet, rest, dot), room_in_frame(sheet, face, dot))
  }) else panic("a line has a start")
}

fn room_from_trace(sheet: Sheet, segments: [Segment], dot: Spot) -> F64 {
  var room = clearance
  for segment in segments {
    room =
      min(room, geometry.distance_to(dot, sheet.place(segment.start), sheet.place(segment.end)))
  }

  room
}

fn room_in_frame(sheet: Sheet, face: Millimeters, dot: Spot) -> F64 {
  dug = sheet.dug(face)
  margins = (dot - dug.corner).min(dug.opposite - dot)
  min(min(margins.x, margins.y), clearance)
}
