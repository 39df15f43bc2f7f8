// Writes each fracture's id on its trace, as a height is written on a contour. A label never hides
// another trace, a symbol, the face or the strip's edge, and is left out if it would have to.
//
// Its own trace can keep it off too, for two reasons, and then it goes beside the trace:
// - It mustn't hide a *landmark*, which is where a trace dies out, or turns from solid to dotted. A
//   short trace may have no room between those.
// - It has to leave one of each line's *signs* in sight, such as a gap in a prediction. Those
//   are in signs.stet.
//
// This file words the labels and draws them. paper.stet knows where there's room, placing.stet
// searches it, and nearness.stet judges which fracture a label would seem to name.
part nearness, paper, placing, signs

import markup
import vectors { vec2 }
import ./crossing { Crossing }
import ./dashes
import ./dots
import ./geometry { Area, Spot }
import ./grid { Grid }
import ./layout { Sheet }
import ./lengths { Millimeters }
import ./lining { Point, Segment }
import ./strip
import ./svg { Emphasis }
import ./symbols { Weight }

const font_size = 2.5
const line_height = 2.7

// A letter is no wider than this in Helvetica or Arial.
table letter_width(letter: Char) -> F64 {
  'M' or 'W' or 'm' or '%' or '@' => 2.55
  'C' or 'D' or 'G' or 'H' or 'N' => 1.95
  'O' or 'Q' or 'R' or 'U' or 'w' => 1.95
  'A'..='Z' or '&'                => 1.7
  ' '..='~'                       => 1.55
  else                            => 2.55
}

data Label { owner: Size, lines: List<Text>, area: Area }

fn size_of(lines: [Text]) -> Spot {
  width =
    lines.map(line => line.char_list().sum(letter_width)).max() else panic("a label has a line")
  vec2(width + 0.6, F64(lines.size) * line_height + 0.4)
}

// The part of a trace that's on one side of the face, which gets one label.
data Side {
  owner: Size,
  is_ahead: Bool,
  spots: List<Spot>,
  landmarks: List<Spot>,
  signs: List<List<Sign>>,  // of each of its lines
}

fn arrange(sheet: Sheet, face: Millimeters, crossings: [Crossing]) -> List<Label> {
  var paper = Paper(sheet, face, crossings), labels = List<Label>()
  for owner, crossing in crossings {
    (id, measured) = (crossing.reading.id, crossing.measured_spot(sheet))
    piece = crossing.piece
    dug = Side {
      owner,
      is_ahead: false,
      spots: spots_along(sheet, piece.observed) + spots_along(sheet, piece.inferred),
      landmarks: landmarks(sheet, face, piece.observed) + landmarks(sheet, face, piece.inferred),
      signs: dot_signs(sheet, face, crossing),
    }

    var wordings: List<List<Text>> = [[id]]
    if measured is not none {
      wordings.insert(0, [id, crossing.reading.orientation.notation()])
    }

    if paper.place(dug, wordings, measured) is some(label) { labels.push(label) }

    ahead = Side {
      owner,
      is_ahead: true,
      spots: spots_along(sheet, piece.predicted),
      landmarks: landmarks(sheet, face, piece.predicted),
      signs: gap_signs(sheet, crossing),
    }

    if paper.place(ahead, [["{id}?"]]) is some(label) { labels.push(label) }
  }

  labels
}

pub fn draw(sheet: Sheet, face: Millimeters, crossings: [Crossing]) -> Html {
  var drawing: Html = ""
  for label in arrange(sheet, face, crossings) {
    (corner, opposite) = (label.area.corner, label.area.opposite)
    is_ahead = corner.x > sheet.x(face)
    drawing.add(
      svg.rectangle(corner, opposite, if is_ahead { symbols.undug_tint } else { "white" })
    )

    color = symbols.color(crossings[label.owner].group)
    emphasis: Emphasis = if is_ahead { :italic } else { :plain }
    for at, line in label.lines {
      baseline = vec2((corner.x + opposite.x) / 2.0, corner.y + F64(at + 1) * line_height - 0.25)
      drawing.add(svg.text(line, baseline, font_size, :middle, color, emphasis))
    }
  }

  drawing
}
