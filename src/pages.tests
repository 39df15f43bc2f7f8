// Reads a finished SVG back, so that tests can judge what a geologist would see.
import html
import vectors { vec2 }
import ./svg { Spot }

// An element that puts ink on the paper.
pub data Mark {
  tag: html.Tag,
  words: Text = "",
  fracture: Text?,  // the title of the trace that it's a part of
}

// Returns a sheet's marks in the order that they're painted.
pub fn marks(drawing: Str) -> List<Mark> {
  var found = List<Mark>(), inside = "", is_in_trace = false, title = ""
  for token in html.tokens(drawing) {
    match token {
      :start(tag) => {
        inside = tag.name
        if tag.get("class") == "fracture" { (is_in_trace, title) = (true, "") }
        if tag.name is not "svg" | "g" | "title" {
          found.push(Mark { tag, fracture: if is_in_trace { title } else { none } })
        }
      }
      :text(words) if inside == "title" => title.add(words)
      :text(words) if inside == "text" => found[found.size - 1].words.add(words)
      :end(name) => {
        inside = ""
        if name == "g" { is_in_trace = false }
      }
      else => {}
    }
  }

  found
}

pub fn Mark.text(self, attribute: Str) -> Text { @tag.get(attribute) else "" }
pub fn Mark.number(self, attribute: Str) -> F64 { read_number(@text(attribute)) }

fn read_number(text: Str) -> F64 { text.to_float() else panic("this should be a number") }

// Returns each unbroken line of a path.
pub fn Mark.lines(self) -> List<List<Spot>> {
  @text("d").trim_suffix("Z").split('M').list()[1..].map(line => line.words().map(read_spot))
}

fn read_spot(pair: Str) -> Spot {
  [x, y] = pair.split(',').map(read_number) else panic("a spot has two numbers")
  vec2(x, y)
}

// Returns the lengths of the dashes and the gaps in turn, or nothing for a solid line.
pub fn Mark.dash_pattern(self) -> List<F64> { @text("stroke-dasharray").words().map(read_number) }

// A pattern only counts if a reader can see both its dashes and its gaps, even on a short trace.
pub fn Mark.is_dashed(self) -> Bool {
  not @dash_pattern().is_empty() and @dash_pattern().all(length => 1.0 <= length <= 3.0)
}

// One unbroken line of a trace.
pub data Line { title: Text, is_dashed: Bool, spots: List<Spot> }

pub fn trace_lines(drawing: Str) -> List<Line> {
  var lines = List<Line>()
  for mark in marks(drawing) {
    title = mark.fracture else continue
    for spots in mark.lines() {
      lines.push(Line { title, is_dashed: mark.is_dashed(), spots })
    }
  }

  lines
}
