# Notes

## Rules that must always hold
1. **Readings.** A reading that makes no sense is refused, with its line. It's never dropped or guessed at.
2. **Traces.** A trace is drawn wherever its fracture's disc, or its endless plane, cuts the lining on a sheet, and nowhere else. It's to the scale on the sheet, and one that leaves a sheet enters the next at the same position.
3. **Predictions.** A prediction never looks like an observation: beyond the face every trace is dashed, and behind it none is. Where a prediction has gaps, labels leave at least one in sight in each of its separate parts, with some dash on both sides. Only its dashes may cover anything on the dug side of the face, including that half of the face's line, and nothing there is tinted.
4. **Dots.** A trace is solid only where it was seen, and dotted everywhere else up to the face. Dots look like neither solid lines nor dashes, even where traces run together, and never hide or break a solid trace. Each inferred stretch of a fault that's 2.5 mm or longer on a sheet has a dot that stands clear of that fault's solid part and dashes. Symbols and other solid traces may cover that dot, and so may another fault's short stretch that meets it, but no label does.
5. **Faults.** Every fault that reaches a sheet is drawn heavy there, in its dots and dashes too, and nothing else is. Marking a fault changes no length or forecast, and moves no trace.
6. **Labels.** A label never hides the place where its fracture dies out, or turns from solid to dotted. One that's beside a trace is nearer to its own trace or symbol than to any other fracture's.
7. **Belonging.** Every fracture is listed once: in the family whose mean is nearest to it, if that's within the spread, and otherwise as ungrouped. A persistence, a seen stretch or being a fault never changes a family. Nearly vertical fractures that were recorded as sloping opposite ways count as alike.
8. **Distance between families.** No two families' means are nearer than one and a half times the spread.
9. **Tight sets.** A tight set is never left ungrouped for the sake of sets that are each smaller than it, unless rules 7 and 8 leave no way to group it. The search doesn't try every grouping, so it can fall short of this: in rare surveys it misses a reading or two at a set's edge, and in a chain of near sets it can miss a whole set.

## Other rules
### Readings
- The heading and the dip directions are measured from the same north. Nothing corrects for magnetic declination.
- A position is a point on the lining, so readings from probe holes can't be given.
- The tunnel is straight. One that bends needs a run for each straight stretch.
- Any chainage behind the face is believed, however far off, and a point is always a decimal point. So 44.201, meant as 44,201 m, puts that fracture at 44 m.
- Chainage runs along the tunnel's axis, and cross sections are square to that axis.
- Lengths are rounded to the millimeter. A chainage is within 1,000 km of zero, and a width or a height is from 0.1 to 1,000 m.
- Headers may be in any case and order, blank rows are skipped, and a decimal comma is read only between semicolons.
- A row needs as many cells as the header. Only a column that's ignored may appear twice.
- A quoted cell may have several lines. But if it also has a whole row's separators, with a number between them, it's refused as rows caught between stray quotes or ditto marks.

### Families
- Readings before `--from` still count toward the families, and their traces are drawn where they reach the sheets.
- New readings may change the families' numbers and colors. After 35 families, their colors and symbols repeat.
- A crowd is also too near a family if the fractures that it would have to take from between them would draw its mean too near. So one stray between two sets that are only just far enough apart can join them.
- To make room for a set, one that's at least as large may change its family, but none of it becomes ungrouped, and such sets keep as many families between them.
- An angle of exactly `--spread` is within it, and means exactly one and a half times that apart are far enough. With a `--spread` over 60, there's at most one family.

### Traces
- A trace that lies exactly in the face is in dug rock, so it's solid or dotted, and never dashed.
- A fracture that lies exactly in a wall is drawn there as one line through its reading.
- Where a disc's rim only touches the lining at a single point, nothing is drawn.
- A blank `seen_to` lets that fracture's dashes turn solid when the face moves on.
- Where predictions or inferred traces run together, only the uppermost one's dashes or dots show. Symbols go in front of every trace, even a fault's.
- A prediction that's shorter than a dash is told by its thin line and the tinted ground. A fault's isn't thin, so it has a gap however short it is.
- The width of a dash may overlap dug rock. But a prediction is cut off at the face if it would fill a gap there, either in one that's in front of it, or in its own if it's a very short fault.
- Dots that run along the face or the strip's outline take the place of that line there. On such a sheet, a fault's dots may nick those lines too.
- In a browser, pointing at any trace shows its id.

### Labels
- On each sheet, a fracture has at most one label on each side of the face, however many parts its trace has. A prediction's label ends in a question mark.
- A label is shortened to its id, or left out, if it would hide another trace, or any of a fault's width.
- A label goes beside a trace only if not even its id fits on it, because the trace is short or the label would hide every gap or dot that rules 3 and 4 keep in sight. It's then within 5 mm of the trace, on the same side of the face and with no other trace between. It's 1 mm nearer to its own fracture than to any other if it can be, measured from the edge of its box. Only if no place is nearer at all is it shortened to its id, and then left out.

### The sheets and the list
- A sheet holds 250 mm of strip and begins at a multiple of that length, so its edges stay put as the digging goes on. The page grows taller than A3 if its strip or legend needs that.
- A title is cut short in the sheet's header after 70 characters.
- In the list, a length halfway between two tenths is rounded up. One under 0.05 m is written as 0, though it's drawn.
- The list says how far each trace is predicted, rounded up to 0.1 m, with "or further" if it reaches the end of what's drawn.

### Saving
- A run that fails while saving may leave too few sheets, but never old ones mixed with new. Two runs on one folder take turns.
- The exit code is 1 for a mistake in the readings, 2 for a wrong option or a file that can't be read as UTF-8 text, and 3 if output was lost. A closed pipe ends the run with 141, after the sheets are saved.
