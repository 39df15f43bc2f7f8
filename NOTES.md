# Notes

## Open questions
- May a small set that bridges two larger ones cost one of them its family? By rule 8, sets of 8 and 6 that are 35 degrees apart have to take in a set of 3 between them, and that can bring their means too near for rule 7. If they don't all fit in one family either, the 6 are ungrouped. Rules 7 and 8 are put before rule 15 there.
- Should two faults' short inferred stretches both keep a dot where they cross or run together? Their dots would merge, which rule 10 forbids. So that's put before rule 19, and only the shorter stretch's dot shows whole.

## Rules that must always hold
1. A trace is drawn wherever its fracture's disc, or its endless plane, cuts the lining on a sheet, and nowhere else. It's to the scale on the sheet.
2. Every fracture is in exactly one family, or is listed as ungrouped.
3. Nearly vertical fractures that were recorded as sloping opposite ways count as alike.
4. A trace that leaves one sheet enters the next at the same position.
5. A prediction never looks like an observation: beyond the face every trace is dashed, and behind it none is.
6. A reading that makes no sense is refused, with its line. It's never dropped or guessed at.
7. No two families' means are nearer than one and a half times the spread.
8. Every fracture is in the family whose mean is nearest to it, if that's within the spread, and is otherwise ungrouped.
9. A trace is solid only where it was seen, and dotted everywhere else up to the face.
10. Dots look like neither solid lines nor dashes, even where traces run together, and never hide or break a solid trace.
11. A label never hides the place where its fracture dies out, or turns from solid to dotted.
12. A persistence or a seen stretch never changes a family. A run that gives neither has no sign of them in its list or on its sheets.
13. Every fault that reaches a sheet is drawn heavy there, and nothing else is. Rules 5, 9 and 10 hold for it too, so it's heavy in its dots and dashes.
14. Marking a fault changes no family, length or forecast, and moves no trace. A file without the `fault` column has no sign of faults in its list or on its sheets.
15. A tight set is never left ungrouped for the sake of sets that are each smaller than it, unless rules 7 and 8 leave no way to group it.
16. A label beside a trace is nearer to its own trace or symbol than to any other fracture's.
17. Where a prediction has gaps, labels leave at least one in sight, with some dash on both sides. That holds for each of its separate parts.
18. Only a prediction's dashes may cover anything on the dug side of the face, including that half of the face's line. Nothing there is tinted.
19. Each inferred stretch of a fault that's 2.5 mm or longer on a sheet has a dot that stands clear of that fault's solid part and dashes. Symbols and other solid traces may cover it, but no label does.

## Other rules
- The heading and the dip directions are measured from the same north. Nothing corrects for magnetic declination.
- A position is a point on the lining. A reading beyond the face is refused, so readings from probe holes can't be given.
- The tunnel is straight. One that bends needs a run for each straight stretch.
- Any chainage behind the face is believed, however far off, and a point is always a decimal point. So 44.201, meant as 44,201 m, puts that fracture at 44 m.
- Chainage runs along the tunnel's axis, and cross sections are square to that axis. The floor isn't drawn.
- Lengths are rounded to the millimeter. A chainage is within 1,000 km of zero, and a width or a height is from 0.1 to 1,000 m.
- Every reading needs an id of its own. Headers may be in any case and order, blank rows are skipped, and a decimal comma is read only between semicolons.
- A row needs as many cells as the header. Only a column that's ignored may appear twice.
- A quoted cell may have several lines. But if it also has a whole row's separators, with a number between them, it's refused as rows caught between stray quotes or ditto marks.
- A trace that lies exactly in the face is in dug rock, so it's solid or dotted, and never dashed.
- Dots that run along the face or the strip's outline take the place of that line there. On such a sheet, a fault's dots may nick those lines too.
- A fracture that lies exactly in a wall is drawn there as one line through its reading.
- Where a disc's rim only touches the lining at a single point, nothing is drawn.
- A blank `seen_to` sets no limit, so that fracture's dashes turn solid when the face moves on.
- A sheet holds 250 mm of strip and begins at a multiple of that length, so its edges stay put as the digging goes on. The page grows taller than A3 if its strip or legend needs that.
- Readings before `--from` still count toward the families, and their traces are drawn where they reach the sheets.
- Families are numbered from the largest, so new readings may change their numbers and colors. The order of the rows doesn't.
- A crowd is also too near a family if the fractures that it would have to take from between them would draw its mean too near. So one stray between two sets that are only just far enough apart can join them.
- Where the rules allow several groupings, keeping the larger tight sets comes first, then more families, and then fewer ungrouped fractures. The search doesn't try every grouping, so among evenly scattered readings, or in a chain of near sets, it can miss a better one.
- To make room for a set, one that's at least as large may change its family, but none of it becomes ungrouped, and such sets keep as many families between them.
- An angle of exactly `--spread` is within it, and means exactly one and a half times that apart are far enough. With a `--spread` over 60, there's at most one family.
- After 35 families, their colors and symbols repeat. A title is cut short in the sheet's header after 70 characters.
- Where predictions or inferred traces run together, only the uppermost one's dashes or dots show, and a solid trace covers dots. A prediction that's shorter than a dash is told by its thin line and the tinted ground. A fault's isn't thin, so it has a gap however short it is.
- The width of a dash may overlap dug rock. But a prediction is cut off at the face if it would fill a gap there, either in one that's in front of it, or in its own if it's a very short fault.
- Symbols go in front of every trace, even a fault's.
- A label is shortened to its id, or left out, if it would hide another trace, or any of a fault's width. A prediction's label ends in a question mark. In a browser, pointing at any trace shows its id.
- A label goes beside a trace only if not even its id fits on it, because the trace is short or rule 17 forbids it. It's then within 5 mm of the trace, on the same side of the face and with no other trace between. It's 1 mm nearer to its own fracture than to any other if it can be, measured from the edge of its box. Only if no place is nearer at all is it shortened to its id, and then left out.
- On each sheet, a fracture has at most one label on each side of the face, however many parts its trace has.
- In the list, a length halfway between two tenths is rounded up. One under 0.05 m is written as 0, though it's drawn.
- The list says how far each trace is predicted, rounded up to 0.1 m, with "or further" if it reaches the end of what's drawn.
- Any file in `--out` with a name like sheet-007.svg is the program's to remove, even the one that holds the readings.
- A run that fails while saving may leave too few sheets, but never old ones mixed with new. Two runs on one folder take turns.
- The exit code is 1 for a mistake in the readings, 2 for a wrong option or a file that can't be read as UTF-8 text, and 3 if output was lost. With 1 or 2, the old sheets are left alone. A closed pipe ends the run with 141, after the sheets are saved.
