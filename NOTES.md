# Notes

## Open questions
- **How far does a fracture run?** A reading has no length, so each fracture is taken as an endless flat plane. Its trace is solid wherever the tunnel is dug, even far from where it was measured, and a symbol marks the one point that was really measured. So when `--face` moves on, a dashed trace turns solid, whether or not anyone saw it there. The alternative is a column for the stretch in which each fracture was seen.
- **How alike is alike?** The search for families starts from readings that are within `--spread` of each other. At the usual 20, dips of 80 that slope opposite ways make one family. Dips of 79 make two, or stay ungrouped, unless steeper readings lie between them, though all are within 11 degrees of their mean. The alternative is to join any crowd that fits within `--spread` of its mean, which would also join opposite dips of 70. Already, two sets that are up to about 25 degrees apart may come out as one.
- **What is a position?** It's taken as a point on the lining: a chainage (the distance along the tunnel), and a place on the walls or roof. A reading beyond the face is refused, so readings from probe holes can't be given.
- **Does the tunnel bend?** The spec gives one heading, so it's taken as straight. A tunnel that bends needs a run for each straight stretch.
- **Should a far-off chainage be refused?** Any chainage behind the face is believed, and a point is always a decimal point. So 44.201, meant as 44,201 m, puts that fracture at 44 m and makes over 1,700 sheets. The alternative is to ask for `--from` when readings are that far apart.
- **Whose sheets may be removed?** Any file in the folder with a name like sheet-007.svg goes, even one that was edited, or that holds the readings. The alternative is to refuse to remove a file that isn't as this program saved it.

## Rules that must always hold
1. A trace is drawn where its fracture really cuts the lining, all of it, and to the scale on the sheet.
2. Every fracture is in exactly one family, or is listed as ungrouped.
3. Nearly vertical fractures that were recorded as sloping opposite ways count as alike.
4. A trace that leaves one sheet enters the next at the same position.
5. A prediction never looks like an observation: beyond the face every trace is dashed, and behind it none is.
6. A reading that makes no sense is refused, with its line. It's never dropped or guessed at.

## Other rules
- The heading and the dip directions are measured from the same north. Nothing corrects for magnetic declination.
- Chainage runs along the tunnel's axis, and cross sections are square to that axis. The floor isn't drawn.
- Lengths are rounded to the millimeter. A chainage is within 1,000 km of zero, and a width or a height is from 0.1 to 1,000 m.
- Every reading needs an id of its own. Headers may be in any case and order, blank rows are skipped, and a decimal comma is read only between semicolons.
- A row needs as many cells as the header. Only a column that's ignored may appear twice.
- A quoted cell may have several lines. But if it also has a whole row's separators, with a number between them, it's refused as rows caught between stray quotes or ditto marks.
- A fracture that lies exactly in the face counts as observed.
- A fracture that lies exactly in a wall is drawn there as one line through its reading.
- A sheet holds 250 mm of strip and begins at a multiple of that length, so its edges stay put as the digging goes on. The page grows taller than A3 if its strip or legend needs that.
- Readings before `--from` still count toward the families, and their traces are drawn where they reach the sheets.
- Families are numbered from the largest, so new readings may change their numbers and colors. The order of the rows doesn't.
- Where two distinct families overlap, a fracture goes to the nearer mean. Where there's no clear gap between them, the larger takes all that's within `--spread` of it. What's left on its fringe can still make small families, which a larger `--spread` or `--min-family` does away with. A set of a few dozen readings can have a gap by chance, and then be split at it.
- An angle of exactly `--spread` is within it.
- After 35 families, their colors and symbols repeat. A title is cut short in the sheet's header after 70 characters.
- Where predictions run together, only the uppermost one's dashes show. A prediction that's shorter than a dash is told by its thin line and the tinted ground.
- A label is shortened to its id, or left out, if it would hide another trace. A prediction's label ends in a question mark. In a browser, pointing at any trace shows its id.
- The list says how far each trace is predicted, rounded up to 0.1 m, with "or further" if it reaches the end of what's drawn.
- A run that fails while saving may leave too few sheets, but never old ones mixed with new. Two runs on one folder take turns.
- The exit code is 1 for a mistake in the readings, 2 for a wrong option or a file that can't be read as UTF-8 text, and 3 if output was lost. With 1 or 2, the old sheets are left alone. A closed pipe ends the run with 141, after the sheets are saved.
