# Notes

## Open questions
- **How far does a fracture run?** A reading has no length, so each fracture is taken as an endless flat plane. Its trace is solid wherever the tunnel is dug, even far from where it was measured, and a symbol marks the one point that was really measured.
- **What is a position?** It's taken as a point on the lining: a chainage (the distance along the tunnel), and a place on the walls or roof. A reading beyond the face is refused, so readings from probe holes can't be given.
- **Does the tunnel bend?** The spec gives one heading, so it's taken as straight. A tunnel that bends needs a run for each straight stretch.

## Rules that must always hold
1. A trace is drawn where its fracture really cuts the lining, all of it, and to the scale on the sheet.
2. Every fracture is in exactly one family, or is listed as ungrouped.
3. Nearly vertical fractures that were recorded as sloping opposite ways count as alike.
4. A trace that leaves one sheet enters the next at the same position.
5. A prediction never looks like an observation: beyond the face every trace is dashed, and behind it none is.
6. A reading that makes no sense is refused, with its line. It's never dropped or guessed at.
