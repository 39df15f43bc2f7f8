# Reviews

The six bugs in the two reviews below have since been fixed, and the owner has asked for no change over their questions.

## 2027-01-08, at f836955
Three bugs, all in how a fault is drawn. The printed list is right in each. They show in the rendered sheet, which I looked at in Chromium.

Each case is a file with this header and the rows given, run with these options. That gives one sheet, at the default scale of 1:200.

    id,chainage,place,dip,dip_direction,persistence,seen_from,seen_to,fault

    tmp/main readings.csv --out tmp/sheets --heading 0 --width 12 --height 9 --face 110

### Bugs, worst first
**1. A fault's label can hide every gap in its prediction, so that it looks observed.**

    F13,109,crown,90,90,6.4,,,yes

- Right: the 2.2 m beyond the face is visibly dashed. SPEC.md says that predictions never look like observations. NOTES.md says so in rules 5 and 13, and that a fault's prediction "has a gap however short it is".
- Seen: the heavy line runs unbroken through the face to the label "F13?", and from the label to its end. That's just how the observed part looks around its own label. Only the tint and the label tell them apart.

**2. A fault's prediction rubs out an observed joint behind the face, and the face's line.**

    K1,109.95,L1,90,0,,,,no
    F1,110,L4,89,0,,,,yes

- Right: K1, listed with 24.9 m seen, is solid from foot to foot (rules 1 and 5, and the ticket's "Other traces keep the look that they have today"). F1's dashes may go in front, but K1 and the face show between them. With `no` for F1, K1 is whole.
- Seen: on the lowest 4 m of the left side, the gaps between F1's dashes are blank tint, even over dug rock. The face's line is gone there, and so is K1, but for a hairline near the floor. So where a joint was observed, the sheet shows only a prediction. With F1 at `crown` and K1 at 109.9, the same happens over the roof.

**3. A fault's short inferred stretch can have no dot of its own.**

    F1,104,R2,0,0,5,102,106,yes

- Right: solid from 102 to 106, and dotted for 0.5 m beyond each end (rules 1, 9 and 13). The list says 1 m is inferred. With `no`, there are two clear dots at each end.
- Seen: the left end has a dot, but the right end is only rounded off. So the fault seems to have been seen dying out at 106.1, where it's inferred to run on to 106.5. Likewise `F1,104,R2,0,0,,102,109.5,yes` has no dot between its solid part and the face.

### For the owner to decide
I tried each of these. They follow from gaps or choices that README.md or NOTES.md names, and could hurt a user.

- **Should the first sheet start early enough for all that was seen?** `F1,100,L1,50,0,,90,101,yes` is drawn and listed with 2.6 m seen, and no warning. With `--from 90` it has 29.7 m.
- **Should a heading that's nearly right be refused?** Columns named `faults`, `seen-from` and `seen-to` are ignored without a word, so a fault passes for a joint, and an unseen trace for a seen one.
- **Should joints hide a fault's dots?** This is the open question in NOTES.md. Thirty solid joints 0.1 m apart hid 3 m of an inferred fault. One solid joint along a fault's dots joins them into a beaded line.
- **Should a small fault still stand out?** `F3,105,crown,70,40,0.5,,,yes` is covered by its family's symbol, and looks just like a joint.
- **May the readings be deleted?** A readings file named sheet-007.svg in `--out` was removed, with exit code 0.
- **Should a suspect file replace the old sheets?** One with only a header does. One that's cut off inside its last number is believed, so a dip direction of 100 became 001. So is a chainage of 1.201 meant as 1,201, which made 51 sheets.
- **Is a missed family acceptable in a small survey?** 188/75, 216/89 and 006/77 alone are ungrouped, though all are within 19.2 degrees of their mean. A family of three was missed in 3 of 1,500 small random surveys.
- **May rounding lengthen what was seen?** `F1,110,crown,89,0,,,,yes` touches dug rock at one point, but 1.1 m of it is solid and listed as seen, since that's within half a millimeter of the face.

Also, `--help` names every optional column but `fault`.

### What else I tried, and found no bug in
- **Geometry:** 400 random runs over sections, gradients, scales, discs and seen stretches. Just the listed faults were heavy. Lengths and forecasts matched a separate model to 0.2 m, apart from the rounding above. That model left out planes within 3 degrees of the tunnel's axis.
- **Families:** the 1,500 surveys, with sets that straddle the vertical, each run again with its rows shuffled.
- **Drawing:** bundles of faults and joints, and a fault that grazes the crown and doubles back.
- **Text:** a byte order mark, CR and CRLF, ditto and inch marks, notes of several lines, markup and wide letters in ids, odd numbers, a table given twice, and the program's own list and sheet as input.
- **Saving:** two runs at once, a linked folder, a link or a folder named like a sheet, a file as `--out`, and no room for the list.
- **Size:** 100,000 readings over 57 km, a third of them faults, took 28 s. 10,000 took at most 8 s, even with `--spread 1 --min-family 1`.

## 2027-01-08, a second review, at 855a405
Three more bugs: two in the families, and one in the labels. The code is the same as above, so those three are still open.

### Bugs, worst first
Run each with the header and options above. For 1 and 2, orientations are dip direction/dip, and each is a row with an id of its own. So 133/65 is `K1,105,crown,65,133,,,,`.

**1. The main set can be wholly ungrouped, while two small sets beside it are the families.**

    A  133/65 133/65 135/70 136/63 129/62 131/69 129/66
    B  139/88 318/90 317/85
    C  105/69 109/71 106/66

- Right: A is in a family. It's over half the survey, and all within about 5 degrees of 132/66. It's 26 degrees from B and 24 from C. README.md says that sets so near are taken together, and "where only one of the sets can be kept, it's the larger". NOTES.md prefers more families, but only "where the rules allow".
- Seen: "Family 1, mean 318/89: 3 fractures", "Family 2, mean 107/69: 3 fractures", and all seven of A ungrouped. Without B, or without C, all of A is in Family 1. With each row ten times, 70 of 130 are ungrouped.
- How often: I drew 20,000 surveys of two to four sets, in which the largest has a neighbor 24 to 31 degrees away. In 379, over 80% of the largest set was ungrouped.

**2. Of two sets that are too near, the smaller can be kept, even where that gains no family.**

    A  084/43 094/35 090/36 095/43
    B  125/49 130/48 130/48
    C  103/73 104/74 104/65

- Right: A is in a family, by the same rule. It's 27 degrees from B, and larger. It's 33 degrees from C, and those two alone give two families, 091/39 and 104/71. Keeping them also leaves fewer fractures ungrouped, as NOTES.md prefers. These are tight sets, and not the evenly scattered readings that it excuses.
- Seen: the families are B (128/48) and C (104/71), and all four of A are ungrouped.
- How often: 31 of the same 20,000. In one, a set of 5 kept out one of 12. Three had just two sets, such as 25 that kept out 27.

**3. A short trace's label can sit right above another fracture's symbol, and seem to name it.** Use `--face 135`.

    K15,126.3,crown,66,324,1,124.3,128.3,
    K28,127.9,crown,44,64,20,127.9,129.9,

- Right: K15's label reads as K15's, or is left out. README.md says that a label is on its trace or beside it.
- Seen, in Chromium: "K15 324/66" is centered just above K28's symbol, and "K28 064/44" is below K15's, in the same color. So the two readings look swapped. K15's label is 0.9 mm from K28's trace, and 4.9 mm from its own. That's within the 5 mm of NOTES.md, but a reader gets the wrong id and orientation.
- How often: on 200 sheets of 40 discs each, 418 of 8,167 labels were over 1.5 mm nearer to another trace than to their own.

Also, the first review's bug 2 doesn't need a fault. The dashes of the joint `K1,110,L4,89,0,,,,` rub out most of the width of the face's line, on the lowest 4 m of each side.

### For the owner to decide
- **Should a fracture that forms a wall be just one line?** A vertical plane in a wall is drawn as a line through its reading, as NOTES.md says. So a slab as high as the wall looks like a level joint there.
- **Should `--ahead 0` say that a trace goes on?** `F1,109,L1,30,180,,,,yes` then has `-` for its forecast, like a fault that ends in dug rock. By default it has "to 122.9".

### What else I tried, and found no bug in
- **Planes along the tunnel's axis,** which the first review left out: 4,800 that are parallel to it or nearly so, with gradients, horseshoes, flat arches and discs, measured from the SVG against a separate model. Each drawn trace was within 5 mm of its plane. Parts were missing only for planes that lie in a wall, and for five that just graze the lining.
- **The plot:** 8,000 poles were where the equal-area formula puts them.
- **Labels:** none of the 8,167 hid another trace, or was over 5 mm from its own.
- **Means:** each family's was its members' mean, in 6,000 surveys with strays.
- **Text and options:** control and invisible characters in ids and titles, a long title in capitals, unclosed quotes, negative chainages, and extreme sections, scales and spreads.
- **Saving:** readings from a pipe, and a run killed while saving. That left only whole sheets, which the next run replaced.
- **Size:** 20,000 to 100,000 readings that are evenly scattered, in a girdle or in sets, with spreads from 5 to 20, took at most 35 s. Endless level beds cross every sheet, so their time grows with the square of the length: 1,000 over 3 km took 4 s, and 2,000 over 6 km took 15 s.
