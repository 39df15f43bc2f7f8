# tunnelsheet

tunnelsheet is a command for geologists who map a tunnel as it's dug. You give it the rock fractures that you've measured, and the tunnel's heading and shape. It draws where each fracture cuts the walls and roof, unrolled flat, and predicts where it will run in the rock ahead. It saves the drawings as scaled A3 sheets in SVG, and prints a list that groups the fractures into families of similar orientation.

## A first run
Build the program and run it on the example, from the top of this project:

    stet build
    tmp/main examples/north-drive.csv --out tmp/sheets \
      --heading 25 --width 10 --height 8 --face 1238 --title "North drive"

This tunnel heads 25 degrees east of north, and is 10 m wide and 8 m high. Distance along a tunnel is called *chainage*, and the digging has reached the *face*, at chainage 1238 m. The list begins:

    Family 1, mean 051/88: 11 fractures
      id   chainage  dir/dip  predicted
      K7   1209.5    048/84   -
      K10  1211.5    235/86   -
      K15  1225.6    238/82   -
      K17  1228      055/83   -
      K19  1229.9    049/80   -
      K20  1230.6    053/86   -
      K21  1231.9    223/84   -
      K22  1233.1    231/88   to 1238.1

Orientations are written as dip direction/dip. The `predicted` column says how far a fracture is expected to reach beyond the face, and has `-` for one that isn't drawn there. Fractures that fit no family come last, under "Ungrouped".

The run also saves sheet-001.svg to sheet-003.svg in tmp/sheets, which you can open in a browser. **Any file in that folder that's named like a sheet is removed first,** whoever made it and whatever it holds, even the readings, so rename any that you want to keep.

## Your readings
The readings go in a CSV file, separated by commas, semicolons or tabs, with a row for each fracture. Lengths are in meters and angles are in degrees.

    id,chainage,place,dip,dip_direction
    K1,1201.3,L1.5,55,174

- `id` names the fracture, and has to be different in each row.
- `chainage` is the distance along the tunnel of the point that was measured. It can't be beyond the face.
- `place` is where that point is on the lining, looking toward the face. `L1.5` and `R4` are a side and a height above the floor, `crown` is the top, and a plain number is the distance along the lining from the crown, negative to the left.
- `dip` is the steepness, from 0 to 90, and `dip_direction` is the compass direction in which the fracture slopes down.

Four more columns are optional, and are explained below: `persistence`, `seen_from`, `seen_to` and `fault`. Any other column is ignored, even one whose name is only misspelled.

## Options
The readings' file comes first on the command line. `tmp/main --help` lists these options too.

| Option | Meaning | Default |
|-|-|-|
| `--out` | the folder for the sheets | required |
| `--heading` | the compass direction of the digging | required |
| `--width`, `--height` | between the walls, and from the floor to the crown | required |
| `--face` | the chainage that the digging has reached | required |
| `--wall` | the height of the upright walls under the circular arch. Higher walls give a flat arch, and lower ones a horseshoe | the arch is a semicircle |
| `--gradient` | the rise toward the face, in percent | 0 |
| `--ahead` | how far beyond the face to predict | 20 |
| `--from` | the chainage to start at | the start of the sheet with the first reading |
| `--persistence` | the size of a fracture whose row gives none, from 0.1 to 10,000 or `endless` | endless |
| `--scale` | draw at 1:N | the largest of 1:50, 1:100, 1:200, 1:500 … that fits |
| `--spread` | the largest angle between a fracture and its family's mean. Two families are at least one and a half times this apart | 20 |
| `--min-family` | the fewest fractures in a family | 3, or 5% of the readings if that's more |
| `--title` | the heading of each sheet | Tunnel geology |

## Reading a sheet
A sheet shows the lining from above, with the digging going to the right, the left wall at the top and the crown along the middle. The line where a fracture cuts the lining is its *trace*.

- A symbol marks where each fracture was measured. Its color and shape show the family.
- A solid trace was seen, and a dotted one is inferred to run on through rock that's been dug.
- A dashed trace, on a tinted ground, is predicted beyond the face.
- A heavy line is a fault.
- A label is on its trace, but never hides where the trace dies out or turns dotted, or every gap in a prediction. If it would have to, it goes beside the trace, nearer to that fracture than to any other.
- The circular plot shows the fractures' poles on an equal-area net of the lower hemisphere.

## Families
A *set* is a cluster of readings with nearly the same orientation, and a *family* is what the program makes of one or more sets, by these rules. "Limits" below says just what counts as a set, when one is tight, and where the rules promise less.

- A fracture is in the family whose mean is nearest to it, if that's within `--spread`. Otherwise it's ungrouped.
- The means of two families are at least one and a half times `--spread` apart, which is usually 30 degrees. Angles are between planes, so steep fractures that slope opposite ways are close.
- Sets that are nearer than that are taken together. Those within `--spread` of the resulting mean are one family, if there are `--min-family` of them.
- Where tight sets can't all be kept, keeping the larger comes first, even if that leaves fewer families. Smaller sets count one by one, so two sets of 4 don't keep out one of 5. Only then are more families preferred, and after that fewer ungrouped fractures.
- What's left over goes to another family that can take it, or is ungrouped. So a tight crowd that's too near a family to be one stays ungrouped, even with `--min-family 1`.

## How far a fracture runs, and how much was seen
Without more columns, a fracture is an endless plane, and its trace is solid wherever the tunnel is dug. Three optional columns say more:

    id,chainage,place,dip,dip_direction,persistence,seen_from,seen_to
    K9,1211.4,R1.6,68,104,endless,1208,1216
    K19,1229.9,crown,80,049,,,
    K23,1234.2,L3.5,35,334,16,1233,1236

- `persistence` is the fracture's size, from 0.1 to 10,000 m, or `endless`. A blank cell or a missing column takes `--persistence`.
- `seen_from` and `seen_to` are the chainages between which the trace was followed. A blank cell or a missing column sets no limit on that side. The stretch has to include the reading's own chainage, and `seen_to` can't be beyond the face. It may be longer than the trace, but never lengthens it.

A fracture with a size is drawn as a flat disc of that diameter, centered on the measured point. **The disc is an assumption.** A real fracture needn't be round or flat, and was seldom measured at its middle, so it may stop sooner or run further than the sheet shows. The trace is every point of the plane's trace within half the persistence of the measured point, in a straight line and not around the lining. So it can have separate parts, such as one on each wall.

Up to the face, a trace is solid within the stretch that was seen, its ends included. The rest of it is *inferred*, and dotted. So when the face moves on past `seen_to`, dashes turn into dots. The second example has these columns:

    tmp/main examples/north-drive-mapped.csv --out tmp/mapped --persistence 8 \
      --heading 25 --width 10 --height 8 --face 1238 --title "North drive"

When the file has any of the three columns, or `--persistence` is given, the list has two more columns, `seen` and `inferred`, as in this row:

    id   chainage  dir/dip  fault  seen  inferred  predicted
    K23  1234.2    334/35   -      3.3   15        to 1241.6

They're the meters of solid and of dotted trace on all the sheets, measured along the lining, to the nearest 0.1. `predicted` goes by the furthest point that's drawn. A fracture that reaches no sheet is still listed, and none of this changes a family.

## Faults
The optional column `fault` holds `yes` or `no`, in any case. A blank cell or a missing column means `no`, and anything else is refused. The second example, examples/north-drive-mapped.csv, marks K9:

    id,chainage,place,dip,dip_direction,persistence,seen_from,seen_to,fault
    K9,1211.4,R1.6,68,104,endless,1208,1216,yes

A fault's trace is a heavy line, 1.2 mm wide at any scale, in its family's color. It's solid, dotted or dashed just where any other trace would be. Faults go in front of the other traces, except that a fault's dots go behind a solid line, since dots never break one. If any sheet has a fault, the key on every sheet says what the heavy line is.

When the file has the column, so does the list, with `yes` for a fault and `-` for the rest. A fault is grouped, measured and predicted like any other fracture.

## Limits
### Finding families
A *set* is the readings within half of `--spread` of a place where they're densest, so sets that are nearer than about 15 degrees may count as one. It's *tight* if they're all within a third of `--spread` of their mean, which is usually 6.7 degrees, with at most half as many strays around them. Two readings are often alike by chance, so a pair only displaces families of one.

**A set that isn't tight is promised less.** Room is made for most of its middle, but its other readings can be ungrouped for the sake of a smaller set. If it's so scattered that it has several dense places, each counts as a smaller set of its own. Its outliers may not count toward its size, so it can also lose to a set that's just smaller.

**A small set that bridges two larger ones may cost one of them its family.** Sets of 8 and 6 that are 35 degrees apart have to take in a set of 3 between them, and that can bring their means too near. If they don't all fit in one family either, the 6 are ungrouped.

**The search doesn't try every grouping.** In rare surveys even a tight set loses a reading or two at its edge, and in a chain of near sets the search can miss a whole set. Among evenly scattered readings, it can miss a better grouping too.

Readings alone can't always tell a set's fringe from a second set. A smaller `--spread` parts sets that are close, and a widely scattered set can still need a larger one.

### A fault's dots
A fault's dots are 2.5 mm apart. Each inferred stretch that's 2.5 mm or longer on a sheet, which is 0.5 m at 1:200, has a dot that stands clear of the fault's solid part and dashes. **A shorter stretch's dot may run into them,** or lie under the face's line, and so may that of a trace which doubles back within its own width. It then looks like a rounded end, so go by the list's `inferred`, or use a larger scale.

A symbol, another solid trace, or another fault's dots that run together with it can still cover a dot. Where two faults' short inferred stretches meet, only the shorter one's dot need show whole.

### Time
A survey of 100,000 readings over 57 km took about 20 seconds, and made 2,281 sheets. With sizes and seen stretches it took 15 to 30 seconds, or 35 with every fracture marked as a fault.

## What's proved
`stet prove` checks the proofs. A proof holds for every input, but each covers only one stage of a run. Most of the handing over between stages is only tested, and so are the trigonometry, the printed list and **everything about how a sheet looks**. The proofs don't rule out a crash.

- **Readings.** Each row that's found below the header gives one reading, or the file is refused. No two readings share an id, and none is beyond the face. Each seen stretch includes its reading, and either ends by the face or has no end. Finding the rows and reading their cells are only tested.
- **Families.** Each fracture is in exactly one family, or is ungrouped. It's in the family whose mean is nearest to it, if that's within `--spread`. No two means are nearer than one and a half times `--spread`. Families are numbered from the largest, and each has at least `--min-family` members, or at least 3 without that option. Finding the families that are there, working out their means, and the default minimum of 5% are only tested.
- **Steep fractures.** The steeper a fracture is, the less it can matter which of two opposite ways it slopes when it's compared with another. For a vertical one, it doesn't matter at all. That steep fractures which slope opposite ways end up in one family is only tested.
- **What each sheet is given to draw.** That's every fracture whose trace reaches the sheet, each with its own reading and family. Cutting a trace for a sheet loses no branch of it, and moves none by more than a millimeter. Up to the face, a trace counts as observed within its seen stretch, and as inferred outside it. Beyond the face, and only there, it counts as predicted. Working out the trace, and ending it at the disc's rim, are only tested.
- **Faults.** A fracture's trace is worked out the same whether or not it's marked as a fault. That a fault is drawn heavy, and keeps its family, lengths and forecast, is only tested.
- **Joins.** From the first sheet to the last there's no gap or overlap. Their strips have one scale and width, and each has room for its stretch. Two neighboring sheets are given exactly the same points of each fracture on the edge that they share. Choosing where the sheets start and end is only tested.
- **Saving.** Nothing is written or removed until the readings are accepted, or in a run that exits with 1 or 2. Only files that are taken for old sheets are removed, and never once saving has begun. A failed save ends the run with 3, and a run that succeeds has made as many saves as it has sheets. Telling old sheets by their names, removing them all, and giving each new sheet its own file are only tested.

## What's only tested
`stet test --scripts` tries the rest on examples and on random surveys.

- **Geometry.** Tests check that traces are complete and within 2 mm of their planes, and end within 2 mm of their discs' rims. Some run the whole command for level, rising and falling tunnels, and measure the saved sheets against a separate model (src/model.tests).
- **Finding families.** In at least 95 of 100 surveys, one scattered set has to give one family, and two that are 40 degrees apart have to give two. Tests also check that a set's middle stays whole, that tight sets stay apart or are taken together as above, that smaller sets don't keep out a tight one, that the rows' order doesn't matter, and that no tight crowd is left ungrouped where there's room for it as a family.
- **The drawing.** Tests read the SVG back, and check the scale and rulers, the joins, the labels, the legend and the plot. They look for visible dashes and tint beyond the face and nowhere else, even where predictions run together, and for dots that stay dots in a bundle and never break a solid line. They also check that only a prediction's dashes cover anything on dug rock, that labels leave each prediction a gap, and that a label beside a trace is nearest to its own fracture.
- **The list.** Tests check that it has each fracture once, in the family that the sheets show, with the right forecast, and with the lengths that the sheets hold. They also check that sizes and seen stretches change no family.
- **Faults.** Tests check that just the traces that the list marks are heavy, at several scales, that they're in front, that their dots and dashes stay apart, that a short inferred stretch has a clear dot, and that labels keep off them. They also check that marking one changes no family, length or forecast, and moves nothing that's drawn of a trace.
- **The command.** Tests try the options and their defaults, the messages, and saving when the disk fails or two runs overlap.
