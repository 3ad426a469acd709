# Warm Shapes in the Wall

Makes practice thermal pictures for trainee home inspectors. You describe a wall and what's hidden
in it. The program solves the heat flow through a three-dimensional grid, adds the camera's blur and
noise, and says which features could be noticed. It also grades a trainee's report of what
they saw.

    stet build
    tmp/main examples/kitchen.json -o tmp/kitchen
    tmp/main examples/from-the-street.json -o tmp/street

Each run prints the answers, and saves two files in the folder:

- **picture.svg**, for the trainee: the false-color picture, its temperature scale, and rulers in
  millimeters from the picture's own bottom left corner, even when it's seen from outside.
- **answers.svg**: the same picture with each feature traced and numbered, and a table of verdicts.

To judge a feature, the wall is solved again without it, and the largest change on the camera's side
is compared with the camera's noise.

| Verdict | The change is |
|-|-|
| noticeable | more than the noise, even after the blur, and not hidden by `scale_c` |
| lost in colors | more than the noise, even after the blur, but hidden by `scale_c` |
| lost in blur | more than the noise on the wall, but not after the blur |
| lost in noise | no more than the noise |

Only a wall with `scale_c` can lose a feature in colors. The blurred pictures with and without the
feature are compared, free of noise, and a temperature beyond the scale counts as the end that it
passes. The largest difference at any pixel, rounded to 0.001 °C, has to be more than the noise, and
more than one shade, which is 1/256 of the scale's span. A tie is lost. The sheet's two temperatures
don't depend on the scale.

Any verdict ends in **(close)** if the size of its Blurred number is from three quarters to five
quarters of the noise, both included. For a lagged pipe, or a gap that's less than `cell_mm` wide or
high, it's from half the noise to three times the noise. With a noise of 0, none does. Smaller cells
could change such a verdict, so it's left out of a trainee's grades. The answer sheet tallies it as
usual, and a line below the tally says how many there are.

It exits with 1 if the wall or the report is refused, 2 for a wrong command line or a file that can't
be read, and 3 if the output can't be written, or if picture.svg is a link to one of the other pages.

A rerun resets the permissions of answers.svg, so don't rely on them to hide it from trainees.

## Describing a wall

```json
{
  "width_mm": 1200, "height_mm": 900, "inside_c": 21, "outside_c": -5,
  "layers": [
    {"material": "drywall", "thickness_mm": 13},
    {"material": "fiberglass", "thickness_mm": 90},
    {"material": "brick", "thickness_mm": 100}
  ],
  "features": [
    {"kind": "stud", "name": "Stud", "layer": 2, "left_mm": 400},
    {"kind": "gap", "name": "Missing batt", "layer": 2, "left_mm": 0, "width_mm": 400},
    {"kind": "pipe", "name": "Hot feed", "route_mm": [[800, 0], [800, 600]], "depth_mm": 40, "water_c": 55},
    {"kind": "cable", "name": "Oven", "route_mm": [[0, 300], [1200, 300]], "depth_mm": 20, "amps": 16}
  ]
}
```

Lengths are whole millimeters, as seen from inside: x from the left edge, y from the floor, and depth
from the inside face. Layers go from the inside out, and are numbered from 1.

| Part | Needs | May have (default) |
|-|-|-|
| wall | `width_mm`, `height_mm`, `inside_c`, `outside_c`, `layers` | `title`, which the trainee sees, `features`, `camera`, `cell_mm` (15), `reach_mm` (50) |
| layer | `material`, `thickness_mm` | `conductivity` in W/m·K (the material's) |
| stud | `name`, `layer`, `left_mm` | `width_mm` (38), `bottom_mm` (0), `height_mm` (to the top), `material`: `wood` or `steel` (`wood`) |
| gap | `name`, `layer`, `left_mm`, `width_mm` | `bottom_mm` (0), `height_mm` (to the top) |
| pipe | `name`, `route_mm`, `depth_mm`, `water_c` | `diameter_mm` (15), `lagging_mm` (0) |
| cable | `name`, `route_mm`, `depth_mm`, `amps` | `diameter_mm` (10), `wire_mm2` (2.5) |
| camera | | `side`: `inside` or `outside` (`inside`), `noise_c` (0.05), `blur_mm` (10), `pixels` along the longer edge (320), `seed` (1), `scale_c` |

- The materials are `drywall`, `plaster`, `wood`, `plywood`, `stucco`, `tile`, `brick`, `concrete`,
  `stone` and `air`. A gap needs one of the insulations: `fiberglass`, `mineral_wool`, `cellulose`,
  `polystyrene` or `polyurethane`.
- A steel stud is a thin channel. It conducts 1.05 W/m·K more than whatever it stands in: a gap where
  there's one, and otherwise its layer. It displaces wood, and overlapping steel counts once.
- Two studs of one material, or two gaps, are refused if they're in one layer and together make exactly
  one rectangle, since the picture would show just one. They may touch or overlap, or one may lie inside
  the other. Describe them as one, such as a 76 mm stud. A pair that makes an L or a T, or is 1 mm apart,
  is accepted, but beware: it may look like one too, and a trainee still has to find each that's counted.
- A route is the center line, as `[x, y]` points joined by horizontal or vertical runs. `depth_mm` is
  to the near side. A pipe and a cable that claim the same cell are refused, with both named.
- The noise and the blur are standard deviations.
- The colors reach from the coldest pixel to the hottest. To bring out a faint mark beside a strong
  one, narrow them as on a real camera, with `"scale_c": [18.5, 20.5]`. A feature that this
  cuts off altogether is lost in colors.

### Lagging

```json
{"kind": "pipe", "name": "Hot feed", "route_mm": [[800, 0], [800, 600]], "depth_mm": 40, "water_c": 55, "lagging_mm": 13}
```

`lagging_mm`, from 0 to 100000, wraps a pipe in foam that conducts 0.035 W/m·K. It's that thick on
every side and at the ends, with square corners. `depth_mm` and `diameter_mm` are still the bare pipe's.

- It takes the place of any layer, stud or gap that it passes through, but never of a pipe's water, so
  a tee still works.
- It's cut off at the wall's four edges. It may reach the inside or outside face, but a wall where it
  goes beyond either is refused, with the pipe named.
- It's part of its pipe. So it has no row or number, it's taken out with the pipe, and a trainee's
  reach is measured to its outside. A cable may touch it, but one that enters it is refused, with
  both named.
- The answers say "55 °C pipe, 40 mm deep, 13 mm lagging". The trainee's page says nothing about it.

To show trainees the difference, put the pipe in masonry. In plastered brick, this one warms the
surface by 22 °C when it's bare, and by under 5 °C when it's lagged. Fiberglass already insulates about
as well as foam, so the difference is much smaller there. And where lagging cuts through a stud, the
stud shows less, which by itself can make a faint pipe noticeable.

## Grading a trainee

    tmp/main examples/kitchen.json -o tmp/kitchen --grade examples/kitchen-report.json

A report has the trainee's name and their findings, which are numbered from 1. There may be none. A
kind is `stud`, `gap`, `pipe` or `cable`, and a place is two whole numbers, read off the rulers.

```json
{"trainee": "Trainee 7", "findings": [{"kind": "stud", "at_mm": [420, 150]}]}
```

The grades are printed after the answers. For the sample report, they end like this:

    Feature 11, Oven circuit: found by finding 8
    Feature 12, Porch light circuit: not counted
    Finding 9, pipe at [2300, 900]: spare
    Finding 10, stud at [2290, 1710]: false alarm
    Found 8 of 10, with 1 false alarm.

- A finding **fits** a feature of its kind that's no further away than the wall's `reach_mm`, from 0
  to 100000. That's measured in a straight line to the nearest point of the feature at its full
  width, with any lagging, ignoring depth. A pipe and a cable look alike, so either word fits both.
- A feature is **counted** only if it's noticeable and not close.
- Findings are paired with counted features that they fit, one to one, so that as many as possible
  are **found**. The rest are **missed**. Where there's a choice, the nearest pairs are settled first,
  skipping any that would lower the score. Ties go to the earlier feature, then the earlier finding.
- An unpaired finding is a **false alarm** if it fits no feature, counted or not. Otherwise it's
  **spare**, and costs nothing.

The run also saves **graded.svg**, to hand back: the traced picture with each finding on it, the
grades, and a key. Any run that saves a picture removes an older graded.svg from its folder, so give
each trainee a folder of their own.

A report is refused if it has a missing or unknown field, an unknown kind, or a place beyond the
picture's edges. Nothing is then printed or saved.

## How far to trust it

The flow is steady, with no sun, drafts, moisture or reflections. Pipes and cables are square bars.
A gap or a layer of air is a closed air space, and two that lie back to back count as two, so they
insulate better than one deep cavity would. No heat crosses the wall's edges, so a cable that runs
along one looks up to twice as warm as it would in a wider wall.

One pixel is enough to make a feature noticeable, so a faint mark beside a strong one can pass and
still be hard to see by eye. Without `scale_c` the colors aren't judged at all, however far a very
hot feature stretches them.

A gap over the whole wall is counted, though it leaves no shape to see. A cable with no current can
be counted too, as a cold line. Thicker lagging can look warmer in brick: a pipe that warms the
surface by 4.7 °C with 13 mm of lagging can warm it by 6.9 °C with 25 mm.

The cells' size can change a close verdict, either way. In the kitchen example, the default cells
give studs, gaps and the loaded cable within 4% of what 5 mm cells give. But with default cells:

- A narrow gap can be nearly three times too strong.
- A cable in foam can be 40% too strong.
- A lagged pipe can be twice too strong, or of the other sign.
- A stud can be off by a tenth, and a bare pipe or any very faint effect by a quarter.

So a verdict that isn't marked as close can change too, such as a faint cable's in foam, or a lagged
pipe's whose sign is wrong. With 50 mm cells any number can be off by half or more. A verdict that
`scale_c` only just hides or shows can also change, since the mark doesn't look at the scale. To
settle a verdict, lower `cell_mm`.

On four cores the kitchen takes a second, or with 5 mm cells (7 million of them) a minute and 2.6 GB.
A grid of over 10 million cells is refused unless you raise `--max-cells`. Each core solves a wall of
its own, so more cores take more memory. Grading 200,000 findings adds under two seconds to the
kitchen. But if hundreds of features are each within reach of hundreds of findings, pairing them can
be slow: the worst that was tried took a second for 300 of each, and 100 seconds for 1,000.

## What's proved, and what's tested

The proofs hold for every wall and report, once they've been read. Reading them, the heat flow, the
blur, and all wording and drawing are only tested. So it's proved that a verdict follows from the
temperatures on the grid, and not that a real wall would give the same.

Proved:

- **Places.** Each feature takes up just the space that was described, which is never empty. The
  cells fill the wall, and each is wholly inside a feature or wholly outside it. src/layout.stet says
  what a description means.
- **Lagging.** It's `lagging_mm` thick on every side of the water, as far as the wall's edges, and
  is part of its pipe in every rule here. Whatever the order of the features, there's water in just
  the bare pipes' cells. Those conduct as copper, and a pipe's other cells as foam.
- **The limit on cells.** No grid is made that has more cells than `--max-cells`. That one within the
  limit is never refused is only tested.
- **Refusals.** A wall passes its checks exactly when its names differ, its features fit, no pipe
  meets a cable, and no two studs of one material, or gaps, make one rectangle in one layer. If the
  names differ and the features fit, any clash is the reason given. A clash that's reported is real,
  and names that pipe and that cable. No cell has both water and current. Two that are reported as
  making one rectangle do make one, and the wall fails no other check. The reasons given for other
  faults, which names count as the same, and which materials are insulation are only tested.
- **The list of answers** has exactly one entry for each feature described, in order.
- **Verdicts.** An answer's Surface number is the largest change on the camera's side, rounded, when
  just that feature is taken out of the same grid. Its Blurred number is the largest after the blur.
  A feature is noticeable exactly when both exceed the noise and no `scale_c` hides it, and lost in
  colors exactly when both do and the scale hides it.
- **Close verdicts.** A verdict is close exactly when its Blurred number is from three quarters to
  five quarters of a noise above 0, or for a lagged pipe or a narrow gap, from half to three times it.
  So if one of those two isn't marked, its Blurred number would be on the same side of the noise at a
  third of its size, or at twice. That doesn't make it certain: smaller cells can change any verdict
  that isn't marked.
- **Grades.** Each feature and each finding gets one grade. Just the counted features are found or
  missed. A feature is found only by a finding that fits it, no finding finds two, and no other
  pairing finds more. A finding is a false alarm exactly when it fits no feature. A report with a
  place off the picture is never graded. Adding up the score is only tested.
- **The files.** The pages and the printed answers all use one set of results, and the same grades
  are printed and drawn. A run only succeeds if it has saved and printed them. No file changes until
  every page is drawn, and a file is only replaced or removed after a check that it's neither the
  wall nor the report. The old grades and answers are removed, then the picture is saved, then its
  answers, and then any grades. The files' folder and names, the exit codes, that no link puts answers
  at picture.svg, and that this order holds up against crashes, failing disks and overlapping runs are
  only tested.

The proofs don't say that a run finishes. A wall that passes its checks can still have too many cells,
or a heat flow that doesn't settle.

Only tested:

- The solver, against elimination. The heat flow, against sums of resistances, a textbook pipe, and
  the balance of energy in the whole wall and in each cell.
- That the cells of a layer, stud, gap or cable conduct as it does, and which one fills a cell where
  they overlap. The water's temperature, and how much heat a cable makes. That each material's
  conductivity is in the real one's usual range.
- That a steel stud adds 1.05 W/m·K to what it stands in, and never makes a cell conduct less.
- That a `lagging_mm` of 0 changes nothing that's printed or saved, and how lagging is worded.
- That a cavity passes heat as ISO 6946 lists, and that a cable's heat comes out where it runs.
- Both of an answer's numbers, against deleting the feature from the description, with 1 mm cells.
  With larger ones that also changes the grid, and so the numbers.
- That the trainee's page would look different without a feature that's noticeable on its scale,
  that `scale_c` changes neither of an answer's numbers, and that the seed changes no verdict or mark.
- The blur and the noise, turning `scale_c` into the picture's scale, that all of the pages show the
  same picture, and that runs repeat. No proof says that the picture shows the wall that was judged.
- Which pairs are chosen where there's a choice, against trying every pairing. That the seed changes
  no grade, and that `--grade` changes nothing in picture.svg or answers.svg.
- The rulers: that their labels are round, true and apart, and that they cover no pixel.
- The graded page: each finding's place, number and symbol, and that its tag covers no number.
- The drawings: the colors and their scale, each feature's tracing, number and row, that numbers
  don't cover each other, that ASCII text fits, and that the trainee's page names no feature or layer.
- That a browser shows the picture sharp and in its scale's colors, at several sizes. Only Chromium is
  tried, by test/browser.py, which is skipped where there's none.

Checked at run time: the range of each number in a description, and that the heat flow has settled.
