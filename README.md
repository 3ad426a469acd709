# Warm Shapes in the Wall

This program makes practice thermal pictures for trainee home inspectors, so that they can learn what
a thermal camera can and can't reveal. You describe a wall and what's hidden in it. The program solves
the heat flow through a three-dimensional grid, adds the camera's blur and noise, and says which
features could be noticed. It can also grade a trainee's report of what they saw.

## A first picture

Build the program, and run it on the kitchen wall in examples/:

    stet build
    tmp/main examples/kitchen.json -o tmp/kitchen

It prints the answers:

    Answers: Kitchen wall on a January morning
    Seen from inside. Air 21 °C inside, -5 °C outside. Camera noise 0.080 °C, blur 12 mm.
    Layers from the inside: 13 mm drywall, 90 mm fiberglass, 12 mm plywood, 20 mm stucco.

    No.  Feature                What it is                Surface °C  Blurred °C  Verdict
      1  Stud A                 wood stud in layer 2          -1.204      -1.060  noticeable
      2  Stud B                 wood stud in layer 2          -1.207      -1.063  noticeable
      3  Doubled stud C         wood stud in layer 2          -1.616      -1.567  noticeable
      4  Stud D                 wood stud in layer 2          +2.182      +1.680  noticeable
      5  Stud E                 wood stud in layer 2          -1.203      -1.049  noticeable
      6  Cabinet blocking       wood stud in layer 2          -1.204      -1.062  noticeable
      7  Slumped batt           no insulation in layer 2      -5.156      -5.156  noticeable
      8  Old vent hole          no insulation in layer 2      -4.599      -4.544  noticeable
      9  Hot feed to the sink   55 °C pipe, 40 mm deep        +6.860      +5.967  noticeable
     10  Cold feed to the sink  11.5 °C pipe, 40 mm deep      +0.064      +0.056  lost in noise
     11  Oven circuit           16 A cable, 25 mm deep        +4.539      +4.160  noticeable
     12  Porch light circuit    0.5 A cable, 90 mm deep       -0.008      -0.008  lost in noise

    10 of 12 hidden features could be noticed.

The two numbers are the most that a feature warms or cools the surface, before and after the camera's
blur. The run also saves two pages in tmp/kitchen:

- **picture.svg** is for the trainee. It has the false-color picture, its temperature scale, and rulers
  in millimeters from the picture's own bottom left corner, even when it's seen from outside.
- **answers.svg** has the same picture with each feature traced and numbered, and a table of verdicts.
  A rerun resets its permissions, so don't rely on them to hide it from trainees.

The program exits with 1 if the wall or the report is refused, and with 2 for a wrong command line or a
file that can't be read. It exits with 3 if the output can't be written, or if picture.svg is a link to
one of the other pages.

## Describing a wall

A wall is a JSON file like this one. For a wall that's seen from outside, see
examples/from-the-street.json.

```json
{
  "width_mm": 1200, "height_mm": 900, "inside_c": 21, "outside_c": -5,
  "layers": [
    {"material": "drywall", "thickness_mm": 13},
    {"material": "fiberglass", "thickness_mm": 90},
    {"material": "brick", "thickness_mm": 100}
  ],
  "features": [
    {"kind": "stud", "name": "Stud", "layer": 2, "left_mm": 400},
    {"kind": "gap", "name": "Missing batt", "layer": 2, "left_mm": 0, "width_mm": 400},
    {"kind": "pipe", "name": "Hot feed", "route_mm": [[800, 0], [800, 600]], "depth_mm": 40, "water_c": 55},
    {"kind": "cable", "name": "Oven", "route_mm": [[0, 300], [1200, 300]], "depth_mm": 20, "amps": 16}
  ]
}
```

Lengths are whole millimeters, as seen from inside: x from the left edge, y from the floor, and depth
from the inside face. Layers go from the inside out, and are numbered from 1.

| Part | Needs | May have (default) |
|-|-|-|
| wall | `width_mm`, `height_mm`, `inside_c`, `outside_c`, `layers` | `title`, which the trainee sees, `features`, `camera`, `cell_mm` (15), `reach_mm` (50) |
| layer | `material`, `thickness_mm` | `conductivity` in W/m·K (the material's) |
| stud | `name`, `layer`, `left_mm` | `width_mm` (38), `bottom_mm` (0), `height_mm` (to the top), `material`: `wood` or `steel` (`wood`) |
| gap | `name`, `layer`, `left_mm`, `width_mm` | `bottom_mm` (0), `height_mm` (to the top) |
| pipe | `name`, `route_mm`, `depth_mm`, `water_c` | `diameter_mm` (15), `lagging_mm` (0) |
| cable | `name`, `route_mm`, `depth_mm`, `amps` | `diameter_mm` (10), `wire_mm2` (2.5) |
| camera | | `side`: `inside` or `outside` (`inside`), `noise_c` (0.05), `blur_mm` (10), `pixels` along the longer edge (320), `seed` (1), `scale_c` |

- The materials are `drywall`, `plaster`, `wood`, `plywood`, `stucco`, `tile`, `brick`, `concrete`,
  `stone` and `air`. A gap needs one of the insulations: `fiberglass`, `mineral_wool`, `cellulose`,
  `polystyrene` or `polyurethane`.
- A steel stud is a thin channel. It conducts 1.05 W/m·K more than whatever it stands in: a gap where
  there's one, and otherwise its layer. It displaces wood, and overlapping steel counts once.
- Two studs of one material, or two gaps, are refused if they're in one layer and together make exactly
  one rectangle, since the picture would show just one. They may touch or overlap, or one may lie inside
  the other. Describe them as one, such as a 76 mm stud. A pair that makes an L or a T, or is 1 mm apart,
  is accepted, but beware: it may look like one too, and a trainee still has to find each that's counted.
- A route is the center line, as `[x, y]` points joined by horizontal or vertical runs. `depth_mm` is
  to the near side. A pipe and a cable that claim the same cell are refused, with both named.
- The noise and the blur are standard deviations.
- The colors reach from the coldest pixel to the hottest. To bring out a faint mark beside a strong
  one, narrow them as on a real camera, with `"scale_c": [18.5, 20.5]`. A feature that this
  cuts off altogether is lost in colors.

### Lagging

```json
{"kind": "pipe", "name": "Hot feed", "route_mm": [[800, 0], [800, 600]], "depth_mm": 40, "water_c": 55, "lagging_mm": 13}
```

`lagging_mm`, from 0 to 100000, wraps a pipe in foam that conducts 0.035 W/m·K. It's that thick on
every side and at the ends, with square corners. `depth_mm` and `diameter_mm` are still the bare pipe's.

- It takes the place of any layer, stud or gap that it passes through, but never of a pipe's water, so
  a tee still works.
- It's cut off at the wall's four edges. It may reach the inside or outside face, but a wall where it
  goes beyond either is refused, with the pipe named.
- It's part of its pipe. So it has no row or number, it's taken out with the pipe, and a trainee's
  reach is measured to its outside. A cable may touch it, but one that enters it is refused, with
  both named.
- The answers say "55 °C pipe, 40 mm deep, 13 mm lagging". The trainee's page says nothing about it.

To show trainees the difference, put the pipe in masonry. In plastered brick, this one warms the
surface by 22 °C when it's bare, and by under 5 °C when it's lagged. Fiberglass already insulates about
as well as foam, so the difference is much smaller there. And where lagging cuts through a stud, the
stud shows less, which by itself can make a faint pipe noticeable.

## How verdicts are decided

To judge a feature, the wall is solved again without it, and the largest change on the camera's side
is compared with the camera's noise.

| Verdict | The change is |
|-|-|
| noticeable | more than the noise, even after the blur, and not hidden by `scale_c` |
| lost in colors | more than the noise, even after the blur, but hidden by `scale_c` |
| lost in blur | more than the noise on the wall, but not after the blur |
| lost in noise | no more than the noise |

Only a wall with `scale_c` can lose a feature in colors. The blurred pictures with and without the
feature are compared, free of noise, and a temperature beyond the scale counts as the end that it
passes. The largest difference at any pixel, rounded to 0.001 °C, has to be more than the noise, and
more than one shade, which is 1/256 of the scale's span. A tie is lost. The sheet's two temperatures
don't depend on the scale.

Any verdict ends in **(close)** if the size of its Blurred number is from three quarters to five
quarters of the noise, both included. For a lagged pipe, or a gap that's less than `cell_mm` wide or
high, it's from half the noise to three times the noise. With a noise of 0, none does. Smaller cells
could change such a verdict, so it's left out of a trainee's grades. The answer sheet traces and
tallies it as usual, and a line below the tally says how many there are.

## Grading a trainee

To grade a report, name it with `--grade`:

    tmp/main examples/kitchen.json -o tmp/kitchen --grade examples/kitchen-report.json

A report has the trainee's name and their findings, which are numbered from 1. There may be none. A
kind is `stud`, `gap`, `pipe` or `cable`, and a place is two whole numbers, read off the rulers.

```json
{"trainee": "Trainee 7", "findings": [{"kind": "stud", "at_mm": [420, 150]}]}
```

The grades are printed after the answers. For the sample report, they end like this:

    Feature 11, Oven circuit: found by finding 8
    Feature 12, Porch light circuit: not counted
    Finding 9, pipe at [2300, 900]: spare
    Finding 10, stud at [2290, 1710]: false alarm
    Found 8 of 10, with 1 false alarm.

- A finding **fits** a feature of its kind that's no further away than the wall's `reach_mm`, from 0
  to 100000. That's measured in a straight line to the nearest point of the feature at its full
  width, with any lagging, ignoring depth. A pipe and a cable look alike, so either word fits both.
- A feature is **counted** only if it's noticeable and not close.
- Findings are paired with counted features that they fit, one to one, so that as many as possible
  are **found**. The rest are **missed**. Where there's a choice, the nearest pairs are settled first,
  skipping any that would lower the score. Ties go to the earlier feature, then the earlier finding.
- An unpaired finding is a **false alarm** if it fits no feature, counted or not. Otherwise it's
  **spare**, and costs nothing.

The run also saves **graded.svg**, to hand back: the traced picture with each finding on it, the
grades, and a key. Any run that saves a picture removes an older graded.svg from its folder, so give
each trainee a folder of their own.

A report is refused if it has a missing or unknown field, an unknown kind, or a place beyond the
picture's edges. Nothing is then printed or saved.

## How far to trust it

The flow is steady, with no sun, drafts, moisture or reflections. Pipes and cables are square bars.
A gap or a layer of air is a closed air space, and two that lie back to back count as two, so they
insulate better than one deep cavity would. No heat crosses the wall's edges, so a cable that runs
along one looks up to twice as warm as it would in a wider wall.

One pixel is enough to make a feature noticeable, so a faint mark beside a strong one can pass and
still be hard to see by eye. Without `scale_c` the colors aren't judged at all, however far a very
hot feature stretches them.

A gap over the whole wall is counted, though it leaves no shape to see. A cable with no current can
be counted too, as a cold line. Thicker lagging can look warmer in brick: a pipe that warms the
surface by 4.7 °C with 13 mm of lagging can warm it by 6.9 °C with 25 mm.

The cells' size can change a close verdict, either way. In the kitchen example, the default cells
give studs, gaps and the loaded cable within 4% of what 5 mm cells give. But with default cells:

- A narrow gap can be nearly three times too strong.
- A cable in foam can be 40% too strong.
- A lagged pipe can be twice too strong, or of the other sign.
- A stud can be off by a tenth, and a bare pipe or any very faint effect by a quarter.

So a verdict that isn't marked as close can change too, such as a faint cable's in foam, or a lagged
pipe's whose sign is wrong. With 50 mm cells any number can be off by half or more. A verdict that
`scale_c` only just hides or shows can also change, since the mark doesn't look at the scale. To
settle a verdict, lower `cell_mm`.

On four cores the kitchen takes a second, or with 5 mm cells (7 million of them) a minute and 2.6 GB.
A grid of over 10 million cells is refused unless you raise `--max-cells`. Each core solves a wall of
its own, so more cores take more memory. Grading 200,000 findings adds under two seconds to the
kitchen. But if hundreds of features are each within reach of hundreds of findings, pairing them can
be slow: the worst that was tried took a second for 300 of each, and 100 seconds for 1,000.

## What's proved, and what's tested

The proofs hold for every wall and report, once they've been read. They show that a verdict follows
from the temperatures on the grid, and not that a real wall would give the same. Nor do they say that
a run finishes: a wall that passes its checks can still have too many cells, or a heat flow that
doesn't settle. Every run checks that the flow has settled, and that each number in the description
is in range.

### Proved

- Each feature takes up just the space that was described, as src/layout.stet defines it. Lagging is
  equally thick on every side of the water, as far as the wall's edges.
- A wall passes its checks exactly when its names differ, its features fit, no pipe meets a cable, and
  no two gaps, or studs of one material, make one rectangle in one layer.
- A clash or a rectangle that's reported is real, and has the two features' names. If the names differ
  and the features fit, any clash is the reason given.
- The cells fill the wall, and each is wholly inside or outside each feature. There are never more
  than `--max-cells`.
- Water is in just the bare pipes' cells, and never shares one with a cable. Those cells conduct as
  copper, and lagging's as foam.
- The list of answers has exactly one entry for each feature, in order.
- An answer's two numbers are the largest changes on the camera's side, before and after the blur,
  when just that feature is taken out of the same grid.
- Each verdict and each close mark follows from those changes and `scale_c`, by the rules above. The
  blur itself, and turning `scale_c` into the picture's scale, are only tested.
- Each feature and each finding gets one grade, and just the counted features are found or missed.
- A feature is found only by a finding that fits it, no finding finds two, and no other pairing finds
  more. A finding is a false alarm exactly when it fits no feature.
- A report with a place off the picture is never graded.
- The pages and the printed answers come from one set of results, and the same grades are printed and
  drawn. A run succeeds only if it has saved and printed them.
- No file changes until every page is drawn, and none is replaced or removed without a check that it's
  neither the wall nor the report.
- Old answers and grades are removed before the new picture is saved, and the new ones come after it.

### Only tested

- Reading a wall or a report is tested on examples. So are the exit codes, the messages, which names
  count as the same, and which materials are insulation.
- Generated walls check that a grid within `--max-cells` isn't refused.
- The solver is compared with elimination. The heat flow is compared with sums of resistances, a
  textbook pipe, ISO 6946's cavities, and the balance of energy in each cell.
- A plain model checks how layers, studs, gaps and cables conduct, even where they overlap. It also
  checks the water's temperature and the cables' heat. Other tests check that steel never lowers a
  conductivity, and that each material's is in its usual range.
- Tests check the blur, the noise and the color scale, that runs repeat, and that the seed changes no
  verdict or grade. No proof says that the picture shows the wall that was judged.
- With 1 mm cells, an answer's numbers are compared with deleting the feature from the description.
- The choice among equally good pairings is compared with trying them all. Adding up the score is
  tested on examples.
- Tests read back the pages' words, colors, rulers, tracings and tags. They check that the trainee's
  page names no feature or layer, and that `--grade` changes neither picture.svg nor answers.svg.
- Saving is tested for the files' names, and against links, crashes, failing disks and overlapping runs.
- test/browser.py checks that the picture is sharp and in its scale's colors on a screen. It tries only
  Chromium, and is skipped where there's none.

To check all of this, run `stet prove --thorough` and then `stet test --thorough --scripts`. A module's
tests are beside it in src/, and those of the whole command are in src/command/.
