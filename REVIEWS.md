# Reviews

## 2027-01-08, at 44ecd33

### Bugs

**1. With the default cells, a lagged pipe can get the wrong verdict, with no (close) mark, and a
trainee is marked down for it.**

```json
{"width_mm": 1200, "height_mm": 900, "inside_c": 21, "outside_c": -5,
 "layers": [{"material": "plaster", "thickness_mm": 13}, {"material": "brick", "thickness_mm": 215}],
 "features": [{"kind": "pipe", "name": "Feed", "route_mm": [[600, 0], [600, 900]],
               "depth_mm": 60, "water_c": 30, "lagging_mm": 25}],
 "camera": {"side": "outside"}}
```

- **Right:** lost in noise, or at least marked as close, and so not counted. The pipe changes the
  surface by 0.037 °C, and the noise is 0.05. That's with 1 mm cells, on a strip 4 mm high, since
  nothing varies with height. The whole wall with 5 mm cells gives `-0.045 -0.044 lost in noise (close)`.
  SPEC.md calls a feature noticeable only if it beats the noise. README.md allows a pipe to be off by
  a quarter, and an unmarked verdict to change only with coarse cells or `scale_c`.
- **Got:** `-0.072 -0.070 noticeable`, nearly twice the true size. A report with no findings gets
  "Feature 1, Feed: missed".
- The sign can be wrong too, far above the noise. With 100 mm of brick, `depth_mm` 40 and `water_c` 55,
  it gives `-0.491 -0.450`, where 1 mm cells give `+0.318 +0.309`.
- It's rare. Of 800 walls with a lagged pipe, 5 had an unmarked verdict that 2 mm cells changed, and
  12 others had the wrong sign. None of 200 with a bare pipe had such a verdict.

**2. If picture.svg is a link to answers.svg, the trainee's page is the answer sheet.** It's minor,
since few people would make that link.

    mkdir lesson; ln -s answers.svg lesson/picture.svg; tmp/main WALL -o lesson

- **Right:** a picture with no answers on it, or a refusal (NOTES.md, rule 5).
- **Got:** exit 0, and picture.svg shows the answer sheet. The practice picture is nowhere.

### For the owner to decide

These gaps are known or look deliberate. Unless a line says otherwise, the wall is README.md's sample
without its features.

- **Lagging can't pass through a cable,** though the ticket says that it displaces all but water. This
  is NOTES.md's open question. Put README.md's lagged "Hot feed" in README.md's own sample wall, and
  the wall is refused for meeting "Oven".
- **Without `scale_c`, a trainee can miss what the colors don't show.** Take air at 21 and 20 °C, a noise
  of 0.015, a 90 °C pipe at depth 0, and a stud 38 mm high. The stud is counted and missed, though
  it changes only 6 of the picture's 76,800 pixels.
- **A gap that covers the whole wall is counted and missed,** though it leaves no shape to see.
- **Features that duplicate each other hide each other.** Two gaps with one outline are both
  `0.000 lost in noise`, with no warning, though one such gap cools the wall by 5 °C.
- **Coarse cells or `scale_c` change verdicts that aren't marked as close.** A 12.3 °C pipe, 40 mm deep,
  is noticeable with 15 mm cells, and lost in noise with 50 mm cells. At 55 °C, with `scale_c`
  `[23, 25]`, it's lost in colors with 15 mm cells, and counted with 5 mm cells.
- **A faint cable on the wall's edge looks more than twice as warm,** which is README.md's limit. At
  1.6 A and 20 mm deep, it's +0.050 along the floor, and +0.018 halfway up.
- **Thicker lagging can look warmer.** A 55 °C pipe, 40 mm deep in 13 mm of plaster and 100 mm of brick,
  is +4.7 from inside with 13 mm of lagging, and +6.9 with 25 mm. That follows from the ticket's rules,
  and small cells agree, but it's the opposite of the lesson.
- **Grading a second trainee into one folder replaces the first one's graded.svg,** with no warning.

### Also tried, with nothing wrong

- 600 random small walls with 1 mm cells, against a separate solver and grader. They had tees, overlaps,
  and lagging at the edges and faces, seen from either side. All 126 refusals, 1,313 surface numbers
  and 474 scores agreed.
- Names with markup, other scripts and invisible characters. JSON that was cut short, doubled, or had
  a repeated key. The ends of the ranges, for lagging, the camera and the wall's size.
- Inputs that were also outputs, by name, link, hard link and standard input. Inputs from pipes. Four
  runs at once into one folder, 40 times. The answer sheet and the graded page in a browser.
- 10 million cells with a lagged pipe and 4,096 pixels took 21 s. A 6 m wall with 30 features took 51 s.

## 2027-01-08, at 22e214c

A second look, where the review above didn't go. No code has changed, so its two bugs are still open.
Unless a line says otherwise, the wall is README.md's sample without its features.

### Bugs

**1. A steel stud in concrete or stone insulates the wall, so the picture teaches the opposite of the
truth.**

```json
{"width_mm": 1200, "height_mm": 900, "inside_c": 21, "outside_c": -5,
 "layers": [{"material": "plaster", "thickness_mm": 13}, {"material": "concrete", "thickness_mm": 150}],
 "features": [{"kind": "stud", "name": "Steel", "layer": 2, "left_mm": 400, "material": "steel"}]}
```

- **Right:** a cold stripe, with negative numbers, or a refusal. Steel conducts about 30 times as well
  as concrete, so even a thin channel set in it draws more heat from the room. NOTES.md's rule 4
  promises real heat flow, and README.md gives no limit for steel.
- **Got:** `+0.579 +0.533 noticeable`, a warm stripe at ten times the noise, and counted in the grades.
  In stone it's `+0.819`. In brick the same stud is cold, at `-0.502`.
- Smaller cells don't help. With 1 mm cells, on a strip 1 mm high, it's `+0.541`.

**2. With more `pixels` than the screen gives it, the picture is striped, and its colors aren't on its
scale.** The input is examples/kitchen.json with `"pixels": 2048`, or just the bare wall with
`"camera": {"pixels": 1280, "noise_c": 0}`. Open picture.svg in Chromium at 100%, on a screen with
ordinary pixels. That was version 156, headless, and no other browser was tried.

- **Right:** the same colors as with 320 pixels. The bare wall is one even red, `#da3a42` or the next
  shade, as it is with 320, 640 and 940 pixels. Up to 4096 are allowed.
- **Got:** horizontal stripes of `#e46f74` and `#dd484f` over the whole wall. That pink is nowhere on
  the scale, so a trainee can't read a temperature, and sees lines where nothing is hidden. At 2048 the
  kitchen is washed out, and its black gap is gray. The graded and answer pages use the same drawing.
- It's already plain at 1024. It also happens with 640 pixels at half size, and with the default 320
  when the page is shown 360 pixels wide.

**3. With the default cells, a narrow gap in exposed insulation is nearly three times too strong, and
can get the wrong verdict with no (close) mark.** It's like bug 1 above, but needs no pipe or lagging.

```json
{"width_mm": 1200, "height_mm": 900, "inside_c": 20, "outside_c": 18,
 "layers": [{"material": "polystyrene", "thickness_mm": 50}, {"material": "concrete", "thickness_mm": 200}],
 "features": [{"kind": "gap", "name": "Joint", "layer": 1, "left_mm": 600, "width_mm": 1}]}
```

- **Right:** `-0.112 -0.026 lost in blur`, and so not counted. That's with 1 mm cells, on a strip 1 mm
  high. README.md says that a narrow gap can be off by a tenth, or a very faint effect by a quarter.
- **Got:** `-0.217 -0.071 noticeable`, and an empty report gets "Feature 1, Joint: missed". The same
  strip gives the same with the default cells.
- A 2 mm gap gives a Blurred -0.095 for -0.049. Strong effects are off too: at 21 and -5 °C, a 1 mm gap
  in 90 mm of bare fiberglass on 12 mm of plywood gives -0.815, where 2 mm cells give -0.351.
- It's rare. Of 600 random walls with one stud, gap or cable, 2 mm cells changed whether it was
  noticeable in just one that wasn't marked, a 3 mm gap of this kind. Studs were within 11%. But cables
  in foam were off by up to 36%, where README.md says a tenth.

### For the owner to decide

- **Two studs side by side count as two, though the picture shows one.** Studs at `left_mm` 400 and 438
  give the same picture.svg, byte for byte, as one that's 76 mm wide. A trainee who reports that one
  stripe gets "Found 1 of 2". That follows README.md, but not the spirit of NOTES.md's rule 9.
- **A cable with no current can be counted and missed.** At 0 A and 13 mm deep, with -15 °C outside, it's
  `-0.179 -0.100 noticeable`. It shows as a cold line, which a trainee may well not call a cable.
- **A hidden answer sheet becomes readable again.** After `chmod 600 lesson/answers.svg`, the next run
  leaves it at 644, though picture.svg keeps its mode. That matters if trainees can open the folder.
  Likewise, an answers.svg that's a link is replaced by a file, and what it led to isn't updated.
- **The largest pictures are hardly usable.** The kitchen at 4096 pixels is 143 MB, and Chromium took
  five minutes to show it. At 2048 it took 39 s.

### Also tried, with nothing wrong

- 400 graded runs sent SIGINT, SIGTERM or SIGKILL around the time of saving. None left a part of a
  file, or pages from two walls. A save that failed for its size left only the old picture.
- An output folder that was empty text, a file, a link or `new/..`. Outputs that were a folder, a pipe,
  or links into another lesson, which are refused. A picture.svg that's linked to graded.svg does show
  the answers, which is bug 2 above.
- A byte-order mark, UTF-16, nulls, too many decimals, points with three numbers, and look-alike names.
- Metal skins, conductivities from 0.001 to 500 in one wall, a cable with 299 legs, a wall-heating coil,
  1000 A in the thinnest wire, and the widest blur with the most pixels. The slowest took 16 s.
- The graded page for a tall, narrow wall seen from outside, with long names and more tags than fit.
