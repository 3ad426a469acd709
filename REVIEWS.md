# Reviews

## 2027-01-08, at 44ecd33

### Bugs

**1. With the default cells, a lagged pipe can get the wrong verdict, with no (close) mark, and a
trainee is marked down for it.**

```json
{"width_mm": 1200, "height_mm": 900, "inside_c": 21, "outside_c": -5,
 "layers": [{"material": "plaster", "thickness_mm": 13}, {"material": "brick", "thickness_mm": 215}],
 "features": [{"kind": "pipe", "name": "Feed", "route_mm": [[600, 0], [600, 900]],
               "depth_mm": 60, "water_c": 30, "lagging_mm": 25}],
 "camera": {"side": "outside"}}
```

- **Right:** lost in noise, or at least marked as close, and so not counted. The pipe changes the
  surface by 0.037 °C, and the noise is 0.05. That's with 1 mm cells, on a strip 4 mm high, since
  nothing varies with height. The whole wall with 5 mm cells gives `-0.045 -0.044 lost in noise (close)`.
  SPEC.md calls a feature noticeable only if it beats the noise. README.md allows a pipe to be off by
  a quarter, and an unmarked verdict to change only with coarse cells or `scale_c`.
- **Got:** `-0.072 -0.070 noticeable`, nearly twice the true size. A report with no findings gets
  "Feature 1, Feed: missed".
- The sign can be wrong too, far above the noise. With 100 mm of brick, `depth_mm` 40 and `water_c` 55,
  it gives `-0.491 -0.450`, where 1 mm cells give `+0.318 +0.309`.
- It's rare. Of 800 walls with a lagged pipe, 5 had an unmarked verdict that 2 mm cells changed, and
  12 others had the wrong sign. None of 200 with a bare pipe had such a verdict.

**2. If picture.svg is a link to answers.svg, the trainee's page is the answer sheet.** It's minor,
since few people would make that link.

    mkdir lesson; ln -s answers.svg lesson/picture.svg; tmp/main WALL -o lesson

- **Right:** a picture with no answers on it, or a refusal (NOTES.md, rule 5).
- **Got:** exit 0, and picture.svg shows the answer sheet. The practice picture is nowhere.

### For the owner to decide

These gaps are known or look deliberate. Unless a line says otherwise, the wall is README.md's sample
without its features.

- **Lagging can't pass through a cable,** though the ticket says that it displaces all but water. This
  is NOTES.md's open question. Put README.md's lagged "Hot feed" in README.md's own sample wall, and
  the wall is refused for meeting "Oven".
- **Without `scale_c`, a trainee can miss what the colors don't show.** Take air at 21 and 20 °C, a noise
  of 0.015, a 90 °C pipe at depth 0, and a stud 38 mm high. The stud is counted and missed, though
  it changes only 6 of the picture's 76,800 pixels.
- **A gap that covers the whole wall is counted and missed,** though it leaves no shape to see.
- **Features that duplicate each other hide each other.** Two gaps with one outline are both
  `0.000 lost in noise`, with no warning, though one such gap cools the wall by 5 °C.
- **Coarse cells or `scale_c` change verdicts that aren't marked as close.** A 12.3 °C pipe, 40 mm deep,
  is noticeable with 15 mm cells, and lost in noise with 50 mm cells. At 55 °C, with `scale_c`
  `[23, 25]`, it's lost in colors with 15 mm cells, and counted with 5 mm cells.
- **A faint cable on the wall's edge looks more than twice as warm,** which is README.md's limit. At
  1.6 A and 20 mm deep, it's +0.050 along the floor, and +0.018 halfway up.
- **Thicker lagging can look warmer.** A 55 °C pipe, 40 mm deep in 13 mm of plaster and 100 mm of brick,
  is +4.7 from inside with 13 mm of lagging, and +6.9 with 25 mm. That follows from the ticket's rules,
  and small cells agree, but it's the opposite of the lesson.
- **Grading a second trainee into one folder replaces the first one's graded.svg,** with no warning.

### Also tried, with nothing wrong

- 600 random small walls with 1 mm cells, against a separate solver and grader. They had tees, overlaps,
  and lagging at the edges and faces, seen from either side. All 126 refusals, 1,313 surface numbers
  and 474 scores agreed.
- Names with markup, other scripts and invisible characters. JSON that was cut short, doubled, or had
  a repeated key. The ends of the ranges, for lagging, the camera and the wall's size.
- Inputs that were also outputs, by name, link, hard link and standard input. Inputs from pipes. Four
  runs at once into one folder, 40 times. The answer sheet and the graded page in a browser.
- 10 million cells with a lagged pipe and 4,096 pixels took 21 s. A 6 m wall with 30 features took 51 s.
