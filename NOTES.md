# Notes

## Open questions about the spec
None.

## Rules that must always hold
1. A pipe, with any lagging, never shares a cell with a cable. Such a wall is refused, with both named.
2. A feature is called noticeable only if taking it out changes the surface temperature by more than
   the camera's noise, and `scale_c` doesn't hide it. No `scale_c` makes a feature noticeable that
   wouldn't be without it.
3. Every hidden feature is on the answer sheet exactly once, and every feature and every finding is
   in the printed grades exactly once.
4. The temperatures are those of real heat flow: what goes into the wall comes out of it.
5. Lagging never displaces water, whatever the order of the features.
6. A steel stud never makes any part of a wall conduct less than it would without it.
7. The practice picture doesn't give the answers away. Its rulers depend only on the wall's size.
8. The same description always makes the same picture.svg and answers.svg, with or without `--grade`.
   The luck of the noise never changes a verdict, a close mark or a grade.
9. A trainee gets the best score that any pairing allows, whatever the findings' order.
10. Nobody is marked down for what the camera couldn't show: only a counted feature is ever missed,
    and a finding that fits a feature is never a false alarm.
11. No run overwrites or removes its own wall or report, or leaves a picture beside another wall's
    answers or an earlier run's graded page. After a run that succeeds, opening picture.svg shows
    the practice picture, in its scale's colors.

## Other rules that a user would notice

### Where features are
- A pipe or a cable reaches half its diameter past each end of its route, and is cut off at the
  wall's edge. With an odd diameter, its extra millimeter is to the right of its route, or above.
- Two pipes, or two cables, may share a cell, as in a tee or a bundle.
- Where features overlap, a pipe or a cable displaces a stud, a stud displaces a gap, and hotter water
  displaces cooler. Cables' heat adds up, and so does that of one cable where it runs back along itself.

### Refusals
- A stud, a gap or a route that leaves the wall is refused, as is a pipe or a cable that goes beyond a
  face. If a lagged pipe wouldn't fit bare, the refusal is the bare pipe's.
- Two features can't have the same name, even with different case, spacing or invisible characters.
- A pipe and a cable that only touch are accepted, and a 1 mm overlap is refused, whatever `cell_mm` is.
- Three or more studs or gaps that make a rectangle are accepted if no two of them do.
- Only the first fault is named. A repeated name or a feature that doesn't fit comes first, then a
  clash, then two studs or gaps that make one rectangle, then a bad report, and then too many cells.
  All of these are found before anything is solved.
- A report that can be read but isn't JSON is refused with exit 1.
- A place is written without a point or an exponent. One that isn't, or is too large for 64 bits,
  is refused by its path in the JSON, which counts from 0, as in `findings[0].at_mm[1]`.

### Answers
- Features are taken out one at a time, so one that others wholly duplicate or displace isn't
  noticeable. A lagged pipe can be noticeable even with water at the wall's own temperature.
- The Surface and Blurred numbers are rounded to 0.001 °C before they're compared with the noise.
- A change's sign is that of the spot where it's largest, so a cold stud can be listed as warming
  the wall where it carries a hot pipe's heat.

### Pages
- A picture from outside is mirrored left to right.
- Without `scale_c`, the scale spans at least 2 °C.
- On all three pages, at any size, the picture shows only its pixels' colors, and enlarged pixels stay
  sharp. A screen with fewer pixels than the picture skips some of them.
- A picture whose pixels are all within 0.0001 °C of the first is drawn in one shade.
- The rulers' labels are multiples of 1, 2 or 5 times a power of ten. A side of the picture that's
  too short for two labels has only 0.
- On the answer sheet's picture, a number that would cover another steps aside, and a short line
  joins it to its feature. Numbers only overlap if the picture has no room left.
- On an answer sheet with a lagged pipe, "What it is" takes some of the names' width, so that it
  usually fits on one line.
- On the graded page a finding is a dot, which a line joins to a tag such as "finding 2". Tags cover
  no number or dot, and go below the picture when it has no room left. A dot is always at its
  finding's place, even on top of a feature's number.

### Saving
- A run whose wall or report is the folder's picture.svg, answers.svg or graded.svg is refused with
  exit 1, even without `--grade`.
- A refused wall changes no file. A save that fails may leave a picture with no answer sheet, or both
  with no graded page.
- A link at picture.svg is followed, through any other links. If it leads to answers.svg or graded.svg,
  even without `--grade`, the run that fails leaves the link, and no pages.
