# Notes

## Open questions about the spec
None.

## Rules that must always hold
1. A pipe and a cable never share a cell. Such a wall is refused, and I'm told the names of both.
   A pipe's lagging is part of the pipe.
2. A feature is called noticeable only if taking it out changes the surface temperature by more
   than the camera's noise.
3. Every feature that I hid is on the answer sheet exactly once.
4. The temperatures are those of real heat flow: what goes into the wall comes out of it.
5. The practice picture doesn't give the answers away, and never lies beside another wall's answers,
   or a graded page from an earlier run. Its rulers depend only on the wall's size.
6. The same description always makes the same picture, and the luck of the noise never changes a
   verdict, or whether it's marked as close.
7. A feature that `scale_c` hides is never called noticeable, and no `scale_c` makes a feature
   noticeable that wouldn't be without it.
8. A trainee gets the best score that any pairing allows, whatever the findings' order or the seed.
9. Nobody is marked down for what the camera couldn't show: only a counted feature is ever missed,
   and a finding that fits a feature is never a false alarm.
10. Every feature and every finding is in the printed grades exactly once.
11. No run overwrites or removes its own wall or report, and `--grade` changes nothing in
    picture.svg or answers.svg.
12. Lagging never displaces water, whatever the order of the features.
13. A `lagging_mm` of 0 is the same as none, byte for byte, in all that's printed and saved.
14. A steel stud never makes any part of a wall conduct less than it would without it.
15. After a run that succeeds, opening picture.svg shows the practice picture, in its scale's colors.

## Other rules that a user would notice
- The grid is cut along every face of every feature, and of a pipe within its lagging. So a pipe and
  a cable that only touch are accepted, and a 1 mm overlap is refused, whatever `cell_mm` is. The
  first clash is the one named.
- Two pipes, or two cables, may share a cell, as in a tee or a bundle.
- A repeated name, or a feature that doesn't fit, is reported before any clash, and a clash before two
  studs or gaps that make one rectangle. Such a pair is a fault of the wall, so it's reported before a
  bad report or too many cells. Only the first pair is named.
- Studs and gaps are only compared in pairs, so three or more that make a rectangle are accepted if no
  two of them do.
- A pipe or a cable reaches half its diameter past each end of its route, and is cut off at the
  wall's edge. Any other feature that sticks out of the wall is refused, as is a route that leaves it.
- Lagging is as thick past a pipe's ends as on its sides, and is cut off at the wall's edge too. It
  may reach the inside or outside face, and is refused if it goes beyond. If the bare pipe doesn't
  fit either, the refusal is the bare pipe's.
- A pipe or a cable with an odd diameter has its extra millimeter to the right of its route, or above.
- Two features can't have the same name, even with different case, spacing or invisible characters.
- Where features overlap, a pipe, its lagging or a cable displaces a stud, a stud displaces a gap,
  steel displaces wood, and hotter water displaces cooler. Cables' heat adds up, and so does that of
  one cable where it runs back along itself.
- Features are taken out one at a time, so one that others wholly duplicate or displace isn't
  noticeable. A pipe's lagging goes with it, so even water at the wall's own temperature can be.
- A change is rounded to 0.001 °C before it's compared with the noise, and a tie isn't noticeable.
- A feature that's lost in blur isn't noticeable, though it beats the noise on the wall.
- A verdict that's marked as close is tallied and traced on the answer sheet as it would be without
  the mark, and nothing is solved again for it. In a trainee's grades it's never counted.
- A gap with no `height_mm` is as high as the wall above its `bottom_mm`, so that too can make it narrow
  enough for the wider band of close verdicts.
- A change's sign is that of the spot where it's largest, so a cold stud can be listed as warming
  the wall where it carries a hot pipe's heat.
- Without `scale_c`, the scale spans at least 2 °C.
- On all three pages, at any size, the picture shows only its pixels' colors, and enlarged pixels stay
  sharp. A screen with fewer pixels than the picture skips some of them.
- A picture whose pixels are all within 0.0001 °C of the first is drawn in one shade.
- On the answer sheet's picture, a number that would cover another steps aside, and a short line
  joins it to its feature. Numbers only overlap if the picture has no room left.
- On an answer sheet with a lagged pipe, "What it is" takes some of the names' width, so that it
  usually fits on one line.
- No heat crosses the wall's four edges. A picture from outside is mirrored left to right.
- The rulers' labels are multiples of 1, 2 or 5 times a power of ten. A side of the picture that's
  too short for two labels has only 0.
- Reach is measured to the space that a feature takes up, with any lagging, so a pipe's or a cable's
  ends and corners are square. A finding anywhere inside a feature is at no distance from it.
- The wall is checked before the report, and both before anything is solved. A report that can be
  read but isn't JSON is refused with exit 1.
- A place is written without a point or an exponent. One that isn't, or is too large for 64 bits,
  is refused by its path in the JSON, which counts from 0, as in `findings[0].at_mm[1]`.
- A run whose wall or report is the folder's picture.svg, answers.svg or graded.svg is refused with
  exit 1, even without `--grade`.
- If picture.svg is a link that leads to answers.svg or graded.svg, even by other links or without
  `--grade`, the run exits with 3. The link stays, and the folder is left with no pages. A link to any
  other file in the folder is followed.
- On the graded page a finding is a dot, which a line joins to a tag such as "finding 2". Tags cover
  no number or dot, and go below the picture when it has no room left. A dot is always at its
  finding's place, even on top of a feature's number.
- A refused wall or report changes no file. A save that fails may leave a picture with no answer
  sheet, or both with no graded page.
