#!/bin/sh
# Runs the largest grid that's allowed by default, 1000 by 1000 by 10 cells, with the most pixels.
# A report has no limit, so this one has far more findings than anyone would write.
set -eu

cat > wall.json <<'END'
{"width_mm": 20000, "height_mm": 20000, "cell_mm": 20, "inside_c": 20, "outside_c": -5,
 "layers": [{"material": "drywall", "thickness_mm": 20},
            {"material": "fiberglass", "thickness_mm": 180}],
 "features": [{"kind": "gap", "name": "Half", "layer": 2, "left_mm": 0, "width_mm": 10000}],
 "camera": {"pixels": 4096}}
END
awk 'BEGIN {
  printf "{\"trainee\": \"Kim\", \"findings\": ["
  for (x = 0; x <= 20000; x++) printf "%s{\"kind\": \"gap\", \"at_mm\": [%d, 9]}", x ? ", " : "", x
  print "]}"
}' > report.json
"$PROGRAM" wall.json -o lesson --grade report.json > out

# By hand: 25 * 0.13 * (1 / (0.25 + 4.5) - 1 / (0.25 + 1 / 5.45)) = -6.813
grep -Eq 'Half .* -6\.813 +-6\.813 +noticeable' out || { cat out; exit 1; }
test "$(tail -n 1 lesson/picture.svg)" = '</svg>'

# The gap and its reach end at 10050.
test "$(tail -n 1 out)" = 'Found 1 of 1, with 9950 false alarms.'
test "$(tail -n 1 lesson/graded.svg)" = '</svg>'
rm -r lesson
