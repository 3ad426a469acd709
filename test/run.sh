#!/bin/sh
# Tests the output and exit codes of the built program, $PROGRAM. It runs in an empty folder.
set -eu

# Runs a command, saves what it prints in the files out and err, and checks its exit code.
expect_exit() {
  expected_code=$1
  shift
  code=0
  "$@" > out 2> err || code=$?
  if [ "$code" != "$expected_code" ]; then
    echo "$*: expected exit code $expected_code, but got $code: $(cat err)"
    exit 1
  fi
}

expect_text() {
  grep -qF -- "$2" "$1" || { echo "expected '$2' in $1, but got: $(cat "$1")"; exit 1; }
}

cat > wall.json <<'END'
{"width_mm": 600, "height_mm": 400, "inside_c": 20, "outside_c": 0,
 "layers": [{"material": "brick", "thickness_mm": 100}]}
END
expect_exit 0 "$PROGRAM" wall.json -o lesson
expect_text out 'Nothing is hidden in this wall.'

examples=$(dirname "$0")/../examples
expect_exit 0 "$PROGRAM" "$examples/from-the-street.json" -o street
expect_text street/answers.svg '4 of 5 hidden features could be noticed.'

# The features are judged on several cores, and every run has to give the same files anyway.
expect_exit 0 "$PROGRAM" "$examples/kitchen.json" -o lesson
expect_text out '10 of 12 hidden features could be noticed.'
expect_exit 0 "$PROGRAM" -o again "$examples/kitchen.json"
cmp lesson/picture.svg again/picture.svg
cmp lesson/answers.svg again/answers.svg

# Grading adds a page and changes no other. That page can't be the next run's input, even by a link.
expect_exit 0 "$PROGRAM" "$examples/kitchen.json" -o again --grade "$examples/kitchen-report.json"
expect_text out 'Found 8 of 10, with 1 false alarm.'
expect_text again/graded.svg 'Found 8 of 10, with 1 false alarm.'
cmp lesson/picture.svg again/picture.svg
cmp lesson/answers.svg again/answers.svg
cp wall.json again/graded.svg
ln -s again/graded.svg link.json
expect_exit 1 "$PROGRAM" link.json -o again
cmp wall.json again/graded.svg

# The trainee's page never becomes the answer sheet by a link.
mkdir linked
ln -s answers.svg linked/picture.svg
expect_exit 3 "$PROGRAM" wall.json -o linked
test ! -e linked/picture.svg

# Running the oven's cable into the hot pipe is refused, and leaves the last lesson as it was.
sed 's/"depth_mm": 25/"depth_mm": 35/; s/\[1080, 400\]/&, [1700, 400]/' \
  "$examples/kitchen.json" > clash.json
expect_exit 1 "$PROGRAM" clash.json -o lesson
expect_text err 'pipe "Hot feed to the sink" and cable "Oven circuit" claim the same cell'
cmp lesson/answers.svg again/answers.svg

# Answers that can't be printed aren't passed off as a success, or as a refused wall.
if [ -w /dev/full ]; then
  expect_exit 3 sh -c '"$0" wall.json -o unprinted > /dev/full' "$PROGRAM"
fi

expect_exit 2 "$PROGRAM" missing -o lesson
expect_text err 'no such file or folder'

expect_exit 0 "$PROGRAM" --help
expect_text out usage
