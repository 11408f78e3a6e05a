#!/bin/sh
# Tests the output and exit codes of the built program, $PROGRAM. It runs in an empty folder.
set -eu

# Runs a command, saves what it prints in the files out and err, and checks its exit code.
expect_exit() {
  expected_code=$1
  shift
  code=0
  "$@" > out 2> err || code=$?
  if [ "$code" != "$expected_code" ]; then
    echo "$*: expected exit code $expected_code, but got $code: $(cat err)"
    exit 1
  fi
}

expect_text() {
  grep -qF -- "$2" "$1" || { echo "expected '$2' in $1, but got: $(cat "$1")"; exit 1; }
}

printf 'product,length_mm,width_mm,thickness_mm,touching_percent,broken_percent\n' > tablets.csv
printf 'aspirin,7,7,3,0,0\n' >> tablets.csv
printf 'product,tablets,bottles\naspirin,28,10000\n' > many.csv
expect_exit 0 "$PROGRAM" fill tablets.csv many.csv
expect_text out '10,000 passed (0 wrongly), 0 for review'
[ "$(grep -c ' aspirin ' out)" = 10000 ] || { echo "a bottle's line is missing"; exit 1; }

expect_exit 1 "$PROGRAM" fill tablets.csv many.csv --poll 100ms --queue 4
expect_text out ' 0 passed (0 wrongly), 10,000 for review'

# This takes days of simulated time, far more than 32 bits of microseconds.
printf 'product,tablets\naspirin,5000000\n' > huge.csv
expect_exit 0 "$PROGRAM" fill tablets.csv huge.csv
expect_text out '5000000  5000000  pass     5000000'

# Each of 100,000 products comes twice, with all the others in between, and is learned just once.
{ head -n 1 tablets.csv; seq -f 'p%.0f,7,7,3,0,0' 100000; } > shelf.csv
{ echo product,tablets; seq -f 'p%.0f,1' 100000; seq -f 'p%.0f,1' 100000; } > twice.csv
expect_exit 0 "$PROGRAM" fill shelf.csv twice.csv
as_expected=$(awk '$5 == "pass" && ($8 >= 15) == ($1 <= 100000)' out | wc -l)
[ "$as_expected" -eq 200000 ] || { echo "a product wasn't learned exactly once"; exit 1; }

expect_exit 2 "$PROGRAM" fill tablets.csv missing.csv
expect_text err 'no such file or folder'

# A short report is lost only as it's flushed at the end, and a long one partway through.
printf 'product,tablets\naspirin,28\n' > one.csv
to_full_disk() { "$@" > /dev/full; }
for orders in one.csv many.csv; do
  expect_exit 3 to_full_disk "$PROGRAM" fill tablets.csv "$orders"
  expect_text err 'tablet-counter: the output is incomplete'
done

# A reader that stops early ends the run, as it would any other command.
to_head() {
  { "$@" && echo 0 > piped_code || echo $? > piped_code; } | head -n 1
  return "$(cat piped_code)"
}
expect_exit 141 to_head "$PROGRAM" fill tablets.csv many.csv

expect_exit 0 "$PROGRAM" fill --help
expect_text out --slow-at

expect_exit 3 to_full_disk "$PROGRAM" fill --help
expect_text err 'tablet-counter: the output is incomplete'

# Every pair of drives is tried, and the choice fills what it was tuned on.
drives=$(seq -s , 1 100)
expect_exit 0 "$PROGRAM" tune tablets.csv one.csv --fast "$drives" --slow "$drives" \
  --slow-at 2,6 --tolerance 8,12 --check 1000 --review-time 1h --save best.csv
[ "$(grep -c '^aspirin ' out)" = 20200 ] || { echo "a trial's line is missing"; exit 1; }
expect_text out '1 product: 1 tuned, 0 with no choice'
expect_exit 0 "$PROGRAM" fill tablets.csv one.csv --settings best.csv

# The choices are saved even if the table is lost.
rm best.csv
expect_exit 3 to_full_disk "$PROGRAM" tune tablets.csv one.csv --save best.csv
expect_text err 'tablet-counter: the output is incomplete'
expect_text best.csv aspirin,80,20,6,12

# This table has 1.6 MB, which is more than a pipe holds.
rm best.csv
expect_exit 141 to_head "$PROGRAM" tune tablets.csv one.csv --fast "$drives" --slow "$drives" \
  --slow-at 2,6 --tolerance 8,12 --save best.csv
expect_text best.csv aspirin,

expect_exit 3 "$PROGRAM" tune tablets.csv one.csv --save /dev/full
expect_text err 'tablet-counter: the output is incomplete'

# No name for an input can be saved to, whichever name it's read by.
mkdir folder
ln -s . here
for input in tablets.csv one.csv; do
  cp "$input" kept.csv
  ln -sf "$input" link.csv
  ln -sf ../link.csv folder/chain.csv
  ln -f "$input" hard.csv
  set -- "$input" "$PWD/$input" "./folder/..//$input" "here/$input" link.csv folder/chain.csv hard.csv
  for saved in "$@"; do
    for read_as in "$@" /dev/stdin; do
      if [ "$input" = one.csv ]; then
        expect_exit 2 "$PROGRAM" tune tablets.csv "$read_as" --save "$saved" < "$input"
      else
        expect_exit 2 "$PROGRAM" tune "$read_as" one.csv --save "$saved" < "$input"
      fi
      expect_text err "\"$saved\": --save would replace the input \"$read_as\""
      [ ! -s out ] && cmp "$saved" kept.csv || { echo "$saved wasn't left alone"; exit 1; }
    done
  done
done

# A copy of an input is another file, even under the same name or behind a link.
ln -s folder/one.csv to_copy.csv
for saved in folder/one.csv to_copy.csv; do
  cp one.csv folder/one.csv
  expect_exit 0 "$PROGRAM" tune tablets.csv one.csv --save "$saved"
  expect_text folder/one.csv aspirin,80,20,6,12
done

# A path that can't be compared with the inputs is a failed save, so the table is still printed.
ln -s loop loop
for saved in loop one.csv/x; do
  expect_exit 3 "$PROGRAM" tune tablets.csv one.csv --save "$saved"
  expect_text out '1 product: 1 tuned'
done

# Nor is an input replaced if the path comes to lead to it during the run. The sizes come through a
# pipe, which is only opened once the path has been accepted.
mkfifo piped.csv
cp one.csv kept.csv
timeout 60 sh -c '{ ln -s one.csv late.csv; cat tablets.csv; } > piped.csv' &
expect_exit 3 "$PROGRAM" tune piped.csv one.csv --save late.csv
wait
expect_text err 'would replace the input "one.csv"'
cmp one.csv kept.csv

# This cost is too large for an i128 of microseconds. On this seed, 142,107 of the largest bottles
# fail their calibration and stay empty, and then just one tablet is counted.
head -n 1 tablets.csv | sed 's/$/,spread_percent/' > slab.csv
echo slab,50,50,50,0,62,0 >> slab.csv
printf 'product,tablets,bottles\nslab,9223372036854775807,142107\nslab,1,1\n' > vast.csv
expect_exit 1 "$PROGRAM" tune slab.csv vast.csv --samples 64 --slow 1 --poll 100ms --seed 3
expect_text out ' 139874033.5  183333697192441777444197192205705.0 '
