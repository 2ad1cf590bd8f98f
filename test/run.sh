#!/bin/sh
# Tests the output and exit codes of the built program, $PROGRAM. It runs in an empty folder.
set -eu
here=$(dirname "$0")

# Runs a command, saves what it prints in the files out and err, and checks its exit code.
expect_exit() {
  expected_code=$1
  shift
  code=0
  "$@" > out 2> err || code=$?
  if [ "$code" != "$expected_code" ]; then
    echo "$*: expected exit code $expected_code, but got $code: $(cat err)"
    exit 1
  fi
}

expect_text() {
  grep -qF -- "$2" "$1" || { echo "expected '$2' in $1, but got: $(cat "$1")"; exit 1; }
}

# This runs on the real clock, so it moves the example to a day that's surely over.
mkdir school
for file in "$here"/../example/*.csv; do
  sed s/2027-/2021-/g "$file" > "school/${file##*/}"
done
expect_exit 0 "$PROGRAM" school --date 2021-01-06 --as-of '2021-01-06 16:00'
sed s/2027-/2021-/g "$here/example.out" | diff - out
diff /dev/null err

# A report that couldn't be written mustn't look like a success.
expect_exit 3 sh -c '"$PROGRAM" school > /dev/full'
expect_text err 'the output is incomplete'

# A departures.csv that's there but can't be read mustn't be taken for one that's left out.
printf '\377' > not_utf8
for make in 'ln -s nowhere' 'ln -s ../nowhere' 'ln -s departures.csv' mkdir 'cp not_utf8'; do
  $make school/departures.csv
  expect_exit 2 "$PROGRAM" school
  expect_text err departures.csv
  diff /dev/null out
  rm -r school/departures.csv
done

echo 'A8,S9,2021-01-06 08:30' >> school/arrivals.csv
expect_exit 1 "$PROGRAM" school
expect_text err 'arrivals.csv line 9'
diff /dev/null out

rm school/excuses.csv
expect_exit 2 "$PROGRAM" school
expect_text err 'no such file or folder'

expect_exit 0 "$PROGRAM" --help
expect_text out usage
expect_text out departures.csv
expect_text out carry_over
expect_text out grace
