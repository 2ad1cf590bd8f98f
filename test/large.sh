#!/bin/sh
# Codes the last day of a year's files for a school of 5,000: about two million arrivals.
# Then codes it again with a million departures, and with arrivals carried over, and once more
# with a grace as well.
set -eu

mkdir school
cp "$(dirname "$0")/../example/sessions.csv" school
cd school

# Everyone arrives at 10:00 and 12:50. A quarter of them are excused, and two quarters are corrected.
awk 'BEGIN {
  print "id,name" > "students.csv"
  print "id,student,time" > "arrivals.csv"
  print "id,student,from,to" > "excuses.csv"
  print "id,kind,record,effective,action,time,from,to" > "corrections.csv"
  for (s = 0; s < 5000; s++) print "S" s ",Student " s > "students.csv"
  for (d = 0; d < 200; d++) {
    date = sprintf("2026-%02d-%02d", 1 + int(d / 20), 1 + d % 20)
    for (s = 0; s < 5000; s++) {
      id = d "-" s
      print "M" id ",S" s "," date " 10:00" > "arrivals.csv"
      print "A" id ",S" s "," date " 12:50" > "arrivals.csv"
      if (d < 180) continue
      change = "C" id ",arrival,M" id "," date " 11:00,change," date
      if (s % 4 == 0) print change " 08:40,," > "corrections.csv"
      if (s % 4 == 1) print change " 09:00,," > "corrections.csv"
      if (s % 4 == 2) print "E" id ",S" s "," date "," date > "excuses.csv"
    }
  }
}'

"$PROGRAM" . --date 2026-10-20 --as-of '2026-10-20 16:00' > ../out
for code in P L E U; do
  test "$(grep -c "^  morning    $code " ../out)" = 1250
done
test "$(grep -c '^  afternoon  P ' ../out)" = 5000

# Half of them go out for lunch before 12:50, and the others go home just after that.
awk -F, 'NR == 1 { print; next }
  /^M/ { print "D" $1 "," $2 "," substr($3, 1, 11) (NR % 4 ? "12:10" : "12:55") }' \
  arrivals.csv > departures.csv
sed '1s/$/,carry_over/; 2s/$/,/; 3s/$/,yes/' sessions.csv > carried
mv carried sessions.csv

"$PROGRAM" . --date 2026-10-20 --as-of '2026-10-20 16:00' > ../out
for code in P L E U; do
  test "$(grep -c "^  morning    $code " ../out)" = 1250
done
test "$(grep -c '^  afternoon  P  present: arrived at 12:50' ../out)" = 2500
test "$(grep -c '^  afternoon  [EU] .* left at 12:55' ../out)" = 2500
test "$(grep -c '^    departure ' ../out)" = 5000

# The longest grace makes present the quarter who were late, and nobody who was absent.
sed '1s/$/,grace/; 2,3s/$/,60/' sessions.csv > lenient
mv lenient sessions.csv

"$PROGRAM" . --date 2026-10-20 --as-of '2026-10-20 16:00' > ../out
test "$(grep -c '^  morning    P ' ../out)" = 2500
test "$(grep -c 'arrived at 09:00, within the grace period$' ../out)" = 1250
for code in E U; do
  test "$(grep -c "^  morning    $code " ../out)" = 1250
done
