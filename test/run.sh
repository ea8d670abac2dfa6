#!/bin/sh
# Runs the built program, $PROGRAM, on the sample.
set -eu
sample=$(dirname "$0")/../sample

"$PROGRAM" "$sample/gifts.csv" > out
diff "$sample/report.txt" out

cat "$sample/gifts.csv" | "$PROGRAM" > out
diff "$sample/report.txt" out

"$PROGRAM" < "$sample/gifts.csv" > out
diff "$sample/report.txt" out

mkfifo pipe
cat "$sample/gifts.csv" > pipe &
"$PROGRAM" pipe > out
diff "$sample/report.txt" out

code=0
"$PROGRAM" missing.csv 2> err || code=$?
test "$code" = 2
grep -q 'no such file or folder' err

# README.md's first example.
"$PROGRAM" "$sample/gifts.csv" > out
awk '/^```/ { fences++; next } fences == 1' "$sample/../README.md" | diff - out

# README.md's example of the list.
cat "$sample/gifts.csv" | "$PROGRAM" --donors lapsed,not-overdue-yet > out 2> err
grep -A 3 '^donor,step,' "$sample/../README.md" | diff - out
grep -E '^(Earlier:|Current:|- )' "$sample/report.txt" | diff - err

# There's no list without its notes.
if [ -c /dev/full ]; then
  code=0
  "$PROGRAM" "$sample/gifts.csv" --donors lapsed > out 2> /dev/full || code=$?
  test "$code" = 3
  test ! -s out
fi

# README.md's example of one campaign.
cat "$sample/gifts.csv" | "$PROGRAM" --campaign 'Winter shelter' > out
grep -B 2 -A 15 '^Campaign: ' "$sample/../README.md" | diff - out
