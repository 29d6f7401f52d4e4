#!/bin/sh
# Runs the built program, $PROGRAM, on 100,000 feeders and 20 stages, far more than a utility has.
set -eu

awk 'BEGIN {
  print "feeder,load_mw,essential"
  for (i = 0; i < 100000; i++) printf "Feeder %d,%.3f,%s\n", i, (i * 7919 % 12000) / 1000, i % 10 ? "no" : "yes"
}' > feeders.csv
awk 'BEGIN { print "stage,min_percent,max_percent"; for (i = 1; i <= 20; i++) print i ",3,3.01" }' > bands.csv
mkdir temp
export TMPDIR="$PWD/temp"

# This engineer pastes the table twice, so that every line is at fault, and then undoes that.
cat > editor <<'END'
if [ -e proposed ]; then
  grep -c 'is listed 2 times' "$1" > repeats
  cat proposed > "$1"
else
  cp "$1" proposed
  cat proposed >> "$1"
fi
END

echo yes | VISUAL='sh ./editor' "$PROGRAM" feeders.csv bands.csv -o table.txt > summary
test "$(cat repeats)" -eq 200000
test "$(grep -c '^Feeder ' table.txt)" -eq 100000

# Add up the written table again, in kilowatts, with none of the program's code.
awk '/^Feeder / {
  kilowatts = int($5 * 1000 + 0.5)
  total += kilowatts
  shed[$4] += kilowatts
  if (seen[$2]++ || ($2 % 10 == 0 && $3 != "-")) wrong = 1
}
END {
  for (i = 1; i <= 20; i++) if (shed[i] * 10000 < total * 300 || shed[i] * 10000 > total * 301) wrong = 1
  exit wrong
}' table.txt
