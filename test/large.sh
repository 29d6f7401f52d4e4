#!/bin/sh
# Runs the built program, $PROGRAM, on 100,000 feeders and 20 stages, far more than a utility has.
set -eu

awk 'BEGIN {
  print "feeder,load_mw,essential"
  for (i = 0; i < 100000; i++) printf "Feeder %d,%.3f,%s\n", i, (i * 7919 % 12000) / 1000, i % 10 ? "no" : "yes"
}' > feeders.csv
awk 'BEGIN { print "stage,min_percent,max_percent"; for (i = 1; i <= 20; i++) print i ",3,3.01" }' > bands.csv
mkdir temp
export TMPDIR="$PWD/temp"

# This engineer pastes the table twice, so that every line is at fault, and then undoes that.
cat > editor <<'END'
if [ -e proposed ]; then
  grep -c 'is listed 2 times' "$1" > repeats
  cat proposed > "$1"
else
  cp "$1" proposed
  cat proposed >> "$1"
fi
END

echo yes | VISUAL='sh ./editor' "$PROGRAM" feeders.csv bands.csv -o table.txt > summary
test "$(cat repeats)" -eq 200000
test "$(grep -c '^Feeder ' table.txt)" -eq 100000

# Add up the written table again, in kilowatts, with none of the program's code.
awk '/^Feeder / {
  kilowatts = int($5 * 1000 + 0.5)
  total += kilowatts
  shed[$4] += kilowatts
  if (seen[$2]++ || ($2 % 10 == 0 && $3 != "-")) wrong = 1
}
END {
  for (i = 1; i <= 20; i++) if (shed[i] * 10000 < total * 300 || shed[i] * 10000 > total * 301) wrong = 1
  exit wrong
}' table.txt

# A year later, every line of the table in service has another spelling and load. A fifth of the
# feeders are new, as many are retired, and the engineer renames every block.
awk '/^Feeder / { print ($2 % 5 ? "FEEDER" : "Gone"), $2, $3, $4, $5 + 1 }' table.txt > old.txt
sed 's/ B/ C/' table.txt > renamed.txt
cat > editor <<'END'
cp "$1" carried
cat renamed.txt > "$1"
END

echo yes | VISUAL='sh ./editor' "$PROGRAM" feeders.csv bands.csv --revise old.txt -o new.txt > summary
test "$(grep -c '^# retired: Gone ' carried)" -eq 20000
awk '/^Feeder / { print $2, ($2 % 5 ? $3 " " $4 : "- -"), $5 }' table.txt | sort > expected
awk '/^Feeder / { print $2, $3, $4, $5 }' carried | sort | cmp - expected

# Work out the list again, with none of the program's code.
awk '/^Feeder / {
  from = $3 == "-" ? "not dropped" : $3 " stage " $4
  to = $3 == "-" ? from : "C" substr(from, 2)
  if ($2 % 5 == 0) print "Feeder " $2 ": new -> " to "\nGone " $2 ": " from " -> retired"
  else if (from != to) print "Feeder " $2 ": " from " -> " to
}' table.txt | LC_ALL=C sort -t : -k 1,1 > expected
grep -qx "Changes from the table in service: $(grep -c . expected)" summary
sed '1,/^Changes from/d' summary | cmp - expected
sed -n 's/^#> \(.* -> .*\)/\1/p' new.txt | cmp - expected

# Another year on, every feeder has been renamed. That gives the crews no work, so the list has only
# the feeders whose blocks the engineer renames again.
awk -F , 'NR == 1 { print $0 ",former_name"; next } { print "New " $0 "," toupper($1) }' feeders.csv > new_names.csv
sed 's/^Feeder /New Feeder /' table.txt > renamed.txt
echo yes | VISUAL='sh ./editor' "$PROGRAM" new_names.csv bands.csv --revise new.txt -o new.txt > summary
awk '/^Feeder / { sub(/B/, "C", $3); print "New", $1, $2, $3, $4, $5 }' table.txt > expected
grep -v '^#' carried | tr -s ' ' | cmp - expected
awk '/^Feeder / && $3 != "-" {
  print "New Feeder " $2 " (was Feeder " $2 "): C" substr($3, 2) " stage " $4 " -> " $3 " stage " $4
}' table.txt | LC_ALL=C sort -k 3,3 > expected
sed '1,/^Changes from/d' summary | cmp - expected
