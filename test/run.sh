#!/bin/sh
# Tries the built program, $PROGRAM, in an empty folder, with a shell script as the editor.
set -eu

printf 'feeder,load_mw,essential\nHospital,70,yes\nMill Road,20,no\nQuay,10,no\n' > feeders.csv
printf 'stage,min_percent,max_percent\n1,15,25\n2,5,15\n' > bands.csv
mkdir temp
export TMPDIR="$PWD/temp"

# This engineer puts the hospital in a block, and takes it out again on seeing the comment.
cat > editor <<'END'
if grep -qF '#> ^ Hospital is essential' "$1"; then
  sed 's/^Hospital .*/Hospital - - 70/' "$1" > edited
else
  sed 's/^Hospital .*/Hospital B1 1 70/' "$1" > edited
fi
cat edited > "$1"
echo visit >> visits
END

echo yes | VISUAL='sh ./editor' "$PROGRAM" feeders.csv bands.csv --out table.txt > summary
test "$(wc -l < visits)" -eq 2
grep -qF '20.000  20.00%' summary
grep -v '^#' table.txt | tr -s ' ' > rows
printf 'Mill Road B1 1 20.000\nQuay B2 2 10.000\nHospital - - 70\n' | diff - rows
test -z "$(ls -A temp)"
