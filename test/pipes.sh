#!/bin/sh
# Tries the built program, $PROGRAM, on inputs that are pipes. outputs.py tries each kind of --out.
set -eu

printf 'feeder,load_mw,essential\nHospital,90,yes\nQuay,10,no\n' > feeders.csv
printf 'stage,min_percent,max_percent\n1,8,12\n' > bands.csv
mkdir temp
mkfifo pipe
export TMPDIR="$PWD/temp"

# Usage: review EXIT_CODE MEANWHILE ARGUMENTS... The editor just runs the command MEANWHILE.
review() {
  expected=$1
  echo "$2" > editor
  shift 2
  code=0
  echo yes | VISUAL='sh ./editor' "$PROGRAM" "$@" > output 2> messages || code=$?
  test "$code" -eq "$expected"
}

# A pipe is read once.
cat feeders.csv > pipe &
review 0 : pipe bands.csv -o table.txt
cat bands.csv > pipe &
review 0 : feeders.csv pipe -o table.txt
cat table.txt > pipe &
review 0 : feeders.csv bands.csv --revise pipe -o revised.txt
grep -qx '#> Changes from the table in service: 0' revised.txt
rm table.txt

# The other input is still read again.
cat bands.csv > pipe &
review 3 'echo Farm,0,no >> feeders.csv' feeders.csv pipe -o table.txt
grep -qx 'block-review: feeders.csv changed during the review' messages

# A pipe that takes a plain file's place isn't waited for.
review 3 'mv pipe bands.csv' feeders.csv bands.csv -o table.txt
grep -qx 'block-review: bands.csv changed during the review' messages
test ! -e table.txt
