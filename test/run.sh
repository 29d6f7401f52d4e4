#!/bin/sh
# Tries the built program, $PROGRAM, in an empty folder.
set -eu

printf 'feeder,load_mw,essential\nHospital,70,yes\nMill Road,20,no\nQuay,10,no\n' > feeders.csv
printf 'stage,min_percent,max_percent\n1,15,25\n2,5,15\n' > bands.csv

VISUAL=true "$PROGRAM" feeders.csv bands.csv | grep -qF 'System load is 100.000 MW.'
