#!/bin/sh
# Runs the built program, with its real Python half, on the sample meetings.
set -e
samples="$(dirname "$0")/../sample"
for sample in "$samples" "$samples/arrears"; do
  "$PROGRAM" "$sample/roll.csv" "$sample/bylaws.json" "$sample/meeting" > report.txt
  diff "$sample/report.txt" report.txt
done
