#!/bin/sh
# Runs the built program, with its real Python half, on the sample meeting.
set -e
sample="$(dirname "$0")/../sample"
"$PROGRAM" "$sample/roll.csv" "$sample/bylaws.json" "$sample/meeting" > report.txt
diff "$sample/report.txt" report.txt
