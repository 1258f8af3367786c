"""A meeting's records, how they're written to files, and running the built program on those."""

import csv
import json
import os
import subprocess
from collections import namedtuple
from datetime import date
from pathlib import Path

TODAY = date(2027, 3, 31)
CHOICES = ["yes", "no", "abstain"]

# The rows of the CSV files, whose fields are the columns. A cell of several names is a list.
Unit = namedtuple("Unit", "unit building share owners")
Proxy = namedtuple("Proxy", "unit holder signed_by signed revoked")
Ballot = namedtuple("Ballot", "motion unit voter choice")
Charge = namedtuple("Charge", "unit amount due paid")

# The bylaws and the motions are as in the JSON files, and the rest are lists of rows.
Meeting = namedtuple("Meeting", "bylaws motions roll proxies ballots ledger")


def write_csv(name, row_type, rows):
    with open(name, "w", newline="", encoding="utf-8") as file:
        writer = csv.writer(file)
        writer.writerow(row_type._fields)
        for row in rows:
            writer.writerow(";".join(cell) if isinstance(cell, list) else cell for cell in row)


def write_files(meeting):
    Path("agenda.json").write_text(json.dumps({"date": str(TODAY), "motions": meeting.motions}))
    Path("bylaws.json").write_text(json.dumps(meeting.bylaws))
    write_csv("roll.csv", Unit, meeting.roll)
    write_csv("proxies.csv", Proxy, meeting.proxies)
    write_csv("ballots.csv", Ballot, meeting.ballots)
    Path("arrears.csv").unlink(missing_ok=True)
    if "arrears" in meeting.bylaws:
        write_csv("arrears.csv", Charge, meeting.ledger)


def run_program():
    """Counts the meeting whose files were written last."""
    command = [os.environ["PROGRAM"], "roll.csv", "bylaws.json", "."]
    return subprocess.run(command, capture_output=True, encoding="utf-8")
