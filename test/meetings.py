"""Writes a meeting's files, and runs the built program on them."""

import csv
import json
import os
import subprocess
from datetime import date
from pathlib import Path

TODAY = date(2027, 3, 31)
CHOICES = ["yes", "no", "abstain"]


def write_csv(name, header, rows):
    with open(name, "w", newline="", encoding="utf-8") as file:
        writer = csv.writer(file)
        writer.writerow(header.split())
        for row in rows:
            writer.writerow(";".join(cell) if isinstance(cell, list) else cell for cell in row)


def run(roll, proxies, ballots, ledger, bylaws, motions):
    Path("agenda.json").write_text(json.dumps({"date": str(TODAY), "motions": motions}))
    Path("bylaws.json").write_text(json.dumps(bylaws))
    write_csv("roll.csv", "unit building share owners", roll)
    write_csv("proxies.csv", "unit holder signed_by signed revoked", proxies)
    write_csv("ballots.csv", "motion unit voter choice", ballots)
    Path("arrears.csv").unlink(missing_ok=True)
    if "arrears" in bylaws:
        write_csv("arrears.csv", "unit amount due paid", ledger)

    command = [os.environ["PROGRAM"], "roll.csv", "bylaws.json", "."]
    return subprocess.run(command, capture_output=True, encoding="utf-8")
