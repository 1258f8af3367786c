// The command line, the form of the files, and how a mistake in one is reported. The command's
// tests of each other subject are in command/.
import server/scenarios
import ./command/support { Item, TestMeeting, reported, sample, sample_result, stopped }

with scenarios

test "the sample meeting gives the sample report" { expect sample.count() == sample_result }

test "a missing file or operand is reported" {
  expect sample.run("lost.csv bylaws.json m") == stopped("lost.csv: no such file or folder")
  expect sample.run("roll.csv").exit_code == 2
}

test "a wrong command line names the operand that's missing" {
  result = sample.run("roll.csv bylaws.json")
  expect (result.exit_code, result.stdout) == (2, "")
  expect result.stderr.contains("MEETING")
}

test "a spreadsheet's export is read, whatever its columns and their order" {
  files = TestMeeting {
    roll: [],
    motions: [Item { id: "1", title: "Paint the hall" }],
    ballots: [],
  }.files()
    .holding(
      "roll.csv",
      "\u{feff}owners,share,unit,building,address\r\n"
        + "Ann Lee,1.250,A,Main,\"12 Elm St, Apt 1\"\r\n,,,,\r\n",
    )
    .holding(
      "m/ballots.csv",
      "\u{feff}choice,voter,unit,motion,teller\r\n,,,,\r\nYES,ANN LEE,A,1,Pat\r\n",
    )
  expect files.count() == reported("""
    Meeting of 2026-11-18: 1 unit, with shares that total 1.25

    Motion  Title           Exact count  Older count  Turns on
    1       Paint the hall  passes       passes

    Motion 1, Paint the hall (ordinary): passes
                 Yes   No  Abstain  Absent
      By shares  1.25  0   0        0
      By units   1     0   0        0

                Needs                           Has           Exact margin  Older count
      Quorum    more than 1/2 of all shares     1.25 of 1.25  met by 0.625  met at 100.0%
      Approval  more than 1/2 of shares voting  1.25 of 1.25  met by 0.625  met at 100.0%
    """)
}

test "a mistake names its file, and nothing is counted" {
  (file, from, to, message) = each(
    ("roll.csv", "E2,", "E1,", "line 3: unit E1 is listed twice"),
    ("roll.csv", "share", "size", "line 1: expected one column named share"),
    (
      "bylaws.json",
      `"quorum": [{"count": "shares", "needs": "more than 50%"}]`,
      `"quorum": []`,
      `"quorum": needs at least one rule`,
    ),
    ("m/agenda.json", "removal", "recall", "motion 5: the bylaws have no kind named recall"),
    ("m/ballots.csv", "1,E2", "1,E9", "line 4: unit E9 isn't on the roll"),
    ("m/proxies.csv", "revoked", "notes", "line 1: expected a column named revoked"),
  )
  expect sample.amended(file, from, to).count() == stopped("{file}: {message}")
}

test "ditto marks in a column of notes don't swallow a row" {
  (file, line) = each(("m/ballots.csv", 21), ("m/proxies.csv", 3), ("roll.csv", 3))
  var noted = ""
  for at, row in sample.texts[file].lines() {
    note = if line <= at + 1 <= line + 1 { `"` } else { "notes" }
    noted.add("{row},{note}\n")
  }

  expect sample.holding(file, noted).count()
    == stopped("{file}: line {line}: a cell holds a line break, so look for a stray quote")
}

test "a title can't forge a line of the report" {
  expect sample.amended("m/agenda.json", "Levy for", `Levy\nfor`).count().stdout
    == sample_result.stdout.replace("Levy for", "Levy\u{fffd}for")
}

test "a file can't add a line to an error, or hide the rest of it" {
  files = sample.amended("m/ballots.csv", "1,E2", "1,\"E\u{1b}[8m2\"")
  expect files.count() == stopped(`m/ballots.csv: line 4: unit E\x1b[8m2 isn't on the roll`)
  expect files.amended("m/agenda.json", "removal", `re\n\u001b[8mmoval`).count()
    == stopped(`m/agenda.json: motion 5: the bylaws have no kind named re\x0a\x1b[8mmoval`)
}
