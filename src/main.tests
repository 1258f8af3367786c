// The command line, and how a mistake in any file is reported. The command's tests of each other
// subject are in command/.
import server/scenarios
import ./command/support { sample, sample_result, stopped }

with scenarios

test "the sample meeting gives the sample report" { expect sample.count() == sample_result }

test "a missing file or operand is reported" {
  expect sample.run("lost.csv bylaws.json m") == stopped("lost.csv: no such file or folder")
  expect sample.run("roll.csv").exit_code == 2
}

test "a mistake names its file, and nothing is counted" {
  (file, from, to, message) = each(
    ("roll.csv", "E2,", "E1,", "line 3: unit E1 is listed twice"),
    ("roll.csv", "share", "size", "line 1: expected one column named share"),
    (
      "bylaws.json",
      `"quorum": [{"count": "shares", "needs": "more than 50%"}]`,
      `"quorum": []`,
      `"quorum": needs at least one rule`,
    ),
    ("m/agenda.json", "removal", "recall", "motion 5: the bylaws have no kind named recall"),
    ("m/ballots.csv", "1,E2", "1,E9", "line 4: unit E9 isn't on the roll"),
    ("m/proxies.csv", "revoked", "notes", "line 1: expected a column named revoked"),
  )
  expect sample.amended(file, from, to).count() == stopped("{file}: {message}")
}

test "ditto marks in a column of notes don't swallow a row" {
  (file, line) = each(("m/ballots.csv", 21), ("m/proxies.csv", 3), ("roll.csv", 3))
  var noted = ""
  for at, row in sample.texts[file].lines() {
    note = if line <= at + 1 <= line + 1 { `"` } else { "notes" }
    noted.add("{row},{note}\n")
  }

  expect sample.holding(file, noted).count()
    == stopped("{file}: line {line}: a cell holds a line break, so look for a stray quote")
}

test "a title can't forge a line of the report" {
  expect sample.amended("m/agenda.json", "Levy for", `Levy\nfor`).count().stdout
    == sample_result.stdout.replace("Levy for", "Levy\u{fffd}for")
}

test "a file can't add a line to an error, or hide the rest of it" {
  files = sample.amended("m/ballots.csv", "1,E2", "1,\"E\u{1b}[8m2\"")
  expect files.count() == stopped(`m/ballots.csv: line 4: unit E\x1b[8m2 isn't on the roll`)
  expect files.amended("m/agenda.json", "removal", `re\n\u001b[8mmoval`).count()
    == stopped(`m/agenda.json: motion 5: the bylaws have no kind named re\x0a\x1b[8mmoval`)
}
