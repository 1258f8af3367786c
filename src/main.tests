import server/scenarios { CommandResult, read_file, run_command, write_file }

const roll_csv: Str = embed "../sample/roll.csv"
const bylaws_json: Str = embed "../sample/bylaws.json"
const agenda_json: Str = embed "../sample/meeting/agenda.json"
const ballots_csv: Str = embed "../sample/meeting/ballots.csv"
const proxies_csv: Str = embed "../sample/meeting/proxies.csv"
const sample_report: Str = embed "../sample/report.txt"

fn with_sample(scene: fn()) {
  files = [
    ("roll.csv", roll_csv),
    ("bylaws.json", bylaws_json),
    ("m/agenda.json", agenda_json),
    ("m/ballots.csv", ballots_csv),
    ("m/proxies.csv", proxies_csv),
  ]
  scenarios.run(main, autostart: false, files: files.map(x => (x.0, x.1.bytes)), scene)
}

fn run_count() -> CommandResult { run_command("roll.csv bylaws.json m") }

fn amend(file: Str, from: Str, to: Str) {
  write_file(file, (read_file(file) else panic("it's in the sample")).replace(from, to))
}

fn stopped(message: Str) -> CommandResult {
  CommandResult { exit_code: 1, stderr: "condo-votes: {message}\n" }
}

fn reported(text: Str) -> CommandResult { CommandResult { stdout: "{text}\n" } }

test "the sample meeting gives the sample report" with scenarios {
  with_sample(() => {
    expect run_count() == CommandResult { stdout: sample_report }
  })
}

test "a mistake names its file, and nothing is counted" with scenarios {
  (file, from, to, message) = each(
    ("roll.csv", "E2,", "E1,", "line 3: unit E1 is listed twice"),
    ("roll.csv", "share", "size", "line 1: expected one column named share"),
    (
      "bylaws.json",
      `{"count": "shares", "needs": "more than 50%"}`,
      "",
      `"quorum": needs at least one rule`,
    ),
    ("m/agenda.json", "removal", "recall", "motion 5: the bylaws have no kind named recall"),
    ("m/ballots.csv", "1,E2", "1,E9", "line 4: unit E9 isn't on the roll"),
    ("m/proxies.csv", "revoked", "notes", "line 1: expected a column named revoked"),
  )
  with_sample(() => {
    amend(file, from, to)
    expect run_count() == CommandResult { exit_code: 1, stderr: "condo-votes: {file}: {message}\n" }
  })
}

test "a missing file or operand is reported" with scenarios {
  with_sample(() => {
    expect run_command("lost.csv bylaws.json m")
      == CommandResult { exit_code: 1, stderr: "condo-votes: lost.csv: no such file or folder\n" }
    expect run_command("roll.csv").exit_code == 2
  })
}

test "a title can't forge a line of the report" with scenarios {
  with_sample(() => {
    amend("m/agenda.json", "Levy for", `Levy\nfor`)
    expect run_count().stdout == sample_report.replace("Levy for", "Levy\u{fffd}for")
  })
}

test "an owner whose name was pasted with an invisible mark overrides the proxy" with scenarios {
  with_sample(() => {
    amend("m/ballots.csv", "3,W2,Iris Novak", "3,W2,Iris Novak\u{200e}")
    expect run_count() == CommandResult { stdout: sample_report }
  })
}

test "a roll that spells a unit or a building in two ways is refused" with scenarios {
  (row, message) = each(
    ("W3,west,", "building west is spelled differently on line 7, as West"),
    ("w2,West,12.30,Iris Novak\nW3,West,", "unit w2 is listed twice"),
  )
  with_sample(() => {
    amend("roll.csv", "W3,West,", row)
    expect run_count()
      == CommandResult { exit_code: 1, stderr: "condo-votes: roll.csv: line 9: {message}\n" }
  })
}

test "a file can't add a line to an error, or hide the rest of it" with scenarios {
  with_sample(() => {
    amend("m/ballots.csv", "1,E2", "1,\"E\u{1b}[8m2\"")
    expect run_count() == stopped(`m/ballots.csv: line 4: unit E\x1b[8m2 isn't on the roll`)

    amend("m/agenda.json", "removal", `re\n\u001b[8mmoval`)
    expect run_count()
      == stopped(`m/agenda.json: motion 5: the bylaws have no kind named re\x0a\x1b[8mmoval`)
  })
}

test "ditto marks in a column of notes don't swallow a row" with scenarios {
  (file, line) = each(("m/ballots.csv", 21), ("m/proxies.csv", 3), ("roll.csv", 3))
  with_sample(() => {
    var noted = ""
    for at, row in (read_file(file) else panic("it's in the sample")).lines() {
      note = if line <= at + 1 <= line + 1 { `"` } else { "notes" }
      noted.add("{row},{note}\n")
    }

    write_file(file, noted)
    expect run_count()
      == stopped("{file}: line {line}: a cell holds a line break, so look for a stray quote")
  })
}

test "a slip on the roll doesn't change the ownership" with scenarios {
  (from, to, message) = each(
    ("W1,West", "W1,Wset", "line 7: building Wset isn't listed in bylaws.json"),
    ("W1,", "E 5,East,10.05,Grace Liu\nW1,", "line 7: unit E 5 is listed twice"),
    (
      "W1,",
      "E-5,East,10.05,Grace Liu\nW1,",
      "the shares add up to 110.05, but bylaws.json gives a total of 100",
    ),
  )
  with_sample(() => {
    amend("roll.csv", from, to)
    expect run_count() == stopped("roll.csv: {message}")
  })
}

test "the roll has to match the bylaws exactly, and its buildings come first" with scenarios {
  (buildings, message) = each(
    (`["East", "North"]`, "line 7: building West isn't listed in bylaws.json"),
    (`["west", "east"]`, "line 2: building East isn't listed in bylaws.json"),
    (`["East", "North", "West"]`, "building North has no unit, but bylaws.json lists it"),
    (`["East", "West"]`, "the shares add up to 99.999, but bylaws.json gives a total of 100"),
  )
  with_sample(() => {
    amend("roll.csv", "9.45", "9.449")
    amend("bylaws.json", `["East", "West"]`, buildings)
    expect run_count() == stopped("roll.csv: {message}")
  })
}

test "buildings and a total that agree, or aren't given, don't change the report" with scenarios {
  buildings = each("", `"buildings": ["West", "East"],`)
  total = each("", `"total_shares": "100.00",`)
  with_sample(() => {
    amend("bylaws.json", `"buildings": ["East", "West"],`, buildings)
    amend("bylaws.json", `"total_shares": "100",`, total)
    expect run_count() == CommandResult { stdout: sample_report }
  })
}

const plain_bylaws: Text = `
  {
    "quorum": [{"count": "shares", "needs": "more than 1/2"}],
    "abstentions_count_for_quorum": true,
    "joint_owners": "unanimous",
    "proxies": {"signed_by": "all_owners", "held_by": "anyone"},
    "kinds": {"ordinary": [{"count": "shares", "needs": "more than 1/2", "of": "cast"}]}
  }
  `

// Replaces the sample with one ordinary motion, and these rows.
fn write_plain_meeting(units: [Str], proxies: [Str], ballots: [Str]) {
  motion = `{"id": "1", "title": "Change the manager", "kind": "ordinary"}`
  write_file("bylaws.json", plain_bylaws)
  write_file("m/agenda.json", `{"date": "2026-11-18", "motions": [` + motion + "]}")
  write_file("roll.csv", "unit,building,share,owners\n{units.join("\n")}")
  write_file("m/proxies.csv", "unit,holder,signed_by,signed,revoked\n{proxies.join("\n")}")
  write_file("m/ballots.csv", "motion,unit,voter,choice\n{ballots.join("\n")}")
}

test "a holder or an owner is the same person with a space left out" with scenarios {
  with_sample(() => {
    write_plain_meeting(
      units: ["A,Main,30,Ann", "B,Main,30,Bo", "C,Main,40,Grace De Luca"],
      proxies: ["A,J. R. Smith,Ann,2026-11-01,", "B,J.R. Smith,Bo,2026-11-02,"],
      ballots: ["1,A,J. R. Smith,yes", "1,B,J.R. Smith,yes", "1,C,Grace DeLuca,no"],
    )
    amend("bylaws.json", `"anyone"`, `"anyone", "max_per_holder": 1`)
    expect run_count() == reported("""
      Meeting of 2026-11-18: 3 units, with shares that total 100

      Motion  Title               Exact count  Older count  Turns on
      1       Change the manager  fails        passes       a wrongly counted proxy

      Motion 1, Change the manager (ordinary): fails
                   Yes  No  Abstain  Absent
        By shares  30   40  0        30
        By units   1    1   0        1

                  Needs                           Has        Exact margin  Older count
        Quorum    more than 1/2 of all shares     70 of 100  met by 20     met at 100.0%
        Approval  more than 1/2 of shares voting  30 of 70   missed by 5   met at 60.0%

        Set aside  Voter        Ballot  Why
        Unit B     J. R. Smith  yes     the holder has too many proxies
      """)
  })
}

test "a roll with two units that differ only by a space is refused" with scenarios {
  with_sample(() => {
    write_plain_meeting(
      units: ["E5,Main,40,Ann", "E6,Main,20,Bo", "E 5,Main,40,Ann"],
      proxies: [],
      ballots: ["1,E5,Ann,yes", "1,E6,Bo,no"],
    )
    expect run_count() == stopped("roll.csv: line 4: unit E 5 is listed twice")
  })
}

test "a ballot may name both owners, as the roll does" with scenarios {
  with_sample(() => {
    amend("m/ballots.csv", "3,E4,Elin Berg", "3,E4,Elin Berg; Farid Haddad")
    expect run_count() == CommandResult { stdout: sample_report }
  })
}

test "each name on a ballot is judged by itself" with scenarios {
  with_sample(() => {
    write_plain_meeting(
      units: ["A,Main,40,Elin Berg; Farid Haddad", "B,Main,35,Bo", "C,Main,25,Cy; Di; Ed"],
      proxies: ["A,Sam,Elin Berg; Farid Haddad,2026-11-01,"],
      ballots: [
        "1,A,Sam,yes",
        "1,A,Elin Berg; Farid Haddad,no",
        "1,B,Bo,yes",
        "2,A,Farid Haddad; farid haddad;,no",
        "2,B,Bo; Max,yes",
        "2,C,Di; Cy,yes",
        "2,C,Ed,no",
      ],
    )
    amend("bylaws.json", "unanimous", "majority")
    amend("m/agenda.json", "]", `, {"id": "2", "title": "Paint the hall", "kind": "ordinary"}]`)
    expect run_count() == reported("""
      Meeting of 2026-11-18: 3 units, with shares that total 100

      Motion  Title               Exact count  Older count  Turns on
      1       Change the manager  fails        passes       a wrongly counted proxy
      2       Paint the hall      passes       passes

      Motion 1, Change the manager (ordinary): fails
                   Yes  No  Abstain  Absent
        By shares  35   40  0        25
        By units   1    1   0        1

                  Needs                           Has        Exact margin   Older count
        Quorum    more than 1/2 of all shares     75 of 100  met by 25      met at 115.0%
        Approval  more than 1/2 of shares voting  35 of 75   missed by 2.5  met at 65.2%

        Set aside  Voter  Ballot  Why
        Unit A     Sam    yes     an owner's own ballot overrides the proxy

      Motion 2, Paint the hall (ordinary): passes
                   Yes  No  Abstain  Absent
        By shares  60   40  0        0
        By units   2    1   0        0

                  Needs                           Has         Exact margin  Older count
        Quorum    more than 1/2 of all shares     100 of 100  met by 50     met at 100.0%
        Approval  more than 1/2 of shares voting  60 of 100   met by 10     met at 60.0%

        Set aside  Voter  Ballot  Why
        Unit B     Max    yes     not an owner of the unit, and has no proxy for it
        Unit C     Ed     no      the owners disagree, and the unit votes yes
      """)
  })
}

test "an owner with an okina in her name may type an apostrophe" with scenarios {
  with_sample(() => {
    for file in ["roll.csv", "m/ballots.csv"] { amend(file, "Grace Liu", "Grace Ke\u{2bb}ala") }
    amend("m/ballots.csv", "3,E5,Grace Ke\u{2bb}ala", "3,E5,Grace Ke'ala")
    expect run_count() == CommandResult { stdout: sample_report }
  })
}

test "owners are known by any style of apostrophe or hyphen" with scenarios {
  with_sample(() => {
    write_plain_meeting(
      units: [
        "A,Main,11,Grace Ke\u{2bb}ala",
        "B,Main,11,Pat O'Neil",
        "C,Main,11,Lou D'Arcy",
        "D,Main,11,Awa N\u{2019}Diaye",
        "E,Main,11,Mei Li-Wu",
        "F,Main,45,Flo",
      ],
      proxies: [],
      ballots: [
        "1,A,Grace Ke'ala,no",
        "1,B,Pat O\u{ff07}Neil,no",
        "1,C,Lou D\u{2032}Arcy,no",
        "1,D,Awa N\u{201b}Diaye,no",
        "1,E,Mei Li\u{2212}Wu,no",
        "1,F,Flo,yes",
      ],
    )
    expect run_count() == reported("""
      Meeting of 2026-11-18: 6 units, with shares that total 100

      Motion  Title               Exact count  Older count  Turns on
      1       Change the manager  fails        fails

      Motion 1, Change the manager (ordinary): fails
                   Yes  No  Abstain  Absent
        By shares  45   55  0        0
        By units   1    5   0        0

                  Needs                           Has         Exact margin  Older count
        Quorum    more than 1/2 of all shares     100 of 100  met by 50     met at 100.0%
        Approval  more than 1/2 of shares voting  45 of 100   missed by 5   missed at 45.0%
      """)
  })
}

test "a unit or a building that ends in a wide or no-break space matches itself" with scenarios {
  (id, files) = each(
    ("E5", ["roll.csv", "m/ballots.csv"][..]),
    ("West", ["roll.csv", "bylaws.json", "m/agenda.json"][..]),
  )
  space = each(" ", "\u{a0}", "\u{3000}")
  with_sample(() => {
    for file in files {
      amend(file, "{id},", "{id}{space},")
      amend(file, "{id}\"", "{id}{space}\"")
    }

    expect run_count() == CommandResult { stdout: sample_report }
  })
}

test "spaces around an id are ignored in every file, and aren't printed" with scenarios {
  with_sample(() => {
    write_plain_meeting(
      units: [
        "E5\u{a0},East,40,Ann",
        "W1\u{3000},West\u{a0},30,Bo",
        "W2,West\u{a0},20,Cy",
        "W3\u{a0},West\u{a0},10,Di",
      ],
      proxies: ["W1\u{3000},Sam,Bo,2026-11-01,"],
      ballots: [
        "1\u{a0},E5\u{a0},Ann,yes",
        "1,W1\u{3000},Sam,yes",
        "1,\u{a0}W2,Cy,no",
        "1,W3\u{a0},Di,no",
      ],
    )
    each_building =
      `{"count": "shares", "needs": "more than 1/2", "of": "roll", "in_each_building": true}`
    rule = `{"days_late": 60, "more_than": "500", "reduce_quorum": false, "reduce_approval": true}`
    amend("bylaws.json", "ordinary", "alteration")
    amend("bylaws.json", `"cast"}`, `"cast"}, ` + each_building)
    amend("bylaws.json", `"kinds"`, `"buildings": ["East ", "West\u00a0"], "kinds"`)
    amend("bylaws.json", `"kinds"`, "\"arrears\": {rule}, \"kinds\"")
    write_file(
      "m/agenda.json",
      `
        {"date": "2026-11-18", "motions": [{
          "id": "1 ", "title": "Enclose the balconies",
          "kind": "alteration", "buildings": ["West\u00a0"]
        }]}
        `,
    )
    write_file("m/arrears.csv", "unit,amount,due,paid\nW3\u{a0},600,2026-06-01,\n")
    expect run_count() == reported("""
      Meeting of 2026-11-18: 4 units, with shares that total 100

      Motion  Title                  Exact count  Older count  Turns on
      1       Enclose the balconies  passes       fails        suspended units

      Suspended  Share  Overdue
      Unit W3    10     600.00

      Motion 1, Enclose the balconies (alteration): passes
                   Yes  No  Abstain  Absent  Suspended
        By shares  70   20  0        0       10
        By units   2    1   0        0       1

                       Needs                             Has        Exact margin  Older count
        Quorum         more than 1/2 of all shares       90 of 100  met by 40     met at 100.0%
        Approval       more than 1/2 of shares voting    70 of 90   met by 25     met at 70.0%
        Building West  more than 1/2 of eligible shares  30 of 50   met by 5      missed at 50.0%

        Set aside  Voter  Ballot  Why
        Unit W3    Di     no      the unit's vote is suspended
      """)
  })
}
