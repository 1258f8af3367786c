const rules: Text = `
  {
    "quorum": [{"count": "shares", "needs": "more than 1/2"}],
    "abstentions_count_for_quorum": true,
    "joint_owners": "unanimous",
    "proxies": {"signed_by": "any_owner", "held_by": "anyone"},
    "kinds": {
      "plain": [{"count": "units", "needs": "more than 1/2", "of": "cast"}],
      "local": [{"count": "units", "needs": "more than 1/2", "of": "cast", "in_each_building": true}]
    }
  }
  `

// Reads a meeting whose motions all have the id A, and the given fields.
fn meeting_of(motions: [Str], ballots: Str = "", under: Str = rules) -> Meeting {
  var people = People()
  units = roll.read_roll("unit,building,share,owners\n1,East,1,Ann\n2,West,1,Bo", edit people)
  items = motions.map(fields => `{"id": "A", "title": "Paint", ` + fields + "}").join(",")
  agenda = `{"date": "2027-03-31", "motions": [` + items + "]}"
  var meeting = read_agenda(agenda, units, bylaws.read_bylaws(under))
  meeting.read_ballots("motion,unit,voter,choice\n{ballots}", units, edit people)
  meeting
}

test "a motion affects every building unless it names some" {
  expect meeting_of([`"kind": "local"`]).motions["A"].buildings == ["East", "West"]
  expect meeting_of([`"kind": "local", "buildings": ["West"]`]).motions["A"].buildings == ["West"]
}

test "a motion that doesn't fit the bylaws or the roll is refused" {
  (fields, reason) = each(
    (`"kind": "odd"`, "the bylaws have no kind named odd"),
    (`"kind": "local", "buildings": []`, "its list of buildings is empty"),
    (`"kind": "local", "buildings": ["North"]`, "building North isn't on the roll"),
    (
      `"kind": "plain", "buildings": ["West"]`,
      "it names buildings, but its kind needs no building's approval",
    ),
  )
  expect meeting_of([fields]) fails BadMotion { id: "A", reason }
  expect meeting_of([`"kind": "plain"`, `"kind": "local"`]) fails BadMotion {
    reason: "its id is used twice",
    ..,
  }
}

test "spaces around its id make no other motion" {
  // The first motion's fields close it, and open the second.
  id = each("A ", "\\u00a0A", "\\tA\\u3000")
  two = "\"kind\": \"plain\"}, \{\"id\": \"{id}\", \"title\": \"Pave\", \"kind\": \"plain\""
  expect meeting_of([two]) fails BadMotion { id: "A", reason: "its id is used twice" }
}

test "apart from the spaces around them, ids match exactly" {
  building = each("west", "We st", "West\u{200b}")
  expect meeting_of(["\"kind\": \"local\", \"buildings\": [\" {building} \"]"]) fails BadMotion {
    id: "A",
    reason: "building {building} isn't on the roll",
  }

  expect meeting_of([`"kind": "plain"`], "a\u{a0},1,Ann,yes") fails BadLine {
    line: 2,
    reason: "motion a isn't on the agenda",
  }
}

fn casting_vote_of(value: Str, under: Str) -> CastingVote? {
  meeting_of([`"kind": "plain", "casting_vote": ` + value], under: under).motions["A"].casting_vote
}

fn allowing_a_casting_vote(is_allowed: Bool) -> Text {
  rules.replace(`"kinds"`, "\"casting_vote\": {is_allowed}, \"kinds\"")
}

test "a motion may have a casting vote if the bylaws allow one" {
  allowed = allowing_a_casting_vote(true)
  expect casting_vote_of(`"yes"`, allowed) == :yes
  expect casting_vote_of(`"no"`, allowed) == :no
  expect meeting_of([`"kind": "plain"`], under: allowed).motions["A"].casting_vote is none
}

test "a casting vote that the bylaws don't allow is refused" {
  expect casting_vote_of(
    each(`"yes"`, `"no"`),
    each(rules, allowing_a_casting_vote(false)),
  ) fails BadMotion { id: "A", reason: "the bylaws don't allow a casting vote" }
}

test "a casting vote is only yes or no" {
  value = each(`"abstain"`, `"Yes"`, `""`, "true", "0", `["yes"]`)
  expect casting_vote_of(value, allowing_a_casting_vote(true)) fails json.Error {
    path: "motions[0].casting_vote",
    ..,
  }
}

test "a ballot is read whatever its case and spacing" {
  expect meeting_of([`"kind": "plain"`], "A, 1, ann , Yes").motions["A"].ballots
    == [Ballot { unit: "1", voter: "Ann", choice: :yes, line: 2 }]
}

test "a bad ballot is refused, with its line" {
  (row, reason) = each(
    ("B,1,Ann,yes", "motion B isn't on the agenda"),
    ("A,9,Ann,yes", "unit 9 isn't on the roll"),
    ("A,2,Bo,maybe", "the choice must be yes, no or abstain"),
    ("A,1,ANN,no", "Ann has already voted for unit 1 on this motion"),
  )
  expect meeting_of([`"kind": "plain"`], "A,1,Ann,yes\n{row}") fails BadLine { line: 3, reason }
}

// What may stand between a voter's semicolons, and the person whom it names.
table Entry | typed: Str    | voter: Str? {
  ann       | "Ann"         | "Ann"
  ann_again | " A NN\u{a0}" | "Ann"
  bo        | "bo"          | "Bo"
  stranger  | " Max Roy"    | "Max Roy"
  empty     | ""            | none
  spaces    | " \u{3000}"   | none
  no_width  | "\u{200b}"    | none
}

data DrawnRow { first: Entry, rest: List<Entry>, is_east: Bool, choice: Choice }

test "a row is one ballot from each of its names, in order and on its line" (rows: [DrawnRow; 2]) {
  var text = "", expected = List<Ballot>(), mistakes = List<BadLine>()
  for at, row in rows {
    (line, entries) = (at + 2, [row.first] + row.rest)
    unit = if row.is_east { "1" } else { "2" }
    text.add("A,{unit},{entries.map(entry => entry.typed).join(";")},{row.choice.name}\n")

    var voters = List<Text>()
    for entry in entries {
      if entry.voter is some(voter) { voters.push_unique(voter) }
    }

    if voters.is_empty() { mistakes.push(BadLine { line, reason: "a name is blank" }) }
    for voter in voters {
      if expected.any(ballot => ballot.unit == unit and ballot.voter == voter) {
        reason = "{voter} has already voted for unit {unit} on this motion"
        mistakes.push(BadLine { line, reason })
      }

      expected.push(Ballot { unit, voter, choice: row.choice, line })
    }
  }

  if mistakes.first() is some(BadLine { line, reason }) {
    expect meeting_of([`"kind": "plain"`], text) fails BadLine { line, reason }
  } else {
    expect meeting_of([`"kind": "plain"`], text).motions["A"].ballots == expected
  }
}
