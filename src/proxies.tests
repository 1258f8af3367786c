const lenient = ProxyRules { signed_by: :any_owner, held_by: :anyone }

const strict = ProxyRules {
  signed_by: :all_owners,
  held_by: :owners,
  valid_days: 30,
  max_per_holder: 1,
}

// Lists the stand-ins for a meeting on 31 March, and then the proxies that were refused.
fn judged(rules: ProxyRules, rows: [Str]) -> Text {
  var people = People()
  units =
    roll.read_roll("unit,building,share,owners\n1,E,1,Ann;Al\n2,E,1,Bo\n3,E,1,Cy", edit people)
  proxies =
    read_proxies("unit,holder,signed_by,signed,revoked\n{rows.join("\n")}", units, edit people)
  meeting = Date.of(2027, 3, 31) else panic("that's a date")
  found = find_stand_ins(proxies, Terms { roll: units, rules, meeting })
  accepted = found.holders.map((unit, holder) => "{unit} {holder}")
  (accepted + found.refused.map((key, defect) => "{key.0} {key.1} {defect.name}")).join(", ")
}

test "the bylaws say who has to sign" {
  expect judged(lenient, ["1,Cy,al,2027-03-01,"]) == "1 Cy"
  expect judged(lenient, ["1,Cy,{each("Bo", "")},2027-03-01,"]) == "1 Cy unsigned"
  expect judged(strict, ["1,Cy,Al,2027-03-01,"]) == "1 Cy unsigned"
  expect judged(strict, ["1,Cy,Al; Ann,2027-03-01,"]) == "1 Cy"
}

test "a proxy is good from the day it's signed through its last day" {
  expect judged(strict, ["2,Cy,Bo,2027-02-28,"]) == "2 Cy expired"
  expect judged(strict, ["2,Cy,Bo,{each("2027-03-01", "2027-03-31")},"]) == "2 Cy"
  expect judged(strict, ["2,Cy,Bo,{each("2027-04-01", "9999-12-31")},"]) == "2 Cy postdated"
  expect judged(lenient, ["2,Cy,Bo,1990-01-01,"]) == "2 Cy"
}

test "a proxy can be revoked up to the day of the meeting" {
  expect judged(lenient, ["2,Cy,Bo,2027-03-01,2027-03-31"]) == "2 Cy revoked"
  expect judged(lenient, ["2,Cy,Bo,2027-03-01,2027-04-01"]) == "2 Cy"
}

test "a revocation reaches just the rows with its unit, holder and signing date" {
  (revocation, expected) = each(
    ("2,CY,,2027-03-01,2027-03-10", "2 Cy revoked"),
    ("2,Cy,,2027-03-01,2027-04-01", "2 Cy, 2 Cy unsigned"),
    ("2,Cy,,2027-02-28,2027-03-10", "2 Cy, 2 Cy unsigned"),
    ("2,Al,,2027-03-01,2027-03-10", "2 Cy, 2 Al unsigned"),
    ("3,Cy,,2027-03-01,2027-03-10", "2 Cy, 3 Cy unsigned"),
  )
  expect judged(lenient, [revocation, "2,Cy,Bo,2027-03-01,"]) == expected
}

test "the latest proxy replaces the others" {
  first = "2,Cy,Bo,2027-03-01,"
  expect judged(lenient, ["2,Pat,Bo,2027-03-02,", first]) == "2 Pat, 2 Cy replaced"
  expect judged(lenient, [first, "2,Pat,Bo,2027-03-01,"]) == "2 Pat, 2 Cy replaced"
  expect judged(lenient, [first, "2,Pat,Bo,2027-03-02,2027-03-03"])
    == "2 Cy replaced, 2 Pat revoked"
  expect judged(lenient, [first, "2,Pat,Pat,2027-03-02,"]) == "2 Cy, 2 Pat unsigned"
}

test "the bylaws say who may hold proxies, and how many" {
  expect judged(strict, ["2,Pat,Bo,2027-03-01,"]) == "2 Pat outsider"
  expect judged(strict, ["2,Al,Bo,2027-03-09,", "3,Al,Cy,2027-03-08,"]) == "3 Al, 2 Al over_limit"
  expect judged(strict, ["2,Al,Bo,2027-03-09,", "3,Al,Cy,2026-03-08,"]) == "2 Al, 3 Al expired"
}

test "a bad row is refused, with its line" {
  expect judged(lenient, [",,,,", "9,Cy,Bo,2027-03-01,"]) fails BadLine {
    line: 3,
    reason: "unit 9 isn't on the roll",
  }

  expect judged(lenient, ["2, ,Bo,2027-03-01,"]) fails BadLine {
    line: 2,
    reason: "a name is blank",
  }

  expect judged(lenient, ["2,Cy,Bo,2027-02-30,"]) fails BadLine {
    line: 2,
    reason: "signed must be a date, such as 2026-01-02",
  }

  expect judged(lenient, ["2,Cy"]) fails BadLine { line: 2, .. }
}

test "a semicolon anywhere in a holder is refused" {
  holder = "{each("", "Cy")};{each("", " ", "Cy", " Al")}"
  expect judged(lenient, ["3,Al,Cy,2027-03-01,", "2,{holder},Bo,2027-03-01,"]) fails BadLine {
    line: 3,
    reason: "the holder must be one name, with no semicolon",
  }
}
