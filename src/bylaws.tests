import ./arrears { Allowance }

const sample: Text = `
  {
    "quorum": [{"count": "shares", "needs": "more than 50%"}],
    "abstentions_count_for_quorum": true,
    "joint_owners": "first_named",
    "proxies": {"signed_by": "all_owners", "held_by": "anyone", "valid_days": 90},
    "kinds": {"amendment": [{"count": "units", "needs": "at least 2/3", "of": "roll"}]}
  }
  `

test "bylaws are read" {
  bylaws = read_bylaws("{each("", "\u{feff}")}{sample}")
  expect bylaws.quorum.map(rule => "{rule.needs}") == ["more than 1/2"]
  expect bylaws.proxies == ProxyRules { signed_by: :all_owners, held_by: :anyone, valid_days: 90 }
  expect bylaws.kinds["amendment"]
    is [ApprovalRule { count: :units, of: :roll, in_each_building: false, .. }]
}

test "a mistake is refused, with its place" {
  (right, wrong, path) = each(
    ("valid_days", "valid_day", "proxies.valid_day"),
    ("90", "-1", "proxies.valid_days"),
    ("2/3", "3/2", "kinds.amendment[0].needs"),
    (`"joint_owners": "first_named",`, "", "joint_owners"),
    (`{"count": "shares", "needs": "more than 50%"}`, "", "quorum"),
    (`{"count": "units", "needs": "at least 2/3", "of": "roll"}`, "", "kinds.amendment"),
  )
  expect read_bylaws(sample.replace(right, wrong)) fails json.Error { path, .. }
}

test "a kind can't be defined twice" {
  again = `"kinds": {"amendment": [{"count": "units", "needs": "at least 1/3", "of": "cast"}], `
  expect read_bylaws(sample.replace(`"kinds": {`, again)) fails json.Error { .. }
}

fn with_field(name: Str, value: Str) -> Bylaws {
  read_bylaws(sample.replace(`"quorum"`, "\"{name}\": {value}, \"quorum\""))
}

test "the total of the shares keeps every digit" {
  expect with_field("total_shares", `"123456789.123456789"`).total_shares
    == TotalShares { amount: 123456789.123456789 }
}

test "a bad list of buildings or a bad total is refused" {
  (path, value) = each(
    ("buildings", "[]"),
    ("buildings", `["East", "West", "East"]`),
    ("buildings", `["East", "West", "\u00a0East "]`),
    ("total_shares", "100"),
    ("total_shares", `""`),
    ("total_shares", `"0"`),
    ("total_shares", `"-100"`),
    ("total_shares", `"100%"`),
    ("total_shares", `"100.0000000001"`),
  )
  expect with_field(path, value) fails json.Error { path, .. }
}

const arrears_rule: Text =
  `{"days_late": 60, "more_than": "500", "reduce_quorum": true, "reduce_approval": false}`

test "a rule on arrears is read, with or without exempt kinds" {
  rule = ArrearsRule {
    days_late: 60,
    more_than: Allowance { amount: 500 },
    reduce_quorum: true,
    reduce_approval: false,
  }

  expect with_field("arrears", arrears_rule).arrears == rule
  expect with_field(
    "arrears",
    arrears_rule.replace("}", `, "exempt_kinds": ["amendment"]}`),
  ).arrears == ArrearsRule { ..rule, exempt_kinds: ["amendment"] }
}

test "a bad rule on arrears is refused, with its place" {
  (right, wrong, path) = each(
    ("60", "-1", "arrears.days_late"),
    (`"500"`, "500", "arrears.more_than"),
    ("500", "-0.01", "arrears.more_than"),
    ("500", "500.001", "arrears.more_than"),
    ("500", "1000000000", "arrears.more_than"),
    (`"days_late": 60,`, "", "arrears.days_late"),
    (`"more_than": "500",`, "", "arrears.more_than"),
    (`"reduce_quorum": true,`, "", "arrears.reduce_quorum"),
    (`, "reduce_approval": false`, "", "arrears.reduce_approval"),
    ("}", `, "exempt_kinds": ["amendment", "Amendment"]}`, "arrears.exempt_kinds"),
    ("}", `, "exempt": ["amendment"]}`, "arrears.exempt"),
  )
  expect with_field("arrears", arrears_rule.replace(right, wrong)) fails json.Error { path, .. }
}
