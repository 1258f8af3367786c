{
  "quorum": [{"count": "shares", "needs": "more than 1/2"}],
  "abstentions_count_for_quorum": true,
  "joint_owners": "unanimous",
  "proxies": {"signed_by": "all_owners", "held_by": "anyone"},
  "kinds": {
    "amendment": [{"count": "shares", "needs": "at least 2/3", "of": "roll"}],
    "alteration": [
      {"count": "units", "needs": "at least 3/5", "of": "roll"},
      {"count": "shares", "needs": "more than 1/2", "of": "roll", "in_each_building": true}
    ]
  },
  "arrears": {
    "days_late": 60,
    "more_than": "500",
    "reduce_quorum": false,
    "reduce_approval": true,
    "exempt_kinds": ["amendment"]
  }
}
