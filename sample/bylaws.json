{
  "buildings": ["East", "West"],
  "total_shares": "100",
  "quorum": [{"count": "shares", "needs": "more than 50%"}],
  "abstentions_count_for_quorum": true,
  "joint_owners": "unanimous",
  "proxies": {"signed_by": "all_owners", "held_by": "anyone", "valid_days": 90, "max_per_holder": 2},
  "kinds": {
    "ordinary": [{"count": "shares", "needs": "more than 1/2", "of": "cast"}],
    "assessment": [{"count": "shares", "needs": "more than 1/2", "of": "present"}],
    "amendment": [
      {"count": "shares", "needs": "at least 2/3", "of": "roll"},
      {"count": "units", "needs": "more than 1/2", "of": "roll"}
    ],
    "alteration": [
      {"count": "units", "needs": "at least 2/3", "of": "roll"},
      {"count": "shares", "needs": "more than 1/2", "of": "roll", "in_each_building": true}
    ],
    "removal": [{"count": "units", "needs": "more than 2/3", "of": "roll"}]
  }
}
