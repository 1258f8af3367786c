// Ann, Al and Amy own the unit, and Pat holds its proxy.
fn vote(rule: JointRule, cast: [(Str, Choice)]) -> Vote {
  ballots = cast.map(((voter, choice)) => Ballot { unit: "1", voter, choice, line: 0 })
  resolve(["Ann", "Al", "Amy"], ballots, "Pat", rule)
}

test "the stand-in votes when no owner does, and a stranger never does" {
  rule = each(JointRule.all)
  expect vote(rule, []) == :absent
  expect vote(rule, [("Sam", :yes)]) == :absent
  expect vote(rule, [("Sam", :yes), ("Pat", :no)]) == :by_proxy(:no)
}

test "any owner's ballot overrides the proxy, even an abstention" {
  (rule, choice) = (each(JointRule.all), each(Choice.all))
  expect vote(rule, [("Pat", :yes), ("Amy", choice)]) == :by_owners(choice)
  expect vote(rule, [("Amy", choice), ("Pat", :yes)]) == :by_owners(choice)
}

test "the bylaws settle a disagreement between joint owners" {
  cast: List<(Str, Choice)> = [("Amy", :yes), ("Al", :yes), ("Ann", :no)]
  expect vote(:unanimous, cast) == :by_owners(:abstain)
  expect vote(:majority, cast) == :by_owners(:yes)
  expect vote(:first_named, cast) == :by_owners(:no)
  expect vote(:unanimous, cast[..2]) == :by_owners(:yes)
}

test "the stand-in doesn't break the owners' tie" {
  expect vote(:majority, [("Al", :yes), ("Ann", :no), ("Pat", :yes)]) == :by_owners(:abstain)
}
