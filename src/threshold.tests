fn rule(text: Str) -> Threshold { Threshold.read(text) else panic("that's a threshold") }

test "exactly two thirds is at least two thirds, and not more" {
  expect rule("at least 2/3").is_met(0.2, 0.3)
  expect not rule("more than 2/3").is_met(0.2, 0.3)
}

test "a billionth of a share decides" {
  two_thirds = rule(each("at least 2/3", "more than 2/3"))
  expect not two_thirds.is_met(66.666666666, 100)
  expect two_thirds.is_met(66.666666667, 100)
}

test "no votes meet no threshold" { expect not rule("at least 2/3").is_met(0, 0) }

test "a percentage means just what it says" {
  expect rule("more than 50%") == rule("more than 1/2")
  expect rule("at least 66.7%") == rule("at least 667/1000")
  expect rule("at least 100%").is_met(7, 7)
}

test "a threshold that's malformed, impossible or empty is refused" {
  expect Threshold.read(each("", "2/3", "at least", "at least 2", "about 2/3")) is none
  expect Threshold.read("at least {each("0/3", "4/3", "1/0", "-1/-2", "0%", "101%")}") is none
  expect Threshold.read(each("more than 3/3", "more than 100%")) is none
}

test "a margin is written without rounding" {
  two_thirds = rule("at least 2/3")
  expect two_thirds.margin(66.66, 100).distance_text() == "1/150"
  expect two_thirds.margin(70, 100).distance_text() == "3 1/3"
  expect two_thirds.margin(60.25, 90).distance_text() == "0.25"
  expect two_thirds.margin(70, 90).distance_text() == "10"
  expect two_thirds.margin(60, 90).distance_text() == "0"
}

test "the finest threshold works on the largest weights" {
  finest = rule("more than 9223372036854775806/9223372036854775807")
  expect finest.is_met(1_000_000_000, 1_000_000_000)
  expect finest.margin(1_000_000_000, 1_000_000_000).distance_text()
    == "1000000000/9223372036854775807"
}
