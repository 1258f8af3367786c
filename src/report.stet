// Words the findings for the board.
import printf
import unicode
import ./arrears { Money }
import ./audit { Audit, Finding }
import ./bylaws { Measure }
import ./count { Check, Requirement }
import ./legacy { Reading }
import ./objections { Objection, SetAside }
import ./records { Records }
import ./roll { Roll, total_shares }
import ./tally { Tally }
import ./threshold { Weight, weight_text }
import ./votes { any_suspended }

pub fn write(records: Records, audit: Audit) -> Text {
  Audit { suspended, findings } = audit
  units = records.roll.size.with_noun("unit", "units")
  shares = weight_text(total_shares(records.roll))
  heading = "Meeting of {records.meeting.date}: {units}, with shares that total {shares}\n"
  summary = columns(
    ["Motion", "Title", "Exact count", "Older count", "Turns on"],
    findings.map(summary_row),
  )
  var parts: List<Text> = [heading, summary]
  if not suspended.is_empty() { parts.push(suspended_units(suspended, records.roll)) }

  (parts + findings.map(section)).join("\n")
}

fn suspended_units(overdue: Map<Text, Money>, units: Roll) -> Text {
  var rows = List<List<Text>>()
  for unit, sum in overdue {
    rows.push(["Unit {unit}", weight_text(units[unit].share), sum.text()])
  }

  columns(["Suspended", "Share", "Overdue"], rows)
}

fn summary_row(finding: Finding) -> List<Text> {
  [
    finding.motion.id,
    finding.motion.title,
    finding.exact.outcome.words,
    finding.older.outcome.words,
    causes_text(finding),
  ]
}

pub fn causes_text(finding: Finding) -> Text {
  text =
    finding.turns_on.map(mix => mix.map(cause => cause.words).join(" together with ")).join(", or ")
  is_offset = finding.exact.outcome == finding.older.outcome and not finding.turns_on.is_empty()
  if is_offset { "{text} (offset by another mistake)" } else { text }
}

fn section(finding: Finding) -> Text {
  (motion, checks) = (finding.motion, finding.exact.checks)
  has_suspended = any_suspended(finding.votes)
  check_rows = List.filled_by(
    checks.size,
    at => check_row(checks[at], finding.older.readings[at], has_suspended),
  )
  var parts: List<Text> = [
    tally_table(finding, has_suspended),
    columns(["", "Needs", "Has", "Exact margin", "Older count"], check_rows),
  ]
  if not finding.set_aside.is_empty() { parts.push(set_aside(finding)) }

  heading = "Motion {motion.id}, {motion.title} ({motion.kind}): {finding.exact.outcome.words}"
  "{printf.replace_control_chars(heading)}\n{parts.map(part => indented(part)).join("\n")}"
}

fn tally_table(finding: Finding, has_suspended: Bool) -> Text {
  var header: List<Text> = ["", "Yes", "No", "Abstain", "Absent"]
  if has_suspended { header.push("Suspended") }
  columns(header, Measure.all.map(measure => tally_row(finding, measure, has_suspended)))
}

fn tally_row(finding: Finding, measure: Measure, has_suspended: Bool) -> List<Text> {
  sums = Tally.of(finding.votes, measure)
  var figures: List<Weight> = [sums.yes, sums.no, sums.abstain, sums.absent()]
  if has_suspended { figures.push(sums.suspended) }
  ["By {measure.name}"] + figures.map(weight_text)
}

fn check_row(check: Check, older: Reading, has_suspended: Bool) -> List<Text> {
  [
    label(check.requirement),
    "{check.requirement.threshold} of {base_text(check.requirement, has_suspended)}",
    "{weight_text(check.part())} of {weight_text(check.whole())}",
    margin_text(check),
    "{verdict(older.is_met)} at {older.reached}%",
  ]
}

fn label(requirement: Requirement) -> Text {
  if requirement.building is some(name) { return "Building {name}" }
  match requirement.purpose {
    :quorum(true) => "Quorum"
    :quorum(false) => "Quorum, less abstentions"
    :approval(_) => "Approval"
  }
}

fn base_text(requirement: Requirement, has_suspended: Bool) -> Text {
  measure = requirement.measure.name
  is_reduced = has_suspended and requirement.electorate is :eligible_units
  match requirement.purpose {
    :quorum(_) | :approval(:roll) => if is_reduced { "eligible {measure}" } else { "all {measure}" }
    :approval(:present) => "{measure} present"
    :approval(:cast) => "{measure} voting"
  }
}

fn margin_text(check: Check) -> Text {
  if check.deciding_vote() is not none {
    return "tied, {verdict(check.is_met())} by the casting vote"
  }

  margin = check.margin()
  if margin.excess != 0 {
    return "{verdict(check.is_met())} by {margin.distance_text()}"
  }

  if check.is_met() { return "met exactly" }
  if check.whole() == 0 { "missed, with no votes" } else { "missed, exactly on the line" }
}

fn verdict(is_met: Bool) -> Str {
  if is_met { "met" } else { "missed" }
}

fn set_aside(finding: Finding) -> Text {
  var rows = List<List<Text>>()
  for SetAside { ballot, objection } in finding.set_aside {
    rows.push(["Unit {ballot.unit}", ballot.voter, ballot.choice.name, objection_text(objection)])
  }

  columns(["Set aside", "Voter", "Ballot", "Why"], rows)
}

fn objection_text(objection: Objection) -> Text {
  match objection {
    :suspended => "the unit's vote is suspended"
    :owners_disagree(:abstain) => "the owners disagree, and the unit abstains"
    :owners_disagree(choice) => "the owners disagree, and the unit votes {choice.name}"
    :owner_voted => "an owner's own ballot overrides the proxy"
    :bad_proxy(defect) => defect.reason
    :stranger => "not an owner of the unit, and has no proxy for it"
  }
}

fn columns(take header: List<Text>, rows: [List<Text>]) -> Text {
  unicode.format_table([header] + rows, [])
}

fn indented(text: Str) -> Text { text.lines().map(line => "  {line}\n").join("") }
