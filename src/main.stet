// condo-votes ROLL BYLAWS MEETING
import cli
import io
import json
import system
import ./arrears { Charge, read_ledger }
import ./audit
import ./bylaws { Bylaws, Mismatch, read_bylaws }
import ./csv_rows { BadLine }
import ./meeting { BadMotion, read_agenda }
import ./names { People }
import ./proxies { read_proxies }
import ./records { Records }
import ./report
import ./roll { Roll, read_roll }
import ./strangers { check_strangers, contests_a_proxy }
import ./threshold { weight_text }

// Counts a meeting's votes exactly, and compares the outcomes with the older count's.
data Options {
  roll: cli.File,     // the owner roll, in CSV
  bylaws: cli.File,   // the voting rules, in JSON
  meeting: cli.File,  // a folder with agenda.json, ballots.csv, proxies.csv and any arrears.csv
}

Options is cli.Cli { roll as "ROLL", bylaws as "BYLAWS", meeting as "MEETING" }

fn Options.ballots(self) -> Path { "{@meeting.path()}/ballots.csv" }

// No report counts a stand-in's ballot for a unit that has a stranger's ballot on the same motion.
claim before report.write(records, found) {
  every finding in found.findings {
    every ballot in finding.motion.ballots { not contests_a_proxy(ballot, finding, records) }
  }
}

// No report is printed from a roll that disagrees with the bylaws' buildings or total.
claim before report.write(records, _) { records.bylaws.agree_with(records.roll) }

type Failure { message: Text }

// Puts a file's name in front of whatever `step` finds wrong with it.
fn in_file<T: Owned>(
  path: Path,
  step: fn() -> T fails BadLine | BadMotion | io.Error | json.Error,
) -> T {
  step() catch e {
    message: Text = match e {
      io.Error(error) => "{error.unquoted()}"
      json.Error(error) => "{path}: {error}"
      BadLine(bad) => "{path}: line {bad.line}: {bad.reason}"
      BadMotion(bad) => "{path}: motion {bad.id}: {bad.reason}"
    }

    fail Failure { message }
  }
}

fn load<T: Owned>(path: Path, parse: fn(Str) -> T fails BadLine | BadMotion | json.Error) -> T {
  in_file(path, () => parse(io.read_text(path)))
}

fn load_records(options: Options) -> Records {
  var people = People()
  folder = options.meeting.path()
  units = load(options.roll.path(), text => read_roll(text, edit people))
  rules = load(options.bylaws.path(), text => read_bylaws(text))
  if rules.mismatch(units) is some(mismatch) {
    fail Failure { message: mismatch_text(mismatch, options.roll.path(), options.bylaws.path()) }
  }

  on_file = load("{folder}/proxies.csv", text => read_proxies(text, units, edit people))
  var held = load("{folder}/agenda.json", text => read_agenda(text, units, rules))
  load(options.ballots(), text => held.read_ballots(text, units, edit people))
  ledger = load_ledger(options, units, rules)
  Records { roll: units, bylaws: rules, meeting: held, proxies: on_file, ledger }
}

// A rule without a ledger, or a ledger without a rule, would let every unit vote unnoticed.
fn load_ledger(options: Options, units: Roll, rules: Bylaws) -> List<Charge> {
  path: Path = "{options.meeting.path()}/arrears.csv"
  if rules.arrears is not none { return load(path, text => read_ledger(text, units)) }

  if in_file(path, () => io.exists(path)) {
    fail Failure {
      message: "{path}: there's a ledger, but {options.bylaws.path()} has no rule on arrears",
    }
  }

  []
}

// This names both files, since the slip could be in either.
fn mismatch_text(mismatch: Mismatch, roll_file: Path, bylaws_file: Path) -> Text {
  match mismatch {
    :unlisted_building(name, line) =>
      "{roll_file}: line {line}: building {name} isn't listed in {bylaws_file}"
    :empty_building(name) => "{roll_file}: building {name} has no unit, but {bylaws_file} lists it"
    :total(on_roll, in_bylaws) => "{roll_file}: the shares add up to {weight_text(on_roll)}, "
      + "but {bylaws_file} gives a total of {weight_text(in_bylaws)}"
  }
}

fn run(options: Options) {
  // What's printed is the report on the findings for the records that were read.
  claim before audit.examine(examined) {
    last load_records(options) returned loaded and identical(loaded, examined)
  }

  claim before report.write(described, written) {
    last audit.examine(examined) returned answer
      and identical(examined, described)
      and identical(answer, written)
  }

  claim before io.write_stdout(printed) {
    last report.write returned text and printed == text.bytes
  }

  // It succeeds only if that report, and nothing else, was printed in full.
  claim if succeeds {
    last report.write returned text and io.printed() == text.bytes
  }

  records = load_records(options)
  found = audit.examine(records)
  in_file(options.ballots(), () => check_strangers(records, found.findings))
  io.write_stdout(report.write(records, found)) catch e {
    fail Failure { message: "the report is incomplete: {e}" }
  }
}

fn main() -> u8 {
  options = cli.read<Options>("condo-votes") catch e { return cli.report(e) }
  run(options) catch failure {
    return io.report(1, "condo-votes: {system.unquoted_line(failure.message)}")
  }

  0
}
