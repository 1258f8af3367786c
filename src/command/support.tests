// The tests in this folder run the whole command on a simulated machine, with a file for each
// subject. A test describes a meeting as a TestMeeting. To make a slip in a file, it amends that
// meeting's Files, or the sample's.
import json { Json }
import server/scenarios { CommandResult, run_command }
import ../bylaws { Bylaws, read_bylaws }
import ../fixtures { plain_bylaws }
import ../main

const roll_csv: Str = embed "../../sample/roll.csv"
const bylaws_json: Str = embed "../../sample/bylaws.json"
const agenda_json: Str = embed "../../sample/meeting/agenda.json"
const ballots_csv: Str = embed "../../sample/meeting/ballots.csv"
const proxies_csv: Str = embed "../../sample/meeting/proxies.csv"
const report_txt: Str = embed "../../sample/report.txt"

// A meeting on 2026-11-18. The lists of text are the rows of the CSV files, without their headers.
pub data TestMeeting {
  bylaws: Bylaws = plain_bylaws,
  roll: List<Text>,
  motions: List<Item> = [Item { id: "1", title: "Change the manager" }],
  proxies: List<Text> = [],
  ballots: List<Text>,
  ledger: List<Text>? = none,
}

pub data Item {
  id: Text,
  title: Text,
  kind: Text = "ordinary",
  buildings: List<Text>? = none,
  casting_vote: Text? = none,
}

data Agenda is Json { date: Text = "2026-11-18", motions: List<Item> }

pub fn TestMeeting.count(self) -> CommandResult { @files().count() }

pub fn TestMeeting.files(self) -> Files {
  var texts = Map<Text, Text>()
  texts["roll.csv"] = csv_text("unit,building,share,owners", @roll)
  texts["bylaws.json"] = json.encode(@bylaws)
  texts["m/agenda.json"] = json.encode(Agenda { motions: @motions })
  texts["m/proxies.csv"] = csv_text("unit,holder,signed_by,signed,revoked", @proxies)
  texts["m/ballots.csv"] = csv_text("motion,unit,voter,choice", @ballots)
  if @ledger is some(rows) {
    texts["m/arrears.csv"] = csv_text("unit,amount,due,paid", rows)
  }

  Files { texts }
}

fn csv_text(header: Str, rows: [Text]) -> Text { "{header}\n{rows.join("\n")}" }

// What's on the disk, by path.
pub data Files { texts: Map<Text, Text> }

pub fn Files.holding(take self, path: Str, text: Str) -> Files {
  var texts = take @texts
  texts[path] = text
  Files { texts }
}

pub fn Files.under(self, bylaws: Bylaws) -> Files { @holding("bylaws.json", json.encode(bylaws)) }

pub fn Files.amended(self, path: Str, from: Str, to: Str) -> Files {
  if not @texts[path].contains(from) { panic("{path} doesn't contain {from}") }
  @holding(path, @texts[path].replace(from, to))
}

pub fn Files.count(self) -> CommandResult { @run("roll.csv bylaws.json m") }

pub fn Files.run(self, arguments: Str) -> CommandResult {
  var result = CommandResult {}
  scenarios.run(main.main, autostart: false, () => {
    for path, text in @texts { scenarios.write_file(path, text) }
    result = run_command(arguments)
  })

  result
}

pub const sample = Files {
  texts: Map.of_pairs([
    ("roll.csv", roll_csv),
    ("bylaws.json", bylaws_json),
    ("m/agenda.json", agenda_json),
    ("m/ballots.csv", ballots_csv),
    ("m/proxies.csv", proxies_csv),
  ]),
}

pub fn sample_bylaws() -> Bylaws { read_bylaws(bylaws_json) }

pub const sample_result = CommandResult { stdout: report_txt }

pub fn reported(text: Str) -> CommandResult { CommandResult { stdout: "{text}\n" } }

pub fn stopped(message: Str) -> CommandResult {
  CommandResult { exit_code: 1, stderr: "condo-votes: {message}\n" }
}
