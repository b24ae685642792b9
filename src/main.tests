// Runs the real main on a simulated machine, for the tests in end_to_end/. Their figures were
// worked out by hand, or come from the owner's cases.

import server/scenarios { CommandResult, run_command, write_file }
import ./fixtures { Rows, requests_header }

// Returns the name and text of each file in the farm's folder.
pub fn named_files(rows: Rows) -> List<(Text, Text)> {
  texts = rows.files()
  [
    ("plantings.csv", texts.plantings),
    ("harvests.csv", texts.harvests),
    ("samples.csv", texts.samples),
    ("grades.csv", texts.grades),
    ("sizes.csv", texts.sizes),
    ("orders.csv", texts.orders),
  ]
}

// Plays a scene on a machine that has these records in the folder farm/.
pub fn with_farm(rows: Rows, scene: fn()) {
  texts = named_files(rows).map(((name, text)) => ("farm/{name}", text))
  files = texts.map(file => (file.0[..], file.1.bytes))
  scenarios.run(main, autostart: false, files: files, scene)
}

// Runs the outlook from 2027. `asking` has the rows of a file to pass as --requests.
pub fn run_on(rows: Rows, options: Str = "", asking: Str? = none) -> CommandResult {
  var command = "farm --from 2027 {options}", outcome = CommandResult {}
  with_farm(rows, () => {
    if asking is some(lines) {
      write_file("requests.csv", "{requests_header}\n{lines}")
      command += " --requests requests.csv"
    }

    outcome = run_command(command)
  })

  outcome
}

// Unless they're learned, growth is 1 and nothing is lost.
pub const one_plain_season = "--seasons 1 --assume-growth 1 --assume-loss 0"

pub fn success(output: Str) -> CommandResult { CommandResult { stdout: "{output}\n" } }

pub fn refusal(message: Str) -> CommandResult {
  CommandResult { exit_code: 1, stderr: "treecrop: {message}\n" }
}
