// Runs the whole command on a simulated machine, with files that a test gives row by row.
import server/scenarios { CommandResult, run_command }
import ./main

pub const stake_header = "stake,elevation_m"
pub const reading_header = "stake,date,exposed_m,snow_depth_m,snow_density_kg_m3,redrilled"
pub const header_with_rejected = "{reading_header},rejected"
pub const band_header = "bottom_m,top_m,area_km2"
pub const season_header = "date,end_of"

// Each list holds a file's rows, without its header.
pub data Files {
  stakes: List<Text> = ["A,2500"],
  reading_header: Text = reading_header,
  readings: List<Text>,
  band_header: Text = band_header,
  bands: List<Text> = ["2400,2600,1"],
  seasons: List<Text> = [],  // if there are any, the command is given --seasons
}

pub fn Files.run(self, options: Str) -> CommandResult {
  files: [(Str, [u8])] = [
    ("stakes.csv", file_text(stake_header, @stakes)),
    ("readings.csv", file_text(@reading_header, @readings)),
    ("bands.csv", file_text(@band_header, @bands)),
    ("seasons.csv", file_text(season_header, @seasons)),
  ]
  var arguments = "--stakes stakes.csv --readings readings.csv --bands bands.csv {options}"
  if not @seasons.is_empty() { arguments.add(" --seasons seasons.csv") }

  var outcome: CommandResult? = none
  scenarios.run(main.main, autostart: false, files: files, () => {
    outcome = run_command(arguments)
  })

  outcome else panic("the command was run")
}

pub fn Files.expect_report(self, options: Str, report: Str) {
  expect @run(options) == CommandResult { stdout: report }
}

pub fn Files.expect_total(self, options: Str, total: Str) {
  expect @run(options).stdout.contains("Glacier: {total} m w.e.")
}

pub fn Files.expect_refusal(self, options: Str, message: Str) {
  expect @run(options) == refusal(1, message)
}

pub fn refusal(exit_code: u8, message: Str) -> CommandResult {
  CommandResult { exit_code, stderr: "mass-balance: {message}\n" }
}

pub fn file_text(header: Str, rows: [Text]) -> Text { "{header}\n{rows.join("\n")}\n" }
