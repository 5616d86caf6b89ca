// Runs the real main on a simulated machine, for the tests of any module.
import server/scenarios { CommandResult, read_file, remove_file, run_command, write_file }
import ./main
import ./model { Sample }

// The machine starts with two files, called `chip` and `trace`.
pub fn with_inputs(chip_file: [u8], trace_file: [u8], scene: fn()) {
  scenarios.run(
    main.main,
    autostart: false,
    files: [("chip", chip_file), ("trace", trace_file)],
    scene,
  )
}

pub fn with_sample(sample: Sample, scene: fn()) {
  with_inputs(sample.chip_file(), sample.trace_file(), scene)
}

// The picture goes to out.svg.
pub fn residency(options: Str = "", inputs: Str = "chip trace") -> CommandResult {
  run_command("{inputs} {options} --out out.svg")
}

pub data Answer { report: Text, picture: Text }

// The report's lines, with their indentation, and one space between their columns.
pub fn Answer.unpadded_lines(self) -> List<Text> {
  @report.lines().map(line => line.trim_suffix(line.trim_start()) + line.words().list().join(" "))
}

// Expects the command to succeed with no message, and to replace an old picture.
pub fn answer(options: Str = "") -> Answer {
  write_file("out.svg", "old")
  outcome = residency(options)
  picture = read_file("out.svg") else ""
  expect outcome.exit_code == 0 and outcome.stderr == "" and picture.starts_with("<svg ")
  Answer { report: outcome.stdout, picture }
}

// Expects the command to be refused, with no report, and returns its message. It's run twice, to
// see that it neither touches an old picture nor saves a new one.
pub fn refusal(exit_code: Int, options: Str = "", inputs: Str = "chip trace") -> Text {
  write_file("out.svg", "old")
  outcome = residency(options, inputs)
  expect outcome.exit_code == exit_code and outcome.stdout == "" and read_file("out.svg") == "old"

  remove_file("out.svg")
  expect residency(options, inputs) == outcome and read_file("out.svg") is none

  expect outcome.stderr.starts_with("residency: ") and outcome.stderr.ends_with("\n")
  outcome.stderr.trim_prefix("residency: ").trim_suffix("\n")
}
