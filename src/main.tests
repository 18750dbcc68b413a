// Runs the real main on a simulated machine. The tests that use these helpers are in command/.
import server/scenarios { CommandResult, run_command }
import ./inputs { Input, example }
import ./model { Model }
import ./samples

pub fn with_tool(scene: fn()) {
  scenarios.run(main, autostart: false, files: [("street.json", example.text)], scene)
}

pub fn run(command: Str, input: Input) -> CommandResult { run_command(command, input: input.text) }

pub fn run_settle(input: Street) -> CommandResult { run("--settle", samples.file_for(input)) }

pub fn refusal(exit_code: u8, message: Str) -> CommandResult {
  CommandResult { exit_code, stderr: "fair-shares: {message}\n" }
}

pub fn nobody_needs(features: [Str]) -> Text {
  "FEATURES THAT NOBODY NEEDS\n  {features.join("\n  ")}\n"
    + "  If one of these is meant to meet a need, give both the same name and run this again.\n"
}

// The sections go between the usual report and the list of subgroups, and change neither.
pub fn expect_settled(input: Input, sections: Str) {
  with_tool(() => {
    usual = run("", input).stdout
    subgroups = run("--subgroups", input).stdout.replace(usual, "")
    expect run("--settle", input) == CommandResult { stdout: "{usual}\n{sections}\n" }
    expect run("--subgroups --settle", input)
      == CommandResult { stdout: "{usual}\n{sections}\n{subgroups}" }
  })
}

// Returns what's printed on standard error.
pub fn expect_the_models_settlement(input: Street) -> Text {
  planned = Model(input)
  driven = planned.at_miles_driven()
  answer = run("--settle --subgroups", samples.file_for(input))
  if (planned.refusal() else driven.refusal_as_driven()) is some(message) {
    expect answer == refusal(1, ([message] + planned.unneeded_section()).join("\n"))
  } else if driven.refusal_of_refunds() is some(message) {
    expect answer == refusal(2, message)
  } else {
    lines = planned.report() + driven.settling_sections(input) + planned.subgroups_section()
    expect answer == CommandResult { stdout: lines.join("\n") + "\n" }
  }

  answer.stderr
}
