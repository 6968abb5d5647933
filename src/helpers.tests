import server/scenarios { CommandResult, run_command }
import ./main

pub fn with_machine(scene: fn()) { scenarios.run(main.main, autostart: false, scene) }

pub fn with_ledger(scene: fn()) {
  with_machine(() => {
    expect run_command("init").exit_code == 0
    scene()
  })
}

// Returns what a command prints, and fails the test unless it succeeds quietly.
pub fn output_of(command: Str) -> Text {
  result = run_command(command)
  expect (result.exit_code, result.stderr) == (0, "")
  result.stdout
}

pub fn refusal(message: Str) -> CommandResult {
  CommandResult { exit_code: 1, stderr: "tieup: {message}\n" }
}
