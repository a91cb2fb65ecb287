// Runs the real main on a simulated machine, for the tests that go through the command.
import server/scenarios { CommandResult }
import ./main

// Inside `scene`, each `run_command` runs the tool on a disk that starts with these files.
pub fn with_tool(files: [(Str, [u8])] = [], scene: fn()) {
  scenarios.run(main.main, autostart: false, files: files, scene)
}

// The tool's whole answer to bad input.
pub fn refusal(message: Str) -> CommandResult {
  CommandResult { exit_code: 2, stderr: "finality: {message}\n" }
}
