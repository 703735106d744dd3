// Runs the real main on a simulated machine. The tests that do so are in commands/.
import server/scenarios { CommandResult }

// Runs a test's commands on a machine that has those files.
pub fn with_files(files: [(Str, [u8])], scene: fn()) {
  scenarios.run(main, autostart: false, files: files, scene: scene)
}

// Returns the cells of a CSV, without its header.
pub fn rows_of(csv: Str) -> List<List<Text>> {
  csv.lines()[1..].map(line => line.split(',').map(cell => "{cell}"))
}

pub fn refusal(exit_code: Int, message: Str) -> CommandResult {
  CommandResult { exit_code, stderr: "recipe: {message}\n" }
}
