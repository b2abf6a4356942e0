// Helpers for the tests that run the real main on a simulated machine.
import server/scenarios { CommandResult, read_file }
import ./main

// The machine's only file is stars.csv. A test that needs labels or lines writes them itself.
pub fn with_stars(catalog: Str, scene: fn()) {
  scenarios.run(main.main, autostart: false, files: [("stars.csv", catalog)], scene)
}

pub fn text_of(path: Str) -> Text { read_file(path) else panic("{path} wasn't written") }
pub fn lines_of(path: Str) -> List<Text> { text_of(path).lines().map(line => "{line}") }

// The lines below the header.
pub fn rows_of(path: Str) -> List<Text> { lines_of(path)[1..] }

pub fn refusal(exit_code: u8, message: Str) -> CommandResult {
  CommandResult { exit_code, stderr: "starfit: {message}\n" }
}
