// Runs the real main on a simulated machine. The tests that do so are in command/, by subject.
import server/scenarios { CommandResult }
import ./plain_report
import ./samples { tiny_game }

pub fn with_tool(scene: fn()) {
  scenarios.run(main, autostart: false, files: [("tiny", tiny_game)], scene)
}

pub fn refusal(exit_code: u8, message: Str) -> CommandResult {
  CommandResult { exit_code, stderr: "pinecone: {message}\n" }
}

// Returns the words for each change that's ranked, in alphabetical order.
pub fn changes_in(printed: Str) -> List<Text> {
  plain_report.cells(printed)
    .filter_map(line => line.cut('|').0.cut_text(". ").1.map(words => Text(words.trim())))
    .sorted()
}
