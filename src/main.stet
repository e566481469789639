// pinecone GAME
//
// Exits with 1 for a mistake in the game, and with 2 for a wrong option or a file that can't be
// read.
import cli
import io
import system
import ./description { Mistake }

// Checks the description of a cooperative game.
data Options { file: cli.FileOrDash }

Options is cli.Cli { file as "GAME" }

fn run(options: Options) {
  bytes = io.reader_or_stdin(options.file.path()).read_all()
  text = bytes.utf8() else fail Mistake { line: none, message: "save the game as plain UTF-8 text" }
  for track in description.parse(text).tracks {
    Console.print("{track.kind.name} {track.name}: {track.size.with_noun(track.kind.piece)}")
  }
}

fn report_error(exit_code: u8, message: Str) -> u8 {
  io.report(exit_code, "pinecone: {system.unquoted_line(message)}")
}

fn main() -> u8 {
  options = cli.read<Options>("pinecone") catch error { return cli.report(error) }
  run(options) catch failure {
    return match failure {
      Mistake { line: some(line), message } => report_error(1, "line {line}: {message}")
      Mistake { line: none, message } => report_error(1, message)
      io.Error(error) => report_error(2, "{error}")
    }
  }

  0
}
