// These tests run the real main on a simulated machine.
import server/scenarios { CommandResult, run_command, write_file }

const tiny_game = "pile cones 1\nstorm rain 2\nface gather cones\nface advance rain\n"

fn with_tool(scene: fn()) {
  scenarios.run(main, autostart: false, files: [("tiny", tiny_game)], scene)
}

fn refusal(exit_code: u8, message: Str) -> CommandResult {
  CommandResult { exit_code, stderr: "pinecone: {message}\n" }
}

test "a game is read from a file or from standard input" with scenarios {
  with_tool(() => {
    expect run_command("tiny").stdout == "pile cones: 1 piece\nstorm rain: 2 steps\n"
    expect run_command("-", input: tiny_game) == run_command("tiny")
  })
}

test "a game that can't be read is refused" with scenarios {
  with_tool(() => {
    expect run_command("x") == refusal(2, "\"x\": no such file or folder")
    expect run_command("-", input: "\npile cones") == refusal(1, "line 2: write 'pile NAME NUMBER'")
    expect run_command("-", input: "pile cones 1")
      == refusal(1, "the game needs a line such as 'storm rain 6'")

    write_file("binary", [u8(0xff)])
    expect run_command("binary") == refusal(1, "save the game as plain UTF-8 text")
  })
}
