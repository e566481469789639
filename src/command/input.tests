// Reading the game and the options.
import server/scenarios { CommandResult, run_command, write_file }
import ../main { refusal, with_tool }
import ../samples { tiny_game, tiny_report }

test "a game is read from a file or from standard input" with scenarios {
  with_tool(() => {
    expect run_command("tiny") == CommandResult { stdout: tiny_report }
    expect run_command("-", input: tiny_game) == run_command("tiny")
  })
}

test "a game that can't be read is refused" with scenarios {
  with_tool(() => {
    expect run_command("x") == refusal(2, "\"x\": no such file or folder")
    expect run_command("-", input: "\npile cones") == refusal(1, "line 2: write 'pile NAME NUMBER'")
    expect run_command("-", input: "pile cones 1")
      == refusal(1, "the game needs a line such as 'storm rain 6'")

    write_file("binary", [u8(0xff)])
    expect run_command("binary") == refusal(1, "save the game as plain UTF-8 text")
  })
}

test "a wrong option is refused" with scenarios {
  with_tool(() => {
    expect run_command(each("", "tiny --turns 0", "tiny --children sleepy")).exit_code == 2
    expect run_command("tiny --target {each("101", "-1", "5 --ledger", "5 --top 0")}").exit_code
      == 2
  })
}

test "an option is refused without the one that it needs" with scenarios {
  (options, message) = each(
    ("--plan 2", "--plan needs --target"),
    ("--target 50 --save tuned", "--save needs --plan"),
    ("--keep rain", "--keep needs --target"),
    ("--keep-die", "--keep-die needs --target"),
    ("--even", "--even needs --target"),
    ("--longest 5", "--longest needs --target"),
  )
  with_tool(() => {
    result = run_command("tiny {options}")
    expect result.exit_code == 2 and result.stdout.is_empty() and result.stderr.contains(message)
  })
}

test "a have line that counts too few of a shared object is pointed out" with scenarios {
  game = """
    # Our game.
    pile cones 4 using stones
    storm rain 3 using stones

    face gather cones
    face advance rain
    have 6 stones

    """

  with_tool(() => {
    expect run_command("-", input: game) == refusal(1, "line 7: the game needs 7 stones, not 6")
  })
}
