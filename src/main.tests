// Runs the whole tool, to test its options, its streams and its exit codes.
import server/scenarios { CommandResult, run_command, start_command }
import ./tool { with_tool }

const ann = """
  high benefit
  |  Search
  |
  |          Export     Sync
  |
  |                 Themes
  +--------------------------
  easy                   hard
  """

// Both of Bob's axes run backward, and he has left out Themes.
const bob = """
  worse  |  export
         |
         |         sync    search
  better +-----------------------
          hard               easy
  """

const files: List<(Str, [u8])> = [
  ("Ann.txt", ann),
  ("Bob.txt", bob),
  ("empty", ""),
  ("latin1", [0xe9]),
]

const comparison = """
  Combined chart
    high benefit
    ^
    |   * Search
    |
    |                                       * Sync
    |
    |               * Export
    |
    |                           * Themes
    |
    +------------------------------------------>
    low effort                       high effort

  Rankings (effort / benefit, where 1 is the easiest or the best)
    Idea    Team   Ann    Bob
    Search  1 / 1  1 / 1  1 / 1
    Export  2 / 3  2 / 2  3 / 3
    Sync    4 / 2  4 / 2  2 / 1
    Themes  3 / 4  3 / 4  -

  Sharpest disagreements
    Export, on effort (1 clash)
      Ann has it easier than Sync; Bob has it harder

  Easier and better, say all
    Search beats Export

  Easier and better, say all who placed both
    Search beats Themes (only Ann voted)
    Export beats Themes (only Ann voted)

  """

test "compares charts from files, or from standard input" with scenarios {
  with_tool(files, () => {
    expected = CommandResult { stdout: comparison }
    expect run_command("Ann.txt Bob.txt") == expected
    expect run_command("", input: "# Ann\n{ann}\n# Bob\n{bob}") == expected
    expect run_command("Ann.txt -", input: "# Bob\n{bob}") == expected
  })
}

test "--top limits the disagreements, and says how many are left" with scenarios {
  with_tool(files, () => {
    expect run_command("--top 0 Ann.txt Bob.txt").stdout
      .contains("Sharpest disagreements\n  (1 more, which --top 1 shows)\n")
    expect run_command("--top -1 Ann.txt").exit_code == 2
  })
}

test "warnings go to standard error" with scenarios {
  with_tool(files, () => {
    outcome = run_command("", input: "{ann}\nTODO")
    expect outcome.exit_code == 0
    expect outcome.stderr
      == "quadrants: warning: stdin:9:1: \"TODO\" is outside the chart, and is left out\n"
  })
}

test "a person's name can't send commands to the terminal" with scenarios {
  with_tool(files, () => {
    outcome = run_command("Bob.txt -", input: "# Ann\u{1b}[2J\n{ann}")
    expect outcome.exit_code == 0 and not outcome.stdout.has(0x1b)
  })
}

test "nothing is printed unless every chart can be read" with scenarios {
  with_tool(files, () => {
    expect run_command("Ann.txt empty") == CommandResult {
      exit_code: 1,
      stderr: "quadrants: empty:1:1: there's no chart here: draw an axis of | and an axis of - that meet\n",
    }

    expect run_command("latin1")
      == CommandResult { exit_code: 1, stderr: "quadrants: latin1: the text isn't UTF-8\n" }
    expect run_command("Ann.txt x")
      == CommandResult { exit_code: 2, stderr: "quadrants: \"x\": no such file or folder\n" }
  })
}

test "a reader that goes away ends the tool with 141" with scenarios {
  with_tool(files, () => {
    process = start_command("Ann.txt")
    process.close_output()
    expect process.wait_for_exit(1m) == 141
  })
}

test "the list has to be a file of UTF-8, though it may be empty" with scenarios {
  with_tool(files, () => {
    expect run_command("--ideas latin1 Ann.txt")
      == CommandResult { exit_code: 1, stderr: "quadrants: latin1: the text isn't UTF-8\n" }
    expect run_command("--ideas x Ann.txt")
      == CommandResult { exit_code: 2, stderr: "quadrants: \"x\": no such file or folder\n" }
    outcome = run_command("--ideas empty Ann.txt Bob.txt")
    expect outcome.exit_code == 0 and outcome.stdout == comparison
    expect outcome.stderr.count("unlisted") == 7
  })
}
