// These tests run the real main on a simulated machine.
import server/scenarios { CommandResult, run_command, start_command }

const ann = """
  high benefit
  |  Search
  |
  |          Export     Sync
  |
  |                 Themes
  +--------------------------
  easy                   hard
  """

// Both of Bob's axes run backward, and he has left out Themes.
const bob = """
  worse  |  export
         |
         |         sync    search
  better +-----------------------
          hard               easy
  """

fn with_tool(scene: fn()) {
  scenarios.run(
    main,
    autostart: false,
    files: [("Ann.txt", ann), ("Bob.txt", bob), ("empty", ""), ("latin1", [0xe9])],
    scene,
  )
}

const comparison = """
  Combined chart
    high benefit
    ^
    |   * Search
    |
    |                                       * Sync
    |
    |               * Export
    |
    |                           * Themes
    |
    +------------------------------------------>
    low effort                       high effort

  Rankings (effort / benefit, where 1 is the easiest or the best)
    Idea    Team   Ann    Bob
    Search  1 / 1  1 / 1  1 / 1
    Export  2 / 3  2 / 2  3 / 3
    Sync    4 / 2  4 / 2  2 / 1
    Themes  3 / 4  3 / 4  -

  Sharpest disagreements
    Export, on effort (1 clash)
      Ann has it easier than Sync; Bob has it harder

  Easier and better, say all
    Search beats Export

  Easier and better, say all who placed both
    Search beats Themes (only Ann voted)
    Export beats Themes (only Ann voted)

  """

test "compares charts from files, or from standard input" with scenarios {
  with_tool(() => {
    expected = CommandResult { stdout: comparison }
    expect run_command("Ann.txt Bob.txt") == expected
    expect run_command("", input: "# Ann\n{ann}\n# Bob\n{bob}") == expected
    expect run_command("Ann.txt -", input: "# Bob\n{bob}") == expected
  })
}

test "--top limits the disagreements, and says how many are left" with scenarios {
  with_tool(() => {
    expect run_command("--top 0 Ann.txt Bob.txt").stdout
      .contains("Sharpest disagreements\n  (1 more, which --top 1 shows)\n")
    expect run_command("--top -1 Ann.txt").exit_code == 2
  })
}

test "warnings go to standard error" with scenarios {
  with_tool(() => {
    outcome = run_command("", input: "{ann}\nTODO")
    expect outcome.exit_code == 0
    expect outcome.stderr
      == "quadrants: warning: stdin:9:1: \"TODO\" is outside the chart, and is left out\n"
  })
}

test "a person's name can't send commands to the terminal" with scenarios {
  with_tool(() => {
    outcome = run_command("Bob.txt -", input: "# Ann\u{1b}[2J\n{ann}")
    expect outcome.exit_code == 0 and not outcome.stdout.has(0x1b)
  })
}

test "nothing is printed unless every chart can be read" with scenarios {
  with_tool(() => {
    expect run_command("Ann.txt empty") == CommandResult {
      exit_code: 1,
      stderr: "quadrants: empty:1:1: there's no chart here: draw an axis of | and an axis of - that meet\n",
    }

    expect run_command("latin1")
      == CommandResult { exit_code: 1, stderr: "quadrants: latin1: the text isn't UTF-8\n" }
    expect run_command("Ann.txt x")
      == CommandResult { exit_code: 2, stderr: "quadrants: \"x\": no such file or folder\n" }
  })
}

test "a reader that goes away ends the tool with 141" with scenarios {
  with_tool(() => {
    process = start_command("Ann.txt")
    process.close_output()
    expect process.wait_for_exit(1m) == 141
  })
}

test "an entry that isn't placed adds only a warning" with scenarios {
  input = """
    # Ann
    high value
    |   A
    |            B
    +-------------------------------------
     easy                           hard
    Legend:
    A = B
    B = Search
    C = Plugins
    D = Webhooks
    # Bob
    high value
    |   * Search
    |            * Plugins
    |                        * A
    +-------------------------------------
     easy                           hard

    """
  stdout = """
    Combined chart
      high benefit
      ^
      |   * B
      |
      |               * Search
      |
      |                           * Plugins
      |
      |                                       * A
      |
      +------------------------------------------>
      low effort                       high effort

    Rankings (effort / benefit, where 1 is the easiest or the best)
      Idea     Team   Ann    Bob
      B        1 / 1  1 / 1  -
      Search   2 / 2  2 / 2  1 / 1
      Plugins  3 / 3  -      2 / 2
      A        4 / 4  -      3 / 3

    Sharpest disagreements
      None.

    Easier and better, say all
      None.

    Easier and better, say all who placed both
      Search beats A and Plugins (only Bob voted)
      B beats Search (only Ann voted)
      Plugins beats A (only Bob voted)

    """
  stderr = """
    quadrants: warning: stdin:10:1: the entry for "Plugins" is unused, since "C" isn't placed on the chart
    quadrants: warning: stdin:11:1: the entry for "Webhooks" is unused, since "D" isn't placed on the chart

    """
  scenarios.run(main, autostart: false, () => {
    expect run_command("", input: input) == CommandResult { stdout, stderr }
  })
}

test "there's no report if a legend can't be read" with scenarios {
  input = """
    # Ann
    high value
    |   A
    |                  B
    +-------------------------------------
     easy                           hard
    Legend:
    A = Search
    B Plugins

    """
  stderr = """
    quadrants: stdin:9:1: this entry has no "=": write it as in "A = Search"

    """
  scenarios.run(main, autostart: false, () => {
    expect run_command("", input: input) == CommandResult { exit_code: 1, stderr }
  })
}

test "numbers stand for ideas, even beside an axis" with scenarios {
  input = """
    # Ann
      Value
    4 |
      |     1
      |                    2
      |           4
      |                           3
    1 |
      +--------------------------------
         1                          4
                   Effort
    Legend:
    1 = Search
    2 = Export
    3 = Plugins
    4 = Benefits
    # Bob
                  Value
                    ^
        1           |
                    |       2
                    |
      --------------+--------------> Effort
            4       |           3
                    |
                    |
    Legend:
    1 = Search
    2 = Export
    3 = Plugins
    4 = Benefits

    """
  stdout = """
    Combined chart
      high benefit
      ^
      |   * Search
      |
      |                           * Export
      |
      |               * Benefits
      |
      |                                       * Plugins
      |
      +------------------------------------------>
      low effort                       high effort

    Rankings (effort / benefit, where 1 is the easiest or the best)
      Idea      Team   Ann    Bob
      Search    1 / 1  1 / 1  1 / 1
      Export    3 / 2  3 / 2  3 / 2
      Benefits  2 / 3  2 / 3  2 / 3
      Plugins   4 / 4  4 / 4  4 / 3

    Sharpest disagreements
      None.

    Easier and better, say all
      Search beats Benefits, Export and Plugins
      Export beats Plugins

    """
  scenarios.run(main, autostart: false, () => {
    expect run_command("", input: input) == CommandResult { stdout }
  })
}

test "two names for one idea are refused" with scenarios {
  ideas = """
    Single sign-on = SSO = Okta login

    """
  input = """
    # Ann
    high value
    |   * SSO
    |                  * K
    +-------------------------------------
     easy                           hard
    Legend:
    K = Okta login

    """
  stderr = """
    quadrants: stdin:4:22: "Single sign-on" is on Ann's chart twice

    """
  scenarios.run(main, autostart: false, files: [("ideas.txt", ideas)], () => {
    expect run_command("--ideas ideas.txt", input: input) == CommandResult { exit_code: 1, stderr }
  })
}

test "a wording that's on two lines of the list is refused" with scenarios {
  ideas = """
    CSV export = Export
    Search
    PDF export = export

    """
  input = """
    # Ann
    high value
    |   * Search
    |                  * CSV export
    +-------------------------------------
     easy                           hard

    """
  stderr = """
    quadrants: ideas.txt:3:14: "export" is in the list twice: it's also on line 1

    """
  scenarios.run(main, autostart: false, files: [("ideas.txt", ideas)], () => {
    expect run_command("--ideas ideas.txt", input: input) == CommandResult { exit_code: 1, stderr }
  })
}

test "the list has to be a file of UTF-8, though it may be empty" with scenarios {
  with_tool(() => {
    expect run_command("--ideas latin1 Ann.txt")
      == CommandResult { exit_code: 1, stderr: "quadrants: latin1: the text isn't UTF-8\n" }
    expect run_command("--ideas x Ann.txt")
      == CommandResult { exit_code: 2, stderr: "quadrants: \"x\": no such file or folder\n" }
    outcome = run_command("--ideas empty Ann.txt Bob.txt")
    expect outcome.exit_code == 0 and outcome.stdout == comparison
    expect outcome.stderr.count("unlisted") == 7
  })
}

test "the list lines up wordings, and the report ends with what nobody placed" with scenarios {
  ideas = """
    Webhooks
    Search
    Single sign-on = SSO = Okta login

    CSV export = Export to CSV
    Audit log = History

    """
  anns = """
    high value
    |  * search
    |            * export to csv
    |                        * SSO
    +-------------------------------------
     easy                           hard

    """
  bobs = """
    high value
    |  * Search
    |                        * CSV export
    |            * K
    +-------------------------------------
     easy                           hard
    Legend:
    K = Okta login

    """
  stdout = """
    Combined chart
      high benefit
      ^
      |   * Search
      |
      |               * CSV export
      |
      |               * Single sign-on
      |
      +---------------------------->
      low effort         high effort

    Rankings (effort / benefit, where 1 is the easiest or the best)
      Idea            Team   Ann    Bob
      Search          1 / 1  1 / 1  1 / 1
      CSV export      2 / 2  2 / 2  3 / 2
      Single sign-on  2 / 3  3 / 3  2 / 3

    Sharpest disagreements
      CSV export, on effort (1 clash)
        Ann has it easier than Single sign-on; Bob has it harder

    Easier and better, say all
      Search beats CSV export and Single sign-on

    Nobody placed
      Webhooks
      Audit log

    """
  scenarios.run(
    main,
    autostart: false,
    files: [("ideas.txt", ideas), ("Ann.txt", anns), ("Bob.txt", bobs)],
    () => {
      expect run_command("--ideas ideas.txt Ann.txt Bob.txt") == CommandResult { stdout }
    },
  )
}

test "each chart's letters stand for its own ideas, even one right above another" with scenarios {
  input = """
    # Ann
    high value
    |   A
    |            B
    |            C
    +-------------------------------------
     easy                           hard

    Legend:
    A = Search
    B = Single sign-on
    C = Plugins
    # Bob
    high value
    |   B
    |                        A
    |            C
    +-------------------------------------
     easy                           hard
      legend:
      a = Plugins

      b = Search
      c = Single sign-on
    # Cy
    high value
    |   * Search
    |            * Single sign-on
    |                        * Plugins
    +-------------------------------------
     easy                           hard

    """
  stdout = """
    Combined chart
      high benefit
      ^
      |   * Search
      |
      |               * Single sign-on
      |
      |                           * Plugins
      |
      +------------------------------>
      low effort           high effort

    Rankings (effort / benefit, where 1 is the easiest or the best)
      Idea            Team   Ann    Bob    Cy
      Search          1 / 1  1 / 1  1 / 1  1 / 1
      Single sign-on  2 / 2  2 / 2  2 / 3  2 / 2
      Plugins         3 / 3  2 / 3  3 / 2  3 / 3

    Sharpest disagreements
      Plugins, on benefit (2 clashes)
        Bob has it better than Single sign-on; Ann and Cy have it worse

    Easier and better, say all
      Search beats Plugins and Single sign-on

    """
  scenarios.run(main, autostart: false, () => {
    expect run_command("", input: input) == CommandResult { stdout }
  })
}

test "a wording wraps, and an unlisted idea still counts" with scenarios {
  ideas = """
    Search
    Single sign-on = Okta login

    """
  input = """
    # Ann
    high value
    |   Search
    |
    |              Okta
    |              Login
    |
    |                          Plugins
    |
    +-------------------------------------
     easy                           hard

    """
  stdout = """
    Combined chart
      high benefit
      ^
      |   * Search
      |
      |               * Single sign-on
      |
      |                           * Plugins
      |
      +------------------------------>
      low effort           high effort

    Rankings (effort / benefit, where 1 is the easiest or the best)
      Idea            Team   Ann
      Search          1 / 1  1 / 1
      Single sign-on  2 / 2  2 / 2
      Plugins         3 / 3  3 / 3

    Sharpest disagreements
      None.

    Easier and better, say all
      Search beats Plugins and Single sign-on
      Single sign-on beats Plugins

    """
  stderr = """
    quadrants: warning: stdin:8:28: "Plugins" is unlisted, but still counts

    """
  scenarios.run(main, autostart: false, files: [("ideas.txt", ideas)], () => {
    expect run_command("--ideas ideas.txt", input: input) == CommandResult { stdout, stderr }
  })
}

test "the ideas of a group with no marker stand at its middle" with scenarios {
  input = """
    # Ann
    high value
    |   A,B
    |
    |    C
    |                  D
    +-------------------------------------
     easy                           hard
    Legend:
    A = Search
    B = Export
    C = Dark mode
    D = Plugins
    # Bob
    high value
    |   * Search
    |          * Export
    |   * Dark mode
    |                  * Plugins
    +-------------------------------------
     easy                           hard

    """
  stdout = """
    Combined chart
      high benefit
      ^
      |   * Search
      |
      |               * Export
      |
      |   * Dark mode
      |
      |                           * Plugins
      |
      +------------------------------>
      low effort           high effort

    Rankings (effort / benefit, where 1 is the easiest or the best)
      Idea       Team   Ann    Bob
      Search     1 / 1  1 / 1  1 / 1
      Dark mode  1 / 3  1 / 3  1 / 3
      Export     3 / 2  1 / 1  3 / 2
      Plugins    4 / 4  4 / 4  4 / 4

    Sharpest disagreements
      None.

    Easier and better, say all
      Search beats Plugins
      Dark mode beats Plugins
      Export beats Plugins

    """
  scenarios.run(main, autostart: false, () => {
    expect run_command("", input: input) == CommandResult { stdout }
  })
}

test "a group may be made of the list's wordings" with scenarios {
  ideas = """
    Search
    Single sign-on = SSO
    CSV export = Export to CSV
    Plugins
    Audit log

    """
  input = """
    # Ann
    high value
    |   * Search
    |          * sso, Export to CSV
    |                        * Plugins
    +-------------------------------------
     easy                           hard

    """
  stdout = """
    Combined chart
      high benefit
      ^
      |   * Search
      |
      |               *
      |               |
      |               +-- CSV export
      |               +-- Single sign-on
      |
      |                           * Plugins
      |
      +------------------------------>
      low effort           high effort

    Rankings (effort / benefit, where 1 is the easiest or the best)
      Idea            Team   Ann
      Search          1 / 1  1 / 1
      CSV export      2 / 2  2 / 2
      Single sign-on  2 / 2  2 / 2
      Plugins         4 / 4  4 / 4

    Sharpest disagreements
      None.

    Easier and better, say all
      Search beats CSV export, Plugins and Single sign-on
      CSV export beats Plugins
      Single sign-on beats Plugins

    Nobody placed
      Audit log

    """
  scenarios.run(main, autostart: false, files: [("ideas.txt", ideas)], () => {
    expect run_command("--ideas ideas.txt", input: input) == CommandResult { stdout }
  })
}

test "a group's ideas share its leader line, and each may be unlisted" with scenarios {
  ideas = """
    Search
    Single sign-on = SSO
    Plugins

    """
  input = """
    # Ann
    high value
    |   *-------- K, Search,W
    |
    |        * Plugins
    +-------------------------------------
     easy                           hard
    Legend:
    K = SSO
    W = Webhooks

    """
  stdout = """
    Combined chart
      high benefit
      ^
      |   *
      |   |
      |   +-- Search
      |   +-- Single sign-on
      |   +-- Webhooks
      |
      |               * Plugins
      |
      +---------------------------->
      low effort         high effort

    Rankings (effort / benefit, where 1 is the easiest or the best)
      Idea            Team   Ann
      Search          1 / 1  1 / 1
      Single sign-on  1 / 1  1 / 1
      Webhooks        1 / 1  1 / 1
      Plugins         4 / 4  4 / 4

    Sharpest disagreements
      None.

    Easier and better, say all
      Search beats Plugins
      Single sign-on beats Plugins
      Webhooks beats Plugins

    """
  stderr = """
    quadrants: warning: stdin:3:25: "Webhooks" is unlisted, but still counts

    """
  scenarios.run(main, autostart: false, files: [("ideas.txt", ideas)], () => {
    expect run_command("--ideas ideas.txt", input: input) == CommandResult { stdout, stderr }
  })
}

test "a name with an unknown part is no group" with scenarios {
  input = """
    # Ann
    high value
    |   * B
    |          * A,Sync
    +-------------------------------------
     easy                           hard
    Legend:
    A = Export
    B = Search

    """
  stdout = """
    Combined chart
      high benefit
      ^
      |   * Search
      |
      |               * A,Sync
      |
      +---------------------------->
      low effort         high effort

    Rankings (effort / benefit, where 1 is the easiest or the best)
      Idea    Team   Ann
      Search  1 / 1  1 / 1
      A,Sync  2 / 2  2 / 2

    Sharpest disagreements
      None.

    Easier and better, say all
      Search beats A,Sync

    """
  stderr = """
    quadrants: warning: stdin:8:1: the entry for "Export" is unused, since "A" isn't placed on the chart

    """
  scenarios.run(main, autostart: false, () => {
    expect run_command("", input: input) == CommandResult { stdout, stderr }
  })
}

test "an idea that's in a group and by itself is refused" with scenarios {
  input = """
    # Ann
    high value
    |   A,B
    |
    |                  * Export
    +-------------------------------------
     easy                           hard
    Legend:
    A = Search
    B = Export

    """
  stderr = """
    quadrants: stdin:5:22: "Export" is on Ann's chart twice

    """
  scenarios.run(main, autostart: false, () => {
    expect run_command("", input: input) == CommandResult { exit_code: 1, stderr }
  })
}

test "a group of numbers is ideas, even beside an axis" with scenarios {
  input = """
    # Ann
                high value
                    |
                    |       3
                    |
          4         | 1,2
    hard -----------+------------ easy
                    |
                low value
    Legend:
    1 = Search
    2 = Export
    3 = Dark mode
    4 = Plugins

    """
  stdout = """
    Combined chart
      high benefit
      ^
      |   * Dark mode
      |
      |               *           * Plugins
      |               |
      |               +-- Export
      |               +-- Search
      |
      +------------------------------>
      low effort           high effort

    Rankings (effort / benefit, where 1 is the easiest or the best)
      Idea       Team   Ann
      Dark mode  1 / 1  1 / 1
      Export     2 / 2  2 / 2
      Search     2 / 2  2 / 2
      Plugins    4 / 2  4 / 2

    Sharpest disagreements
      None.

    Easier and better, say all
      Dark mode beats Export, Plugins and Search

    """
  scenarios.run(main, autostart: false, () => {
    expect run_command("", input: input) == CommandResult { stdout }
  })
}

test "a group doesn't wrap onto a left side" with scenarios {
  input = """
    # Ann
    high value
    |   * Search
    |          * A, B
    |            C
    +-------------------------------------
     easy                           hard
    Legend:
    A = Export
    B = Dark mode
    C = Plugins

    """
  stdout = """
    Combined chart
      high benefit
      ^
      |   * Search
      |
      |               *
      |               |
      |               +-- Dark mode
      |               +-- Export
      |
      |                           * Plugins
      |
      +------------------------------>
      low effort           high effort

    Rankings (effort / benefit, where 1 is the easiest or the best)
      Idea       Team   Ann
      Search     1 / 1  1 / 1
      Dark mode  2 / 2  2 / 2
      Export     2 / 2  2 / 2
      Plugins    4 / 4  4 / 4

    Sharpest disagreements
      None.

    Easier and better, say all
      Search beats Dark mode, Export and Plugins
      Dark mode beats Plugins
      Export beats Plugins

    """
  scenarios.run(main, autostart: false, () => {
    expect run_command("", input: input) == CommandResult { stdout }
  })
}
