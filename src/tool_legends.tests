// Runs the whole tool on charts that have a legend, or come with the team's list.
import server/scenarios { CommandResult, run_command }
import ./tool { outcome_of, with_tool }

test "an entry that isn't placed adds only a warning" with scenarios {
  input = """
    # Ann
    high value
    |   A
    |            B
    +-------------------------------------
     easy                           hard
    Legend:
    A = B
    B = Search
    C = Plugins
    D = Webhooks
    # Bob
    high value
    |   * Search
    |            * Plugins
    |                        * A
    +-------------------------------------
     easy                           hard

    """
  stdout = """
    Combined chart
      high benefit
      ^
      |   * B
      |
      |               * Search
      |
      |                           * Plugins
      |
      |                                       * A
      |
      +------------------------------------------>
      low effort                       high effort

    Rankings (effort / benefit, where 1 is the easiest or the best)
      Idea     Team   Ann    Bob
      B        1 / 1  1 / 1  -
      Search   2 / 2  2 / 2  1 / 1
      Plugins  3 / 3  -      2 / 2
      A        4 / 4  -      3 / 3

    Sharpest disagreements
      None.

    Easier and better, say all
      None.

    Easier and better, say all who placed both
      Search beats A and Plugins (only Bob voted)
      B beats Search (only Ann voted)
      Plugins beats A (only Bob voted)

    """
  stderr = """
    quadrants: warning: stdin:10:1: the entry for "Plugins" is unused, since "C" isn't placed on the chart
    quadrants: warning: stdin:11:1: the entry for "Webhooks" is unused, since "D" isn't placed on the chart

    """
  expect outcome_of(input) == CommandResult { stdout, stderr }
}

test "there's no report if a legend can't be read" with scenarios {
  input = """
    # Ann
    high value
    |   A
    |                  B
    +-------------------------------------
     easy                           hard
    Legend:
    A = Search
    B Plugins

    """
  stderr = "quadrants: stdin:9:1: this entry has no \"=\": write it as in \"A = Search\"\n"
  expect outcome_of(input) == CommandResult { exit_code: 1, stderr }
}

test "numbers stand for ideas, even beside an axis" with scenarios {
  input = """
    # Ann
      Value
    4 |
      |     1
      |                    2
      |           4
      |                           3
    1 |
      +--------------------------------
         1                          4
                   Effort
    Legend:
    1 = Search
    2 = Export
    3 = Plugins
    4 = Benefits
    # Bob
                  Value
                    ^
        1           |
                    |       2
                    |
      --------------+--------------> Effort
            4       |           3
                    |
                    |
    Legend:
    1 = Search
    2 = Export
    3 = Plugins
    4 = Benefits

    """
  stdout = """
    Combined chart
      high benefit
      ^
      |   * Search
      |
      |                           * Export
      |
      |               * Benefits
      |
      |                                       * Plugins
      |
      +------------------------------------------>
      low effort                       high effort

    Rankings (effort / benefit, where 1 is the easiest or the best)
      Idea      Team   Ann    Bob
      Search    1 / 1  1 / 1  1 / 1
      Export    3 / 2  3 / 2  3 / 2
      Benefits  2 / 3  2 / 3  2 / 3
      Plugins   4 / 4  4 / 4  4 / 3

    Sharpest disagreements
      None.

    Easier and better, say all
      Search beats Benefits, Export and Plugins
      Export beats Plugins

    """
  expect outcome_of(input) == CommandResult { stdout }
}

test "two names for one idea are refused" with scenarios {
  ideas = "Single sign-on = SSO = Okta login\n"
  input = """
    # Ann
    high value
    |   * SSO
    |                  * K
    +-------------------------------------
     easy                           hard
    Legend:
    K = Okta login

    """
  stderr = "quadrants: stdin:4:22: \"Single sign-on\" is on Ann's chart twice\n"
  expect outcome_of(input, ideas) == CommandResult { exit_code: 1, stderr }
}

test "a wording that's on two lines of the list is refused" with scenarios {
  ideas = """
    CSV export = Export
    Search
    PDF export = export

    """
  input = """
    # Ann
    high value
    |   * Search
    |                  * CSV export
    +-------------------------------------
     easy                           hard

    """
  stderr = "quadrants: ideas.txt:3:14: \"export\" is in the list twice: it's also on line 1\n"
  expect outcome_of(input, ideas) == CommandResult { exit_code: 1, stderr }
}

test "the list lines up wordings, and the report ends with what nobody placed" with scenarios {
  ideas = """
    Webhooks
    Search
    Single sign-on = SSO = Okta login

    CSV export = Export to CSV
    Audit log = History

    """
  anns = """
    high value
    |  * search
    |            * export to csv
    |                        * SSO
    +-------------------------------------
     easy                           hard

    """
  bobs = """
    high value
    |  * Search
    |                        * CSV export
    |            * K
    +-------------------------------------
     easy                           hard
    Legend:
    K = Okta login

    """
  stdout = """
    Combined chart
      high benefit
      ^
      |   * Search
      |
      |               * CSV export
      |
      |               * Single sign-on
      |
      +---------------------------->
      low effort         high effort

    Rankings (effort / benefit, where 1 is the easiest or the best)
      Idea            Team   Ann    Bob
      Search          1 / 1  1 / 1  1 / 1
      CSV export      2 / 2  2 / 2  3 / 2
      Single sign-on  2 / 3  3 / 3  2 / 3

    Sharpest disagreements
      CSV export, on effort (1 clash)
        Ann has it easier than Single sign-on; Bob has it harder

    Easier and better, say all
      Search beats CSV export and Single sign-on

    Nobody placed
      Webhooks
      Audit log

    """
  with_tool([("ideas.txt", ideas), ("Ann.txt", anns), ("Bob.txt", bobs)], () => {
    expect run_command("--ideas ideas.txt Ann.txt Bob.txt") == CommandResult { stdout }
  })
}

test "each chart's letters stand for its own ideas, even one right above another" with scenarios {
  input = """
    # Ann
    high value
    |   A
    |            B
    |            C
    +-------------------------------------
     easy                           hard

    Legend:
    A = Search
    B = Single sign-on
    C = Plugins
    # Bob
    high value
    |   B
    |                        A
    |            C
    +-------------------------------------
     easy                           hard
      legend:
      a = Plugins

      b = Search
      c = Single sign-on
    # Cy
    high value
    |   * Search
    |            * Single sign-on
    |                        * Plugins
    +-------------------------------------
     easy                           hard

    """
  stdout = """
    Combined chart
      high benefit
      ^
      |   * Search
      |
      |               * Single sign-on
      |
      |                           * Plugins
      |
      +------------------------------>
      low effort           high effort

    Rankings (effort / benefit, where 1 is the easiest or the best)
      Idea            Team   Ann    Bob    Cy
      Search          1 / 1  1 / 1  1 / 1  1 / 1
      Single sign-on  2 / 2  2 / 2  2 / 3  2 / 2
      Plugins         3 / 3  2 / 3  3 / 2  3 / 3

    Sharpest disagreements
      Plugins, on benefit (2 clashes)
        Bob has it better than Single sign-on; Ann and Cy have it worse

    Easier and better, say all
      Search beats Plugins and Single sign-on

    """
  expect outcome_of(input) == CommandResult { stdout }
}

test "a wording wraps, and an unlisted idea still counts" with scenarios {
  ideas = """
    Search
    Single sign-on = Okta login

    """
  input = """
    # Ann
    high value
    |   Search
    |
    |              Okta
    |              Login
    |
    |                          Plugins
    |
    +-------------------------------------
     easy                           hard

    """
  stdout = """
    Combined chart
      high benefit
      ^
      |   * Search
      |
      |               * Single sign-on
      |
      |                           * Plugins
      |
      +------------------------------>
      low effort           high effort

    Rankings (effort / benefit, where 1 is the easiest or the best)
      Idea            Team   Ann
      Search          1 / 1  1 / 1
      Single sign-on  2 / 2  2 / 2
      Plugins         3 / 3  3 / 3

    Sharpest disagreements
      None.

    Easier and better, say all
      Search beats Plugins and Single sign-on
      Single sign-on beats Plugins

    """
  stderr = "quadrants: warning: stdin:8:28: \"Plugins\" is unlisted, but still counts\n"
  expect outcome_of(input, ideas) == CommandResult { stdout, stderr }
}
