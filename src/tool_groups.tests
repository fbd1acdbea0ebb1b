// Runs the whole tool on charts that have a group, such as "A,B".
import server/scenarios { CommandResult }
import ./tool { outcome_of }

test "the ideas of a group with no marker stand at its middle" with scenarios {
  input = """
    # Ann
    high value
    |   A,B
    |
    |    C
    |                  D
    +-------------------------------------
     easy                           hard
    Legend:
    A = Search
    B = Export
    C = Dark mode
    D = Plugins
    # Bob
    high value
    |   * Search
    |          * Export
    |   * Dark mode
    |                  * Plugins
    +-------------------------------------
     easy                           hard

    """
  stdout = """
    Combined chart
      high benefit
      ^
      |   * Search
      |
      |               * Export
      |
      |   * Dark mode
      |
      |                           * Plugins
      |
      +------------------------------>
      low effort           high effort

    Rankings (effort / benefit, where 1 is the easiest or the best)
      Idea       Team   Ann    Bob
      Search     1 / 1  1 / 1  1 / 1
      Dark mode  1 / 3  1 / 3  1 / 3
      Export     3 / 2  1 / 1  3 / 2
      Plugins    4 / 4  4 / 4  4 / 4

    Sharpest disagreements
      None.

    Easier and better, say all
      Search beats Plugins
      Dark mode beats Plugins
      Export beats Plugins

    """
  expect outcome_of(input) == CommandResult { stdout }
}

test "a group may be made of the list's wordings" with scenarios {
  ideas = """
    Search
    Single sign-on = SSO
    CSV export = Export to CSV
    Plugins
    Audit log

    """
  input = """
    # Ann
    high value
    |   * Search
    |          * sso, Export to CSV
    |                        * Plugins
    +-------------------------------------
     easy                           hard

    """
  stdout = """
    Combined chart
      high benefit
      ^
      |   * Search
      |
      |               *
      |               |
      |               +-- CSV export
      |               +-- Single sign-on
      |
      |                           * Plugins
      |
      +------------------------------>
      low effort           high effort

    Rankings (effort / benefit, where 1 is the easiest or the best)
      Idea            Team   Ann
      Search          1 / 1  1 / 1
      CSV export      2 / 2  2 / 2
      Single sign-on  2 / 2  2 / 2
      Plugins         4 / 4  4 / 4

    Sharpest disagreements
      None.

    Easier and better, say all
      Search beats CSV export, Plugins and Single sign-on
      CSV export beats Plugins
      Single sign-on beats Plugins

    Nobody placed
      Audit log

    """
  expect outcome_of(input, ideas) == CommandResult { stdout }
}

test "a group's ideas share its leader line, and each may be unlisted" with scenarios {
  ideas = """
    Search
    Single sign-on = SSO
    Plugins

    """
  input = """
    # Ann
    high value
    |   *-------- K, Search,W
    |
    |        * Plugins
    +-------------------------------------
     easy                           hard
    Legend:
    K = SSO
    W = Webhooks

    """
  stdout = """
    Combined chart
      high benefit
      ^
      |   *
      |   |
      |   +-- Search
      |   +-- Single sign-on
      |   +-- Webhooks
      |
      |               * Plugins
      |
      +---------------------------->
      low effort         high effort

    Rankings (effort / benefit, where 1 is the easiest or the best)
      Idea            Team   Ann
      Search          1 / 1  1 / 1
      Single sign-on  1 / 1  1 / 1
      Webhooks        1 / 1  1 / 1
      Plugins         4 / 4  4 / 4

    Sharpest disagreements
      None.

    Easier and better, say all
      Search beats Plugins
      Single sign-on beats Plugins
      Webhooks beats Plugins

    """
  stderr = "quadrants: warning: stdin:3:25: \"Webhooks\" is unlisted, but still counts\n"
  expect outcome_of(input, ideas) == CommandResult { stdout, stderr }
}

test "a name with an unknown part is no group" with scenarios {
  input = """
    # Ann
    high value
    |   * B
    |          * A,Sync
    +-------------------------------------
     easy                           hard
    Legend:
    A = Export
    B = Search

    """
  stdout = """
    Combined chart
      high benefit
      ^
      |   * Search
      |
      |               * A,Sync
      |
      +---------------------------->
      low effort         high effort

    Rankings (effort / benefit, where 1 is the easiest or the best)
      Idea    Team   Ann
      Search  1 / 1  1 / 1
      A,Sync  2 / 2  2 / 2

    Sharpest disagreements
      None.

    Easier and better, say all
      Search beats A,Sync

    """
  stderr = "quadrants: warning: stdin:8:1: the entry for \"Export\" is unused, since \"A\" isn't placed on the chart\n"
  expect outcome_of(input) == CommandResult { stdout, stderr }
}

test "an idea that's in a group and by itself is refused" with scenarios {
  input = """
    # Ann
    high value
    |   A,B
    |
    |                  * Export
    +-------------------------------------
     easy                           hard
    Legend:
    A = Search
    B = Export

    """
  stderr = "quadrants: stdin:5:22: \"Export\" is on Ann's chart twice\n"
  expect outcome_of(input) == CommandResult { exit_code: 1, stderr }
}

test "a group of numbers is ideas, even beside an axis" with scenarios {
  input = """
    # Ann
                high value
                    |
                    |       3
                    |
          4         | 1,2
    hard -----------+------------ easy
                    |
                low value
    Legend:
    1 = Search
    2 = Export
    3 = Dark mode
    4 = Plugins

    """
  stdout = """
    Combined chart
      high benefit
      ^
      |   * Dark mode
      |
      |               *           * Plugins
      |               |
      |               +-- Export
      |               +-- Search
      |
      +------------------------------>
      low effort           high effort

    Rankings (effort / benefit, where 1 is the easiest or the best)
      Idea       Team   Ann
      Dark mode  1 / 1  1 / 1
      Export     2 / 2  2 / 2
      Search     2 / 2  2 / 2
      Plugins    4 / 2  4 / 2

    Sharpest disagreements
      None.

    Easier and better, say all
      Dark mode beats Export, Plugins and Search

    """
  expect outcome_of(input) == CommandResult { stdout }
}

test "a group doesn't wrap onto a left side" with scenarios {
  input = """
    # Ann
    high value
    |   * Search
    |          * A, B
    |            C
    +-------------------------------------
     easy                           hard
    Legend:
    A = Export
    B = Dark mode
    C = Plugins

    """
  stdout = """
    Combined chart
      high benefit
      ^
      |   * Search
      |
      |               *
      |               |
      |               +-- Dark mode
      |               +-- Export
      |
      |                           * Plugins
      |
      +------------------------------>
      low effort           high effort

    Rankings (effort / benefit, where 1 is the easiest or the best)
      Idea       Team   Ann
      Search     1 / 1  1 / 1
      Dark mode  2 / 2  2 / 2
      Export     2 / 2  2 / 2
      Plugins    4 / 4  4 / 4

    Sharpest disagreements
      None.

    Easier and better, say all
      Search beats Dark mode, Export and Plugins
      Dark mode beats Plugins
      Export beats Plugins

    """
  expect outcome_of(input) == CommandResult { stdout }
}
