// Runs the whole tool on charts that have no legend, and checks all that it prints.
import server/scenarios { CommandResult, run_command }
import ./tool { outcome_of, with_tool }

test "a chart may be pasted from a chat, with a code fence, CR LF and box-drawing characters"
    with scenarios {
  input = """
    # Ann
    ```
          ┌──────────────────────────────┐
     high │                    * Search  │
          │                              │
    V     │                              │
    a     │                              │
    l     │          * Export            │
    u     │                              │
    e     │                              │
          │  * Plugins                   │
      low │                              │
          └──────────────────────────────┘
           low          Ease         high
    ```

    """
  stdout = """
    Combined chart
      high benefit
      ^
      |   * Search
      |
      |               * Export
      |
      |                           * Plugins
      |
      +------------------------------>
      low effort           high effort

    Rankings (effort / benefit, where 1 is the easiest or the best)
      Idea     Team   Ann
      Search   1 / 1  1 / 1
      Export   2 / 2  2 / 2
      Plugins  3 / 3  3 / 3

    Sharpest disagreements
      None.

    Easier and better, say all
      Search beats Export and Plugins
      Export beats Plugins

    """
  expect outcome_of(input.replace("\n", "\r\n")) == CommandResult { stdout }
}

test "leader lines may slant, bend and fork, and lead from a wrapped name" with scenarios {
  input = """
    # Ann
    high benefit
    |  *          .-- Export
    |   \\         |
    |    \\        *
    |     Search
    |                      *
    |  Notifi-             |
    |  cations ---*        +-- Plugins
    |                      +-- Themes
    |
    +-------------------------------------
     easy                           hard

    """
  stdout = """
    Combined chart
      high benefit
      ^
      |   * Search
      |
      |               * Export
      |
      |                           *
      |                           |
      |                           +-- Plugins
      |                           +-- Themes
      |
      |               * Notifications
      |
      +------------------------------>
      low effort           high effort

    Rankings (effort / benefit, where 1 is the easiest or the best)
      Idea           Team   Ann
      Search         1 / 1  1 / 1
      Export         2 / 2  2 / 2
      Plugins        4 / 3  4 / 3
      Themes         4 / 3  4 / 3
      Notifications  2 / 5  2 / 5

    Sharpest disagreements
      None.

    Easier and better, say all
      Search beats Export, Notifications, Plugins and Themes
      Export beats Plugins and Themes

    """
  expect outcome_of(input) == CommandResult { stdout }
}

test "--top keeps the sharpest disagreement, and counts the rest" with scenarios {
  input = """
    # Ann
    high benefit
    |  * Search
    |         * Export
    |                * Sync
    |                       * Themes
    +-------------------------------------
     easy                           hard
    # Bob
    high benefit
    |  * Themes
    |         * Search
    |                * Export
    |                       * Sync
    +-------------------------------------
     easy                           hard
    # Cy
    high benefit
    |                       * Search
    |                * Sync
    |         * Export
    +-------------------------------------
     hard                           easy

    """
  stdout = """
    Combined chart
      high benefit
      ^
      |   * Search
      |
      |               * Themes
      |
      |                           * Export
      |
      |                                       * Sync
      |
      +------------------------------------------>
      low effort                       high effort

    Rankings (effort / benefit, where 1 is the easiest or the best)
      Idea    Team   Ann    Bob    Cy
      Search  1 / 1  1 / 1  2 / 2  1 / 1
      Themes  2 / 2  4 / 4  1 / 1  -
      Export  3 / 3  2 / 2  3 / 3  3 / 3
      Sync    4 / 4  3 / 3  4 / 4  2 / 2

    Sharpest disagreements
      Export, on effort (3 clashes)
        Ann and Bob have it easier than Sync; Cy has it harder
        Ann has it easier than Themes; Bob has it harder
      (3 more, which --top 4 shows)

    Easier and better, say all
      Search beats Export and Sync

    """
  with_tool([], () => {
    expect run_command("--top 1", input: input) == CommandResult { stdout }
  })
}

test "names that differ by a typo stay two ideas, with a warning" with scenarios {
  input = """
    # Ann
    high benefit
    |  * Search
    |
    |             * Plugins
    +-------------------------------------
     easy                           hard
    # Bob
    high benefit
    |  * Serach
    |
    |             * Plugins
    +-------------------------------------
     easy                           hard

    """
  stdout = """
    Combined chart
      high benefit
      ^
      |   *
      |   |
      |   +-- Search
      |   +-- Serach
      |
      |               * Plugins
      |
      +---------------------------->
      low effort         high effort

    Rankings (effort / benefit, where 1 is the easiest or the best)
      Idea     Team   Ann    Bob
      Search   1 / 1  1 / 1  -
      Serach   1 / 1  -      1 / 1
      Plugins  3 / 3  2 / 2  2 / 2

    Sharpest disagreements
      None.

    Easier and better, say all
      None.

    Easier and better, say all who placed both
      Search beats Plugins (only Ann voted)
      Serach beats Plugins (only Bob voted)

    """
  stderr =
    "quadrants: warning: \"Search\" and \"Serach\" are taken as two ideas, though nobody has both\n"
  expect outcome_of(input) == CommandResult { stdout, stderr }
}

test "a title that names one scale and rates the other is passed over" with scenarios {
  input = """
    # Ann
    high benefit
    |                        * Search
    |
    |  * Plugins
    +-------------------------------------
     5       4       3       2       1
     Cost (lower is better)

    """
  stdout = """
    Combined chart
      high benefit
      ^
      |   * Search
      |
      |               * Plugins
      |
      +---------------------------->
      low effort         high effort

    Rankings (effort / benefit, where 1 is the easiest or the best)
      Idea     Team   Ann
      Search   1 / 1  1 / 1
      Plugins  2 / 2  2 / 2

    Sharpest disagreements
      None.

    Easier and better, say all
      Search beats Plugins

    """
  expect outcome_of(input) == CommandResult { stdout }
}

const two_ideas = """
  high benefit
  |  * Search
  |
  |             * Plugins
  +-------------------------------------
   easy                           hard

  """

test "a person can't have one chart in a file and another on standard input" with scenarios {
  stderr =
    "quadrants: stdin:2:1: ann already has a chart: give this one a heading such as \"# Name\"\n"
  with_tool([("Ann.txt", two_ideas)], () => {
    expect run_command("Ann.txt -", input: "# ann\n{two_ideas}")
      == CommandResult { exit_code: 1, stderr }
  })
}

test "there's no report if the labels contradict each other" with scenarios {
  stderr = "quadrants: stdin:7:33: the axis label \"easy\" contradicts the other labels\n"
  expect outcome_of("# Ann\n{two_ideas.replace("hard", "easy")}")
    == CommandResult { exit_code: 1, stderr }
}

test "there's no report if a later file is missing" with scenarios {
  stderr = "quadrants: \"Bob.txt\": no such file or folder\n"
  with_tool([("Ann.txt", two_ideas)], () => {
    expect run_command("Ann.txt Bob.txt") == CommandResult { exit_code: 2, stderr }
  })
}
