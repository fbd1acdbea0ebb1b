// Reads whole charts that are dated or signed.
import ./readings { reading }

test "a date is no label" {
  expect reading("""
    # Ann
    Value
    ^
    |  * Search
    |
    |            * Plugins
    +------------------------> Effort

    2026-12-03
    # Bob
    Value
    ^
    |  * Search
    |
    |            * Plugins
    +------------------------> Effort
    2026-12-03
    """)
    == """
      Ann: Plugins 2/2; Search 1/1
      Bob: Plugins 2/2; Search 1/1
      team:9:1: "2026-12-03" is outside the chart, and is left out
      team:17:1: "2026-12-03" is outside the chart, and is left out
      """
}

test "a signature after a blank line is no label" {
  expect reading("""
    # Ann
    Value
    ^
    |  * Search
    |
    |            * Plugins
    +------------------------> Effort

    Best,
    Ann
    # Max
    Value
    ^
    |  * Search
    |
    |            * Plugins
    +------------------------> Effort

    Thanks,
    Max
    """)
    == """
      Ann: Plugins 2/2; Search 1/1
      Max: Plugins 2/2; Search 1/1
      team:9:1: "Best," is outside the chart, and is left out
      team:10:1: "Ann" is outside the chart, and is left out
      team:19:1: "Thanks," is outside the chart, and is left out
      team:20:1: "Max" is outside the chart, and is left out
      """
}

test "other labels after a blank line still count" {
  expect reading("""
    # Ann
    better
    |                          * Search
    |
    |  * Plugins
    +--------------------------------------------------

     hard                                         easy

    Max
    # Bob
    better
    |                          * Search
    |
    |  * Plugins
    +--------------------------------------------------

                     <-- harder
    """)
    == """
      Ann: Plugins 2/2; Search 1/1
      Bob: Plugins 2/2; Search 1/1
      team:10:1: "Max" is outside the chart, and is left out
      """
}
