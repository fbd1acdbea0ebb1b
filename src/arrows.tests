// Reads whole charts that have arrows, which may be a label's or an idea's.
import ./readings { reading }

test "a leader line may be right under a label" {
  expect reading("""
    # Ann
    High impact
    5 |  * <-- Search
    3 |
    1 |            * Plugins
      +---------------------
       1     2     3     4
    # Bob
                  Value
                    ^
       * Search     |
                    |
    ----------------+----------------->
                    |           Effort
                    |          * <-- Plugins
    # Cy
    high benefit
    | Search --> *
    |
    |                  * Plugins
    +------------------------------
     easy                     hard
    """)
    == """
      Ann: Plugins 2/2; Search 1/1
      Bob: Plugins 2/2; Search 1/1
      Cy: Plugins 2/2; Search 1/1
      """
}
