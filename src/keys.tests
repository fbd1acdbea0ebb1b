// Reads whole charts that have a key apart from its title, such as "5 = hard".
import ./readings { reading }

test "a key may be on a line of its own" {
  expect reading("""
    # Ann
      Impact
     (1 = low)
    5 |
      |  * Search
    3 |              * Export
      |                          * Rewrite
    1 |
      +------------------------------------
       easy                           hard
    """)
    == "Ann: Export 2/2; Rewrite 3/3; Search 1/1"
}

test "such a label goes by the axis's numbers if there are any, and otherwise labels an end" {
  expect reading("""
    # Ann
    high value
    |  * Search
    |
    |                                * Rewrite
    +-------------------------------------------
     1         2         3         4         5
     Effort
     5 = hard
    # Bob
    high value
    |                                * Search
    |
    |  * Rewrite
    +-------------------------------------------
     5 = hard                         1 = easy
    """)
    == "Ann: Rewrite 2/2; Search 1/1\nBob: Rewrite 2/2; Search 1/1"
}
