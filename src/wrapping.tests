// Reads whole charts on which a line of a name is a teammate's idea.
import ./readings { reading }

test "a name may wrap onto a teammate's idea" {
  expect reading("""
    # Ann
    high value
    |
    |                 * Plugins
    |
    |                           * Saved
    |                             search
    |
    +-------------------------------------
     easy                           hard
    # Bob
    high value
    |  * Search
    |
    |                 * Plugins
    +-------------------------------------
     easy                           hard
    """)
    == """
      Ann: Plugins 1/1; Saved search 2/2
      Bob: Plugins 2/2; Search 1/1
      team:6:31: "Saved search" is taken as one wrapped name
      """
}
