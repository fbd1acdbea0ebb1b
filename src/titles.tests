// Reads whole charts that have a title where the two axes meet.
import ./readings { reading }

test "a title over a box's corner is the vertical axis's, with a warning" {
  expect reading("""
    # Ann
         Value
    high +------------------------------+
         |  * Search                    |
         |                              |
         |                   * SSO      |
         |                              |
         |        * Plugins             |
    low  +------------------------------+
         low                        high
    """)
    == """
      Ann: Plugins 2/3; Search 1/1; SSO 3/2
      team:2:6: "Value" is taken as the vertical axis's title, though it's beside both axes
      """
}
