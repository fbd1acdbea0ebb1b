// Reads whole charts on which an axis label runs onto a second line.
import ./readings { reading }

test "less or least may be right over the word that it turns around" {
  expect reading("""
    # Ann
           |  * Search
           |
           |
      less |            * Plugins
    useful |
           +----------------------
            easy              hard
    # Bob
      more |  * Search
    useful |
           |
      less |            * Plugins
    useful |
           +----------------------
            easy              hard
    # Cy
                    most
                  valuable
                     |
       * Search      |
                     |
    easy ------------+------------ hard
                     |
                     |   * Plugins
                     |
                   least
                  valuable
    # Di
    better
    |  * Search
    |
    |            * Plugins
    +--------------------------------------------------
                                                   less
                                                   easy
    """)
    == """
      Ann: Plugins 2/2; Search 1/1
      Bob: Plugins 2/2; Search 1/1
      Cy: Plugins 2/2; Search 1/1
      Di: Plugins 2/2; Search 1/1
      """
}
