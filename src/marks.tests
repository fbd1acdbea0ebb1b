// Reads whole charts whose names have symbols in them.
import ./readings { reading }

test "a star or a plus on the end of a word is part of a name that follows its marker" {
  expect reading("""
    # Ann
    high value
    |  * 5* reviews
    |
    |              * A* routing
    |
    |                          * C++.NET
    +-------------------------------------
     easy                           hard
    """)
    == "Ann: 5* reviews 1/1; A* routing 2/2; C++.NET 3/3"
}

const advice =
  "are taken as two ideas: put them in brackets if they're one, or else two spaces apart"

test "two names with no gap between them get a warning" {
  expect reading("""
    # Ann
    high value
    |  * SELECT * support
    |
    |                          * Plugins
    +-------------------------------------
     easy                           hard
    """)
    == "Ann: Plugins 3/3; SELECT 1/1; support 2/1\nteam:3:6: \"SELECT\" and \"support\" {advice}"
}
