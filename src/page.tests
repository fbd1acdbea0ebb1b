// Reads whole charts on which a label might be an idea.
import ./readings { reading }

const as_label = "is taken as a label: give it a marker if it's an idea"

test "an axis word inside an L gets a warning" {
  expect reading("""
    # Ann
    high value
    |
    | Benefits
    |
    |         Search
    |
    |                      Plugins
    |
    +-------------------------------------
     easy                           hard
    """)
    == "Ann: Plugins 2/2; Search 1/1\nteam:4:3: \"Benefits\" {as_label}"
}
