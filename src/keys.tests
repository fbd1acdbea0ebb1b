// Reads whole charts that have a key apart from its title, such as "5 = hard".
import ./board
import ./readings { in_words, leftward, ranks, ranks_of_l, reading, rightward }
import ./ruler { Drawing, Marking, Phrasing }

test "a key may be on a line of its own" {
  expect reading("""
    # Ann
      Impact
     (1 = low)
    5 |
      |  * Search
    3 |              * Export
      |                          * Rewrite
    1 |
      +------------------------------------
       easy                           hard
    """)
    == "Ann: Export 2/2; Rewrite 3/3; Search 1/1"
}

test "such a label goes by the axis's numbers if there are any, and otherwise labels an end" {
  expect reading("""
    # Ann
    high value
    |  * Search
    |
    |                                * Rewrite
    +-------------------------------------------
     1         2         3         4         5
     Effort
     5 = hard
    # Bob
    high value
    |                                * Search
    |
    |  * Rewrite
    +-------------------------------------------
     5 = hard                         1 = easy
    """)
    == "Ann: Rewrite 2/2; Search 1/1\nBob: Rewrite 2/2; Search 1/1"
}

const five_to_one = "5       4       3       2       1"

test "a key's own number marks no place" {
  legend = each("1 = low   3 = medium   5 = high", "1 = easy  3 = medium  5 = hard")
  expect ranks_of_l(five_to_one, title: "Effort\n{legend}") == leftward
}

test "a label that can't be compared with the numbers, or has none to go by, is for its end" {
  numbers = each("", "3", "1   9   3", "3 days      2 weeks", "3 points      8 points")
  key = if numbers.has('p') { "9 days = hard" } else { "9 = hard" }
  expect ranks_of_l(numbers, title: "Effort\n{key}") == leftward
}

test "a key by itself is refused if it contradicts the words" {
  expect ranks_of_l("1       3       5           easy", title: "5 = hard") fails board.Refusal {
    ..,
  }
}

test "on an axis of ease, a key's plain degree is of ease" {
  expect ranks_of_l("{five_to_one}\n{each("5 = high", "1 = hard", "1 = low ease")}", title: "Ease")
    == rightward
}

test "a label at each end of a box's edge is for that edge, though the other axis has numbers" {
  expect ranks("""
           5 +------------------------------+
             |  * Search                    |
           1 |                  * Rewrite   |
    5 = hard +------------------------------+ 1 = easy
    """)
    == leftward
}

test "so is a plain degree at each end of an axis" {
  expect ranks("""
             value
           5 |  * Search
             |
           1 |                  * Rewrite
    1 = high +------------------------------ 5 = low
    """)
    == leftward
}

// What's typed before the key's first half, between the halves, and after the second.
table Wording | before: Str | joint: Str | after: Str | is_number_first: Bool {
  plain       | ""          | " = "      | ""         | true
  bracketed   | "("         | " = "      | ")"        | true
  tight       | ""          | "="        | ""         | true
  worded      | ""          | " is "     | ""         | true
  turned      | "("         | ": "       | ")"        | false
}

type Number = Int where 0 <= it <= 10

test "a key with no title reads as words do, wherever it's typed along its axis" (
  drawing: Drawing,
  wording: Wording,
  number: Number,
  phrasing: Phrasing,
  is_high: Bool,
) {
  var halves: List<Text> = ["{number}", phrasing.degree(drawing.scale, is_high)]
  if not wording.is_number_first { halves.reverse() }
  key = "{wording.before}{halves.join(wording.joint)}{wording.after}"
  ticks: List<Text> = ["1", "4", "9"]
  expected = if number == 5 {
    ranks(drawing.typed(Marking { ticks }))
  } else {
    in_words(drawing, is_high == (number > 5))
  }

  for key_slot in 0..=4 {
    expect ranks(drawing.typed(Marking { ticks, key, key_slot })) == expected
  }
}

test "a key may say what higher or lower numbers mean" {
  expect reading("""
    # Ann
    high benefit
    |  * Search
    |
    |            * Plugins
    +--------------------------------------------------
     1           2           3           4           5
     Effort (higher = harder)
    # Bob
    Impact (lower is better)
    1 |  * Search
    2 |
    3 |            * Plugins
      +-------------------------
       easy                 hard
    # Cy
    high benefit
    |                          * Search
    |
    |  * Plugins
    +--------------------------------------------------
     1           2           3           4           5
     Effort (higher is easier)
    # Di
    high benefit
    |                          * Search
    |
    |  * Plugins
    +--------------------------------------------------
     5           4           3           2           1
     Effort
     (lower = easier)
    """)
    == """
      Ann: Plugins 2/2; Search 1/1
      Bob: Plugins 2/2; Search 1/1
      Cy: Plugins 2/2; Search 1/1
      Di: Plugins 2/2; Search 1/1
      """
}

// Ways to say what an axis's larger or smaller numbers mean.
table Comparison | before: Str | joint: Str  | after: Str | is_turned: Bool {
  plain          | ""          | " = "       | ""         | false
  tight          | "("         | "="         | ")"        | false
  worded         | "("         | " is "      | ")"        | false
  stressed       | ""          | " is very " | ""         | false
  turned         | "("         | " = "       | ")"        | true
}

data Comparing {
  form: Comparison,
  is_higher: Bool,
  phrasing: Phrasing,
  is_high: Bool,
  has_both: Bool,
}

// The key, with these two for the axis's smaller and larger numbers.
fn Comparing.typed(self, drawing: Drawing, smaller: Str, larger: Str) -> Text {
  (subject, other) = if @is_higher { (larger, smaller) } else { (smaller, larger) }
  var halves = [(subject, @is_high), (other, not @is_high)].map(((numbers, has_most)) => {
    degree = @phrasing.degree(drawing.scale, has_most)
    if @form.is_turned {
      "{degree}{@form.joint}{numbers}"
    } else {
      "{numbers}{@form.joint}{degree}"
    }
  })

  if not @has_both { halves.truncate(1) }
  "{@form.before}{halves.join(", ")}{@form.after}"
}

test "higher and lower read as the axis's own numbers do, wherever they're typed along it" (
  drawing: Drawing,
  comparing: Comparing,
) {
  ticks: List<Text> = ["1", "4", "9"]
  expected = in_words(drawing, comparing.is_high == comparing.is_higher)
  for (smaller, larger) in [("1", "9"), ("lower", "higher")] {
    note = comparing.typed(drawing, smaller, larger)

    // A long key would be typed over the title, or over an axis.
    key = Comparing { ..comparing, has_both: false }.typed(drawing, smaller, larger)
    for slot in 0..=4 {
      expect ranks(drawing.typed(Marking { ticks, key, key_slot: slot })) == expected
      titled = Drawing { ..drawing, title_slot: if comparing.has_both { 0 } else { slot } }
      expect ranks(titled.typed(Marking { ticks, note })) == expected
    }
  }
}

test "with no numbers in order, higher and lower only name the axis" (
  drawing: Drawing,
  comparing: Comparing,
  key_slot: ruler.Slot,
) {
  ticks: List<Text> = each([], ["3", "3"], ["1", "9", "4"], ["high", "low"])
  key = Comparing { ..comparing, has_both: false }.typed(drawing, "lower", "higher")
  expected = ranks(drawing.typed(Marking { ticks }))
  expect ranks(drawing.typed(Marking { ticks, key, key_slot })) == expected
  expect ranks(drawing.typed(Marking { ticks, note: key })) == expected
}

test "a key of higher or lower may be worded in several ways" {
  title = each(
    "Effort: higher is easier",
    "Effort 1-5 (Lower = more effort)",
    "Effort (higher = lower)",
    "Effort (higher is a lot less costly)",
    "Effort (more effort = lower)",
    "Effort (lower = harder, 5 = easy)",
    "Ease (higher = more)",
    "Ease (higher = easier)",
    "lower = harder, higher = easier",
    "Effort (1 = higher, 5 = lower)",
  )

  expect ranks_of_l(five_to_one, title, tip: "") == rightward
  expect ranks_of_l("1       3       5", title, tip: "") == leftward
}

test "such a key counts as words, and leaves its title's arrow to an axis with no numbers" {
  expect ranks_of_l(
    "1       3       5           easy",
    title: "higher = harder",
  ) fails board.Refusal { .. }

  expect ranks_of_l("", title: "<-- Effort (higher = harder)") == leftward
  expect ranks_of_l("1       3       5", title: "<-- Effort (higher = harder)") == rightward
}

test "with no numbers, such a key doesn't move a label that's on its row" {
  expect ranks_of_l("{" ".repeat(26)}easy  (higher = harder)") == leftward
}

test "such a key is no line of a name that it's right under, though it's in lower case" {
  expect ranks("""
                       better
       * Search          |
         {each("higher", "5")} = easier
    ---------------------+---------------------
     1                   |                   5
                         |     * Rewrite
    """)
    == leftward
}
