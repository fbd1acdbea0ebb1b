// Reads whole charts whose axes are labeled in words.
import ./readings { in_words, leftward, ranks, ranks_of_l, rightward }
import ./ruler { Drawing, Marking }

test "several words may give one degree" {
  easy = each("Low (easy)", "small/quick", "a lot easier", "much less effort", "a little easier")
  expect ranks_of_l(easy) == rightward
  expect ranks_of_l("{" ".repeat(28)}{easy}") == leftward
  expect ranks_of_l("Low (easy)              High (hard)") == rightward
  expect ranks_of_l("", title: "Effort (most easy to least easy)") == rightward
  expect ranks_of_l("1     3     5", title: "Effort (1 = low/easy, 5 = high/hard)") == rightward
}

test "a hyphen joins less to the word that it turns around" {
  expect ranks_of_l("less-costly".pad_start(36)) == leftward
  expect ranks_of_l("", title: "Effort (least-easy on the left)") == leftward
}

test "easy is easy on an axis of ease too" {
  title = each(
    "Ease (easy to hard)",
    "Feasibility (easy on the left)",
    "Ease (low effort on the left)",
    "Ease: easy <--> hard",
    "Ease: high <--> low",
    "Ease: high <--> hard",
  )

  expect ranks_of_l("", title) == rightward
  expect ranks_of_l("1     3     5", title: "Ease (1 = high/easy, 5 = low/hard)") == rightward
}

// Ways to say that an end has little of a scale, and ways to say that it has much.
const little_effort = [
  "easy",
  "very easy",
  "most easy",
  "much easier",
  "a little easier",
  "less hard",
  "the least difficult",
  "much less costly",
  "a lot less effort",
  "a little less effort",
  "little effort",
  "no effort",
  "Low (easy)",
  "easy (low)",
  "small/quick",
  "less - cheap",
  "quick/easy",
]

const much_effort = [
  "hard",
  "very hard",
  "most hard",
  "much harder",
  "a little harder",
  "less easy",
  "the least easy",
  "much less simple",
  "a lot more effort",
  "a little more effort",
  "lots of effort",
  "much effort",
  "High (hard)",
  "hard (high)",
  "big/complex",
  "more - costly",
  "hard/costly",
]

const little_benefit = [
  "worse",
  "much worse",
  "a little worse",
  "less useful",
  "a lot less valuable",
  "little value",
  "Low (worst)",
  "none/useless",
]

const much_benefit = [
  "better",
  "much better",
  "a little better",
  "most useful",
  "a lot more valuable",
  "lots of value",
  "High (best)",
  "big/useful",
]

// One way to label the low end of an axis, and one for its high end.
fn end_words(scale: Scale, low: u8, high: u8) -> (Text, Text) {
  if scale is :effort {
    (little_effort[Int(low) % little_effort.size], much_effort[Int(high) % much_effort.size])
  } else {
    (little_benefit[Int(low) % little_benefit.size], much_benefit[Int(high) % much_benefit.size])
  }
}

test "an end's degree means the same however it's worded" (drawing: Drawing, low: u8, high: u8) {
  (little, much) = end_words(drawing.scale, low, high)
  expect ranks(drawing.typed(Marking { ticks: [little, much] })) == in_words(drawing)
  key = Marking { ticks: ["1", "5"], note: "(1 = {little}, 5 = {much})" }
  expect ranks(Drawing { ..drawing, title_slot: 0 }.typed(key)) == in_words(drawing)
}

test "naming an axis for ease only turns a plain low or high around" (low: u8, high: u8) {
  // These wordings have a low or a high that's about effort without saying so.
  (little, much) = end_words(:effort, low, high)
  if [little, much].any(words => words.has('(') or words.has('/') or words.has('-')) { return }
  (easy, hard) =
    (each(little[..], "high", "high ease", "easy (high)"), each(much[..], "low", "low ease"))
  expect ranks_of_l("", title: "Ease: {easy} to {hard}", tip: "") == rightward
  expect ranks_of_l("", title: "Ease: {hard} to {easy}", tip: "") == leftward
  expect ranks_of_l("", title: "Ease ({easy} on the right)", tip: "") == leftward
  expect ranks_of_l("", title: "Ease: {easy}    {hard}", tip: "") == rightward
  expect ranks_of_l("5    3    1", title: "Ease (1 = {easy}, 5 = {hard})", tip: "") == leftward
}
