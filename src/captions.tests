// Reads whole charts whose axes are labeled in words.
import ./readings { leftward, over, rightward }

test "several words may give one degree" {
  easy = each("Low (easy)", "small/quick", "a lot easier", "much less effort", "a little easier")
  expect over(easy) == rightward
  expect over("{" ".repeat(28)}{easy}") == leftward
  expect over("Low (easy)              High (hard)") == rightward
  expect over("", title: "Effort (most easy to least easy)") == rightward
  expect over("1     3     5", title: "Effort (1 = low/easy, 5 = high/hard)") == rightward
}
