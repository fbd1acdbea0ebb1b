// The proofs match names by their keys, so these test that the keys mean what README.md says.

type Word = api | dark | mode | sync
type Casing = lower | upper | title
type Words = List<Word> where 1 <= it.size <= 3

table Gap | text: Str {
  nothing | ""
  space   | " "
  hyphen  | "-"
  dash    | " - "
}

data Spelling { casings: [Casing; 3], gaps: [Gap; 2], has_brackets: Bool }

fn spelled(words: Words, spelling: Spelling) -> Text {
  var text = ""
  for at, word in words {
    if at > 0 { text.add(spelling.gaps[at - 1].text) }
    text.add(match spelling.casings[at] {
      :lower => word.name
      :upper => word.name.upper_ascii()
      :title => word.name[..1].upper_ascii() + word.name[1..]
    })
  }

  if spelling.has_brackets { "[{text}]" } else { text }
}

test "two names are one idea exactly when they have the same words" (
  ours: (Words, Spelling),
  theirs: (Words, Spelling),
) {
  own = key(spelled(ours.0, ours.1))
  expect own == key(spelled(ours.0, theirs.1))
  expect (own == key(spelled(theirs.0, theirs.1))) == (ours.0 == theirs.0)
}
