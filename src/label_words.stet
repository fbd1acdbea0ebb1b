// Cuts a label's text into words, and says what each one means.
import unicode
import ./amounts { Amount, Unit }
import ./marks { Step }
import ./numerals
import ./votes { Scale }

pub type Degree = low | high

pub fn Degree.opposite(self) -> Degree {
  if self is :low { :high } else { :low }
}

pub type Meaning =
  | names(Scale)
  | names_ease  // effort, counted backward
  | degree(Degree)
  | rates(Scale, Degree)
  | number(Amount)
  | higher_or_lower(Degree)  // in place of a key's number, as in "higher = harder"
  | unit(Unit)
  | side(Step)
  | equals
  | colon
  | punctuation
  | filler

pub const separators = ascii_set(" -/(),:[]<>%")
const word_ends = ascii_set(" -/(),:[]<>%=")

fn meaning(word: Str) -> Meaning? {
  if word.bytes.any(b => b.is_digit()) {
    return :number(Amount { number: try numerals.value(word) })
  }

  if word != ":" and word.size == 1 and separators.has(word[0]) { return :punctuation }
  if Unit.from_name(word.trim_suffix("s")) is some(unit) { return :unit(unit) }
  match word {
    "effort" | "cost" | "work" | "difficulty" | "complexity" => :names(:effort)
    "benefit" | "benefits" | "value" | "impact" | "payoff" | "gain" => :names(:benefit)
    "ease" | "feasibility" => :names_ease
    "low" | "lo" | "lower" | "lowest" | "less" | "least" | "min" => :degree(:low)
    "small" | "little" | "no" | "none" => :degree(:low)
    "high" | "hi" | "higher" | "highest" | "more" | "most" | "max" => :degree(:high)
    "big" | "large" | "huge" | "lots" | "lot" | "much" => :degree(:high)
    "easy" | "easier" | "easiest" | "cheap" | "cheaper" => :rates(:effort, :low)
    "simple" | "quick" | "trivial" => :rates(:effort, :low)
    "hard" | "harder" | "hardest" | "difficult" | "complex" => :rates(:effort, :high)
    "costly" | "expensive" => :rates(:effort, :high)
    "worse" | "worst" | "useless" => :rates(:benefit, :low)
    "better" | "best" | "useful" | "valuable" => :rates(:benefit, :high)
    "left" => :side(marks.west)
    "right" => :side(marks.east)
    "top" | "up" => :side(marks.north)
    "bottom" | "down" => :side(marks.south)
    "is" | "=" | "\u{2236}" => :equals  // The last is the sign for a ratio.
    ":" => :colon
    "at" | "on" | "the" => :filler
    "medium" | "med" | "mid" | "very" | "a" | "of" | "to" | "in" | "axis" => :filler
    "business" | "customer" | "user" | "dev" | "engineering" | "implementation" => :filler
    else => none
  }
}

// A word, a number or a mark of punctuation, and all of the label's text on each side of it.
pub data Word { text: Str, meaning: Meaning, before: Str, after: Str }

pub fn Word.is_in_parentheses(self) -> Bool { @before.ends_with("(") and @after.starts_with(")") }

// Whether it's an "=" that touches a word, as in "5=hard".
pub fn Word.is_tight_equals(self) -> Bool {
  @text == "="
    and [@before.bytes.last(), @after.bytes.first()].any(
      side => side is some(byte) and not separators.has(byte)
    )
}

// The text in lower case, with each number as one word.
pub fn plain(text: Str) -> Text {
  numerals.as_words(unicode.lower(text).replace("\u{2013}", "-")).replace("→", " ")
}

// How many words and numbers there are, known or not.
pub fn count(text: Str) -> Size {
  plain(text).split_in(separators).filter(word => not word.is_empty()).size
}

// The words of a text that `plain` gave, or none if any is unknown. The hyphen of "less-easy" is as
// good as a space.
pub fn split(typed: Str) -> List<Word>? {
  var words = List<Word>(), start = 0
  while start < typed.size {
    (before, rest) = (typed[..start], typed[start..])
    size = max(rest.bytes.find_in(word_ends) else rest.size, 1)
    text = rest[..size]
    is_space =
      text == " " or (text == "-" and (before.ends_with("less") or before.ends_with("least")))
    if not is_space {
      words.push(Word { text, meaning: try meaning(text), before, after: rest[size..] })
    }

    start += size
  }

  words
}

const softeners = ["much", "lot", "lots", "little"]

const comparatives = [
  "less", "more", "lower", "higher", "easier", "harder", "cheaper", "better", "worse",
]

// What a word means, given the one before it. In "much less" and "less useful", the two make one,
// and so they do in "no of days".
fn modified(modifier: Word, word: Word) -> Meaning? {
  if modifier.text == "no" and word.text == "of" { return :filler }
  if softeners.has(modifier.text) and comparatives.has(word.text) { return word.meaning }
  (:degree(amount), :rates(scale, rated)) = (modifier.meaning, word.meaning) else return none
  if modifier.text is "less" | "least" { return :rates(scale, rated.opposite()) }
  :rates(scale, if amount is :high { rated } else { amount })
}

// Where the number is that a unit after these words would belong to.
pub fn number_before(words: [Word]) -> Size? {
  at = try words.find_last_where(word => word.meaning is not :equals | :colon | :filler)
  if words[at].meaning is :number(_) { at } else { none }
}

// The words with each number's unit filled in, and with no punctuation but colons. A word that
// modifies the next is left out. Punctuation prevents that, so "less (easy)" isn't "less easy".
pub fn joined(words: [Word]) -> List<Word> {
  var found = List<Word>()
  for at, word in words {
    if word.meaning is :punctuation { continue }
    if word.meaning is :unit(unit)
        and number_before(found) is some(number)
        and edit found[number].meaning is :number(amount) {
      amount.unit = unit
    }

    meant = if at > 0 { modified(words[at - 1], word) } else { none }
    if meant is not none { _ = found.pop() }
    found.push(Word { ..word, meaning: meant else word.meaning })
  }

  found
}

// Whether `upper` ends in a "less" or a "least" that turns around the first word of `lower`.
pub fn turns_around(upper: Str, lower: Str) -> Bool {
  last = unicode.lower(upper).replace("=", " ").trim_suffix("-").split_in(separators).last()
  if last is not some("less" | "least") { return false }
  first = unicode.lower(lower).replace("=", " ").split_in(separators).first()
  meaning(first else "") is some(:rates(_, _))
}
