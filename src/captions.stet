// Understands the words that label an axis, such as "easy", "high benefit" or "Effort (weeks)".
import unicode
import ./amounts { Amount, Unit }
import ./dates
import ./marks { Step }
import ./numerals
import ./votes { Scale }

pub type Degree = low | high

pub fn Degree.opposite(self) -> Degree {
  if self is :low { :high } else { :low }
}

type Word =
  | names(Scale)
  | names_ease  // effort, counted backward
  | degree(Degree)
  | rates(Scale, Degree)
  | number(F64)
  | numbers(Degree)  // the axis's smaller or larger ones, as in "higher = harder"
  | unit(Unit)
  | side(Step)
  | equals
  | filler

// This stands for a colon that joins a degree to a number, so that it doesn't part the words.
const colon = "\u{2236}"

fn meaning(word: Str) -> Word? {
  if word.bytes.any(b => b.is_digit()) { return :number(try numerals.value(word)) }
  if Unit.from_name(word.trim_suffix("s")) is some(unit) { return :unit(unit) }
  match word {
    "effort" | "cost" | "work" | "difficulty" | "complexity" => :names(:effort)
    "benefit" | "benefits" | "value" | "impact" | "payoff" | "gain" => :names(:benefit)
    "ease" | "feasibility" => :names_ease
    "low" | "lo" | "lower" | "lowest" | "less" | "least" | "min" => :degree(:low)
    "small" | "little" | "no" | "none" => :degree(:low)
    "high" | "hi" | "higher" | "highest" | "more" | "most" | "max" => :degree(:high)
    "big" | "large" | "huge" | "lots" | "lot" | "much" => :degree(:high)
    "easy" | "easier" | "easiest" | "cheap" | "cheaper" => :rates(:effort, :low)
    "simple" | "quick" | "trivial" => :rates(:effort, :low)
    "hard" | "harder" | "hardest" | "difficult" | "complex" => :rates(:effort, :high)
    "costly" | "expensive" => :rates(:effort, :high)
    "worse" | "worst" | "useless" => :rates(:benefit, :low)
    "better" | "best" | "useful" | "valuable" => :rates(:benefit, :high)
    "left" => :side(marks.west)
    "right" => :side(marks.east)
    "top" | "up" => :side(marks.north)
    "bottom" | "down" => :side(marks.south)
    "is" | "=" | captions.colon => :equals
    "at" | "on" | "the" => :filler
    "medium" | "med" | "mid" | "very" | "a" | "of" | "to" | "in" | "axis" => :filler
    "business" | "customer" | "user" | "dev" | "engineering" | "implementation" => :filler
    else => none
  }
}

// One part of a key, such as "5 = hard". The degree is of effort or benefit, and never of ease.
// With no amount, it's that of the axis's larger numbers, as it is in "higher = harder".
pub data KeyEntry { amount: Amount?, degree: Degree }

pub fn amounts_in(key: [KeyEntry]) -> List<Amount> { key.filter_map(entry => entry.amount) }

// Whether a key says "higher" or "lower" in place of a number. Such a key never labels an end.
pub fn has_comparison(key: [KeyEntry]) -> Bool { key.any(entry => entry.amount is none) }

// A lone key labels an end if it explains no numbers, and so does a `title_or_end` if its axis has
// none. A two-ended key then reads from the left.
pub type Kind =
  | plain                          // "hard", "low to high" or "1 2 3"
  | only_units                     // "weeks" or "days to months"
  | title                          // "Effort (weeks)" or "Effort (max 5)"
  | title_or_end                   // "Effort (min)"
  | titled_key(List<KeyEntry>)     // "Effort (5 = hard)"
  | two_ended_key(List<KeyEntry>)  // "1 (easy) to 5 (hard)"
  | lone_key(List<KeyEntry>)       // "5 = hard", or "3 = medium", which has no entry

// What a label says. It has two or more degrees or numbers if it reads "low to high" or "1 2 3".
// Its degrees are of its scale and never of ease, so that of "high ease" is low.
pub data Caption {
  kind: Kind = :plain,
  scales: List<Scale> = [],
  is_ease: Bool = false,
  degrees: List<Degree> = [],
  numbers: List<Amount> = [],
  units: List<Unit> = [],  // whether or not they follow a number
  sides: List<Step> = [],  // as in "high on the left"
}

pub fn Caption.key(self) -> [KeyEntry] {
  match @kind {
    :titled_key(key) | :two_ended_key(key) | :lone_key(key) => key
    :plain | :only_units | :title | :title_or_end => []
  }
}

const punctuation = ascii_set("-/(),:[]<>%")
const separators = ascii_set(" -/(),:[]<>%")

fn words_of(plain: Str) -> List<Str> {
  plain.split_in(separators).filter(word => not word.is_empty())
}

const softeners = ["much", "lot", "lots", "little"]

const comparatives = [
  "less", "more", "lower", "higher", "easier", "harder", "cheaper", "better", "worse",
]

// What a word means, given the one before it. In "much less" and "less useful", the two make one,
// and so they do in "no of days".
fn modified(modifier: Str, word: Str) -> Word? {
  if modifier == "no" and word == "of" { return :filler }
  if softeners.has(modifier) and comparatives.has(word) { return meaning(word) }
  (some(:degree(amount)), some(:rates(scale, rated))) =
    (meaning(modifier), meaning(word)) else return none
  if modifier == "less" or modifier == "least" { return :rates(scale, rated.opposite()) }
  :rates(scale, if amount is :high { rated } else { amount })
}

// Whether `upper` ends in a "less" or a "least" that turns around the first word of `lower`.
pub fn turns_around(upper: Str, lower: Str) -> Bool {
  last = unicode.lower(upper).replace("=", " ").trim_suffix("-").split_in(separators).last()
  if last is not some("less" | "least") { return false }
  first = unicode.lower(lower).replace("=", " ").split_in(separators).first()
  meaning(first else "") is some(:rates(_, _))
}

// Whether the first of these words, apart from those that don't matter, is a degree.
fn starts_with_degree(words: [(Text, Word)]) -> Bool {
  words.first_where(word => word.1 is not :filler | :unit(_) | :names(_) | :names_ease)?.1
    is some(:degree(_) | :rates(_, _))
}

// Whether the word is a "higher" or a "lower" that "=" or "is" joins to a degree, on either side.
fn stands_for_numbers(words: [(Text, Word)], at: Int) -> Bool {
  if words[at].0 != "higher" and words[at].0 != "lower" { return false }
  (before, after) = (words[..at].reversed(), words[at + 1..])

  // "higher effort" is a degree itself.
  if after.first()?.1 is some(:names(_) | :names_ease) { return false }
  [before[..], after].any(side => {
    side.first()?.0 is some("=" | "is") and starts_with_degree(side[1..])
  })
}

// Each word with its meaning, or none if any is unknown. A word that modifies the next is left out.
// Punctuation prevents that, so "less (easy)" isn't "less easy", though "less-easy" is.
fn meanings(plain: Str) -> List<(Text, Word)>? {
  var found = List<(Text, Word)>()
  for clause in plain.replace("less-", "less ").replace("least-", "least ").split_in(punctuation) {
    words = words_of(clause)
    for at, word in words {
      joined = if at > 0 { modified(words[at - 1], word) } else { none }
      if joined is not none { _ = found.pop() }
      found.push((word, try (joined else meaning(word))))
    }
  }

  for at in 0..found.size {
    if found[at].1 is :degree(degree) and stands_for_numbers(found, at) {
      found[at].1 = :numbers(degree)
    }
  }

  found
}

// The text in lower case, with each number as one word.
fn plain_of(text: Str) -> Text {
  numerals.as_words(unicode.lower(text).replace("\u{2013}", "-")).replace("→", " ")
}

// How many words and numbers there are, apart from dates.
pub fn word_count(text: Str) -> Size { words_of(plain_of(dates.removed_from(text) else text)).size }

// Returns none unless all of the text is made of the words above. A date counts for nothing, and
// what's beside it needs a scale or a degree, since the rest of "2026-12-03 10:30" marks no place.
pub fn parse(text: Str) -> Caption? {
  undated = dates.removed_from(text)
  plain = plain_of(undated else text)
  caption = try parse_plain(plain)
  if undated is not none and caption.scales.is_empty() and caption.degrees.is_empty() {
    return none
  }

  if not caption.key().is_empty() or not caption.sides.is_empty() { return caption }
  with_limit(plain, "min", caption) else with_limit(plain, "max", caption) else caption
}

fn parse_plain(plain: Str) -> Caption? {
  if equated(plain) is some(keyed) { return keyed }
  caption = try caption_of(plain)
  key = numbered_ends(caption, terms_of(try meanings(plain))) else return caption
  Caption { ..caption, kind: :two_ended_key(key) }
}

// Reads a title whose only degree is a "min" or a "max" that comes after it. That's a limit in
// "Effort (max 5)", and may be a limit or a unit in "Effort (min)". `literal` takes it as a degree.
fn with_limit(plain: Str, limit: Str, literal: Caption) -> Caption? {
  (before, some(after)) = plain.cut_text(limit) else return none
  title = try parse_plain("{before}{after}")
  kinds = [title.kind, (try parse_plain(before)).kind]
  if kinds.any(kind => kind is not :title | :titled_key(_)) { return none }
  has_number =
    after.starts_with(" ") and meaning(words_of(after).first() else "") is some(:number(_))
  if has_number or title.kind is :titled_key(_) { return Caption { ..title, numbers: [] } }
  if before.has('(') or before.has('[') { Caption { ..literal, kind: :title_or_end } } else { none }
}

// The key of a label such as "1 (easy) to 5 (hard)", which has a number for each of the two ends.
fn numbered_ends(caption: Caption, terms: [Word]) -> List<KeyEntry>? {
  if caption.degrees.size != 2 or not caption.sides.is_empty() { return none }
  words = terms.filter(term => term is not :equals)
  key_by_side(caption, words, -1) else key_by_side(caption, words, 1)
}

// Pairs each degree with the number that's `side` words away, or returns none if one has none.
fn key_by_side(caption: Caption, terms: [Word], side: Int) -> List<KeyEntry>? {
  var key = List<KeyEntry>()
  for at, term in terms {
    :degree(degree) = term else continue
    if terms.get(at + side) is not some(:number(_)) { return none }
    amount = caption.numbers[terms[..at + side].count(earlier => earlier is :number(_))]
    key.push(KeyEntry { amount, degree })
  }

  key
}

fn caption_of(plain: Str) -> Caption? {
  words = words_of(plain)
  is_only_units = words.any(word => word != "to")
    and words.all(word => word == "to" or meaning(word) is some(:unit(_)))
  var caption = Caption {}, follows_number = false
  meant_words = try meanings(plain)
  for (word, meant) in meant_words {
    match meant {
      :names(scale) => caption.scales.push_unique(scale)
      :names_ease => {
        caption.scales.push_unique(:effort)
        caption.is_ease = true
      }
      :degree(_) | :numbers(_) => {}
      :rates(scale, _) => caption.scales.push_unique(scale)
      :number(number) => caption.numbers.push(Amount { number })
      :unit(unit) => {
        // "Day 1" and "Work week" are more likely ideas than labels.
        is_alone = is_only_units or plain.contains("({word})")
        if not (word.ends_with("s") or follows_number or is_alone) { return none }
        if follows_number { caption.numbers[caption.numbers.size - 1].unit = unit }
        caption.units.push(unit)
      }
      :side(way) => caption.sides.push(way)
      :equals | :filler => continue
    }

    follows_number = meant is :number(_)
  }

  caption.degrees =
    terms_of(meant_words).filter_map(term => if term is :degree(degree) { degree } else { none })
  caption.degrees.dedup()
  if is_only_units { caption.kind = :only_units }
  if not caption.scales.is_empty() and caption.degrees.is_empty() { caption.kind = :title }
  if words.is_empty() { none } else { caption }
}

// The words that matter, with each rating as a degree of the label's scale. "high effort", "low
// ease" and "hard/costly" each become one high degree.
fn terms_of(words: [(Text, Word)]) -> List<Word> {
  is_ease = words.any(word => word.1 is :names_ease)
  var rest = words.map(word => word.1).filter(word => word is not :filler | :unit(_))
  var terms = List<Word>()
  while not rest.is_empty() {
    (term, size): (Word, Int) = match rest[..] {
      [:degree(amount), :names(_), ..] => (:degree(amount), 2)
      [:degree(amount), :names_ease, ..] => (:degree(amount.opposite()), 2)
      [:degree(amount), ..] if is_ease => (:degree(amount.opposite()), 1)
      [:rates(_, rated), ..] => (:degree(rated), 1)
      else => (rest[0], 1)
    }

    if term is not :degree(_) or terms.last() != term { terms.push(term) }
    rest.remove_range(0, size)
  }

  terms
}

// "lower = easier" says the same as "higher = harder".
fn comparison(size: Degree, degree: Degree) -> KeyEntry {
  KeyEntry { amount: none, degree: if size is :high { degree } else { degree.opposite() } }
}

// Returns none unless the text equates each degree with a number, or with "higher" or "lower". If
// it names its axis first, it's a title with a key, and has no degree of its own. Otherwise it's a
// lone key, as "5 = high effort" is.
fn equated(plain: Str) -> Caption? {
  spaced = if plain.has('=') { plain.replace("=", " = ") } else { plain.replace(":", " {colon} ") }
  caption = try caption_of(spaced)
  if caption.scales.size > 1 or not caption.sides.is_empty() { return none }
  words = try meanings(spaced)
  terms = terms_of(words)
  if caption.degrees.is_empty() {
    // "3 = medium" picks no end, but may be a part of a key too.
    is_middle = terms[..] is [:number(_), :equals] | [:equals, :number(_)]
      and words.any(word => word.1 is :filler)
    return if is_middle { Caption { ..caption, kind: :lone_key([]) } } else { none }
  }

  var key = List<KeyEntry>(), is_titled = false, numbers_seen = 0
  for at, term in terms {
    if term is :names(_) | :names_ease and key.is_empty() { is_titled = true }
    if term is :number(_) { numbers_seen += 1 }
    :degree(degree) = term else continue
    key.push(match (terms[..at].last_items(2), terms[at + 1..]) {
      ([:number(_), :equals], _) => KeyEntry { amount: caption.numbers[numbers_seen - 1], degree }
      ([:numbers(size), :equals], _) => comparison(size, degree)
      (_, [:equals, :number(_), ..]) => KeyEntry { amount: caption.numbers[numbers_seen], degree }
      (_, [:equals, :numbers(size), ..]) => comparison(size, degree)
      else => return none
    })
  }

  if not is_titled {
    if caption.degrees.size == 1 { return Caption { ..caption, kind: :lone_key(key) } }

    // A key for both ends that has only numbers is left to `numbered_ends`.
    return if has_comparison(key) { Caption { ..caption, kind: :two_ended_key(key) } } else { none }
  }

  // The key's own units aren't the axis's.
  units = caption.units.filter(unit => key.all(entry => entry.amount?.unit != unit))
  Caption { ..caption, kind: :titled_key(key), degrees: [], units }
}

const quadrant_titles = [
  "quick win", "easy win", "big bet", "major project", "fill in", "money pit", "time sink",
  "thankless task",
]

// Whether the text names a quarter of the chart, as "Quick wins" or "low effort, high value" does.
pub fn is_quadrant_title(text: Str) -> Bool {
  quadrant_titles.has(unicode.lower(text).replace("-", " ").trim_chars(separators).trim_suffix("s"))
    or (parse(text) is some(caption) and caption.scales.size > 1)
}

expect parse("High business value") == Caption { scales: [:benefit], degrees: [:high] }
expect parse("easy -> hard") == Caption { scales: [:effort], degrees: [:low, :high] }
expect parse("less useful") == Caption { scales: [:benefit], degrees: [:low] }
expect parse("more easy") == Caption { scales: [:effort], degrees: [:low] }
expect parse("Effort (weeks)") == Caption { kind: :title, scales: [:effort], units: [:week] }

expect parse("10 5 0.5")
  == Caption { numbers: [Amount { number: 10.0 }, Amount { number: 5.0 }, Amount { number: 0.5 }] }

expect parse("Low power mode") is none
expect parse("2FA") is none
expect is_quadrant_title("(Fill-ins)") and is_quadrant_title("low effort, high value")
expect not is_quadrant_title("low effort")
