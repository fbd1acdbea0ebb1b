// Works out what an axis label says, such as "easy", "high benefit" or "Effort (weeks)".
import unicode
import ./amounts { Amount, Unit }
import ./dates
import ./label_words { Degree, Meaning, Word }
import ./marks { Step }
import ./votes { Scale }

// One part of a key, such as "5 = hard". The degree is of effort or benefit, and never of ease.
// With no amount, it's that of the axis's larger numbers, as it is in "higher = harder".
pub data KeyEntry { amount: Amount?, degree: Degree }

pub fn amounts_in(key: [KeyEntry]) -> List<Amount> { key.filter_map(entry => entry.amount) }

// Whether a key says "higher" or "lower" in place of a number. Such a key never labels an end.
pub fn has_comparison(key: [KeyEntry]) -> Bool { key.any(entry => entry.amount is none) }

// A lone key labels an end if it explains no numbers, and so does a `title_or_end` if its axis has
// none. A two-ended key then reads from the left.
pub type Kind =
  | plain                          // "hard", "low to high" or "1 2 3"
  | only_units                     // "weeks" or "days to months"
  | title                          // "Effort (weeks)" or "Effort (max 5)"
  | title_or_end                   // "Effort (min)"
  | titled_key(List<KeyEntry>)     // "Effort (5 = hard)"
  | two_ended_key(List<KeyEntry>)  // "1 (easy) to 5 (hard)"
  | lone_key(List<KeyEntry>)       // "5 = hard", or "3 = medium", which has no entry

// What a label says. It has two or more degrees or numbers if it reads "low to high" or "1 2 3".
// Its degrees are of its scale and never of ease, so that of "high ease" is low.
pub data Caption {
  kind: Kind = :plain,
  scales: List<Scale> = [],
  is_ease: Bool = false,
  degrees: List<Degree> = [],
  numbers: List<Amount> = [],
  units: List<Unit> = [],  // whether or not they follow a number
  sides: List<Step> = [],  // as in "high on the left"
}

pub fn Caption.key(self) -> [KeyEntry] {
  match @kind {
    :titled_key(key) | :two_ended_key(key) | :lone_key(key) => key
    :plain | :only_units | :title | :title_or_end => []
  }
}

// How many words and numbers there are, apart from dates.
pub fn word_count(text: Str) -> Size { label_words.count(dates.removed_from(text) else text) }

// Returns none unless all of the text is made of a label's words. A date counts for nothing, and
// what's beside it needs a scale or a degree, since the rest of "2026-12-03 10:30" marks no place.
pub fn parse(text: Str) -> Caption? {
  undated = dates.removed_from(text)
  plain = label_words.plain(undated else text)
  words = try label_words.split(plain)
  caption = try caption_of(words)
  if undated is not none and caption.scales.is_empty() and caption.degrees.is_empty() {
    return none
  }

  if not caption.key().is_empty() or not caption.sides.is_empty() { return caption }
  with_limit(words, "min", caption) else with_limit(words, "max", caption) else caption
}

// Reads a title whose only degree is a "min" or a "max" that comes after it. That's a limit in
// "Effort (max 5)", and may be a limit or a unit in "Effort (min)". `literal` takes it as a degree.
fn with_limit(words: [Word], limit: Str, literal: Caption) -> Caption? {
  at = try words.find_where(word => word.text == limit)
  (before, word, after) = (words[..at], words[at], words[at + 1..])
  title = try caption_of(before + after)
  kinds = [title.kind, (try caption_of(before)).kind]
  if kinds.any(kind => kind is not :title | :titled_key(_)) { return none }
  next = after.first_where(other => other.meaning is not :punctuation | :colon)
  has_number = word.after.starts_with(" ") and next?.meaning is some(:number(_))
  if has_number or title.kind is :titled_key(_) { return Caption { ..title, numbers: [] } }
  is_bracketed = word.before.has('(') or word.before.has('[')
  if is_bracketed { Caption { ..literal, kind: :title_or_end } } else { none }
}

// What the words say, with any "min" or "max" as a degree.
fn caption_of(typed: [Word]) -> Caption? {
  with_colons = label_words.joined(typed)
  words = with_colons.filter(word => word.meaning is not :colon)
  caption = try named_in(words)
  terms = terms_of(words)

  // In a label that has no "=", a colon stands for one if that makes a key.
  may_use_colons = with_colons.size > words.size and words.all(word => word.text != "=")
  keyed = equated(caption, if may_use_colons { terms_of(with_colons) } else { terms }, words)
  if keyed is not none { return keyed }

  // Any other label needs a space or punctuation on each side of an "=".
  if words.any(word => word.is_tight_equals()) { return none }
  degrees = degrees_in(terms)
  kind: Kind = if degrees.size == 2
      and caption.sides.is_empty()
      and numbered_ends(terms) is some(key) {
    :two_ended_key(key)
  } else if degrees.is_empty() and not caption.scales.is_empty() {
    :title
  } else {
    caption.kind
  }

  Caption { ..caption, kind, degrees }
}

// The scales, numbers, units and sides that the words name, or none if they're no label.
fn named_in(words: [Word]) -> Caption? {
  if words.is_empty() { return none }
  is_only_units = words.any(word => word.text != "to")
    and words.all(word => word.text == "to" or word.meaning is :unit(_))
  var caption = Caption { kind: if is_only_units { :only_units } else { :plain } }
  for at, word in words {
    match word.meaning {
      :names(scale) | :rates(scale, _) => caption.scales.push_unique(scale)
      :names_ease => {
        caption.scales.push_unique(:effort)
        caption.is_ease = true
      }
      :number(amount) => caption.numbers.push(amount)
      :unit(unit) => {
        if not is_only_units and not is_sure_unit(words, at) { return none }
        caption.units.push(unit)
      }
      :side(way) => caption.sides.push(way)
      :degree(_) | :higher_or_lower(_) | :equals | :colon | :punctuation | :filler => {}
    }
  }

  caption
}

// A singular unit needs a number or parentheses, since "Day 1" and "Work week" are more likely
// ideas than labels.
fn is_sure_unit(words: [Word], at: Int) -> Bool {
  unit = words[at].text
  unit.ends_with("s")
    or label_words.number_before(words[..at]) is not none
    or words.any(word => word.text == unit and word.is_in_parentheses())
}

// Whether the first of these words, apart from those that don't matter, is a degree.
fn starts_with_degree(words: [Word]) -> Bool {
  words.first_where(
    word => word.meaning is not :filler | :unit(_) | :names(_) | :names_ease
  )?.meaning is some(:degree(_) | :rates(_, _))
}

// Whether the word is a "higher" or a "lower" that "=" or "is" joins to a degree, on either side.
fn stands_for_numbers(words: [Word], at: Int) -> Bool {
  if words[at].text != "higher" and words[at].text != "lower" { return false }
  (before, after) = (words[..at].reversed(), words[at + 1..])

  // "higher effort" is a degree itself.
  if after.first()?.meaning is some(:names(_) | :names_ease) { return false }
  [before[..], after].any(side => {
    side.first()?.text is some("=" | "is") and starts_with_degree(side[1..])
  })
}

// What matters in the words, with each rating as a degree of the label's scale. "high effort", "low
// ease" and "hard/costly" each become one high degree.
fn terms_of(take words: List<Word>) -> List<Meaning> {
  for at in 0..words.size {
    if words[at].meaning is :degree(degree) and stands_for_numbers(words, at) {
      words[at].meaning = :higher_or_lower(degree)
    }
  }

  var rest = words.map(word => word.meaning).filter(meaning => meaning is not :filler | :unit(_))
  is_ease = rest.has(:names_ease)
  var terms = List<Meaning>()
  while not rest.is_empty() {
    (term, size): (Meaning, Int) = match rest[..] {
      [:degree(amount), :names(_), ..] => (:degree(amount), 2)
      [:degree(amount), :names_ease, ..] => (:degree(amount.opposite()), 2)
      [:degree(amount), ..] if is_ease => (:degree(amount.opposite()), 1)
      [:rates(_, rated), ..] => (:degree(rated), 1)
      [:colon, ..] => (:equals, 1)
      else => (rest[0], 1)
    }

    if term is not :degree(_) or terms.last() != term { terms.push(term) }
    rest.remove_range(0, size)
  }

  terms
}

fn degrees_in(terms: [Meaning]) -> List<Degree> {
  var degrees = terms.filter_map(term => if term is :degree(degree) { degree } else { none })
  degrees.dedup()
  degrees
}

// The key of a label such as "1 (easy) to 5 (hard)", which has a number for each of the two ends.
fn numbered_ends(terms: [Meaning]) -> List<KeyEntry>? {
  unjoined = terms.filter(term => term is not :equals)
  key_by_side(unjoined, -1) else key_by_side(unjoined, 1)
}

// Pairs each degree with the number that's `side` terms away, or returns none if one has none.
fn key_by_side(terms: [Meaning], side: Int) -> List<KeyEntry>? {
  var key = List<KeyEntry>()
  for at, term in terms {
    :degree(degree) = term else continue
    some(:number(amount)) = terms.get(at + side) else return none
    key.push(KeyEntry { amount, degree })
  }

  key
}

// Pairs a degree with what it's equated to. "lower = easier" says the same as "higher = harder".
fn entry_for(subject: Meaning?, degree: Degree) -> KeyEntry? {
  match try subject {
    :number(amount) => KeyEntry { amount, degree }
    :higher_or_lower(:high) => KeyEntry { amount: none, degree }
    :higher_or_lower(:low) => KeyEntry { amount: none, degree: degree.opposite() }
    else => none
  }
}

// Returns none unless each degree is equated with a number, or with "higher" or "lower".
fn equated_key(terms: [Meaning]) -> List<KeyEntry>? {
  var key = List<KeyEntry>()
  for at, term in terms {
    :degree(degree) = term else continue
    sides = [-1, 1].filter(side => terms.get(at + side) is some(:equals))
    key.push(try sides.filter_map(side => entry_for(terms.get(at + 2 * side), degree)).first())
  }

  key
}

// The caption as a key, if the terms make one. If they name the axis first, it's a title with a
// key, and has no degree of its own. Otherwise it has no title, as "5 = high effort" hasn't.
fn equated(caption: Caption, terms: [Meaning], words: [Word]) -> Caption? {
  if caption.scales.size > 1 or not caption.sides.is_empty() { return none }
  key = try equated_key(terms)
  first_degree = terms.find_where(term => term is :degree(_)) else {
    // "3 = medium" picks no end, but may be a part of a key too.
    is_middle = terms is [:number(_), :equals] | [:equals, :number(_)]
      and words.any(word => word.meaning is :filler)
    return if is_middle { Caption { ..caption, kind: :lone_key([]) } } else { none }
  }

  if terms[..first_degree].any(term => term is :names(_) | :names_ease) {
    // The key's own units aren't the axis's.
    units = caption.units.filter(unit => key.all(entry => entry.amount?.unit != unit))
    return Caption { ..caption, kind: :titled_key(key), units }
  }

  degrees = degrees_in(terms)
  if degrees.size == 1 { return Caption { ..caption, kind: :lone_key(key), degrees } }

  // A key for both ends that has only numbers is left to `numbered_ends`.
  if has_comparison(key) { Caption { ..caption, kind: :two_ended_key(key), degrees } } else { none }
}

const quadrant_titles = [
  "quick win", "easy win", "big bet", "major project", "fill in", "money pit", "time sink",
  "thankless task",
]

// Whether the text names a quarter of the chart, as "Quick wins" or "low effort, high value" does.
pub fn is_quadrant_title(text: Str) -> Bool {
  quadrant_titles.has(
    unicode.lower(text).replace("-", " ").trim_chars(label_words.separators).trim_suffix("s")
  ) or (parse(text) is some(caption) and caption.scales.size > 1)
}

expect parse("High business value") == Caption { scales: [:benefit], degrees: [:high] }
expect parse("easy -> hard") == Caption { scales: [:effort], degrees: [:low, :high] }
expect parse("less useful") == Caption { scales: [:benefit], degrees: [:low] }
expect parse("more easy") == Caption { scales: [:effort], degrees: [:low] }
expect parse("Effort (weeks)") == Caption { kind: :title, scales: [:effort], units: [:week] }

expect parse("10 5 0.5")
  == Caption { numbers: [Amount { number: 10.0 }, Amount { number: 5.0 }, Amount { number: 0.5 }] }

expect parse("Low power mode") is none
expect parse("2FA") is none
expect is_quadrant_title("(Fill-ins)") and is_quadrant_title("low effort, high value")
expect not is_quadrant_title("low effort")
