// Reads a number that's typed with punctuation, such as "2,000", "-5" or "1 1/2".

// These stand for the punctuation inside a number, so that it doesn't part the label's words.
const minus = "\u{2212}"
const over = "\u{2044}"
const plus = "\u{2064}"

const before_a_sign = ascii_set(" (,:=[<>")
const digits = ascii_set("0123456789")

fn ends_in_digit(text: Str) -> Bool { text.bytes.last() is some(last) and last.is_digit() }

// A comma between a digit and exactly three more is part of the number, and doesn't end a word.
fn without_thousands_commas(text: Str) -> Text {
  var joined = ""
  for index, part in text.split(',').list() {
    if index > 0 and not (ends_in_digit(joined) and part.bytes.skip(0, digits) == 3) {
      joined.add(",")
    }

    joined.add(part)
  }

  joined
}

// A hyphen that starts a number is its sign. One that follows a number or a word parts the two.
fn with_minus_signs(text: Str) -> Text {
  var signed = ""
  for index, part in text.split('-').list() {
    follows_word = signed.bytes.last() is some(last) and not before_a_sign.has(last)
    is_sign = not follows_word and part.bytes.skip(0, digits) > 0
    if index > 0 {
      signed.add(if is_sign { minus } else { "-" })
    }

    signed.add(part)
  }

  signed
}

// A slash between two digits makes a fraction, which belongs to a whole number right before it.
fn with_fractions(text: Str) -> Text {
  var joined = ""
  for index, part in text.split('/').list() {
    before = joined.trim_end_chars(digits)
    is_fraction = before.size < joined.size and part.bytes.skip(0, digits) > 0
    if is_fraction and before.strip_suffix(" ") is some(rest) and ends_in_digit(rest) {
      joined = "{rest}{plus}{joined[before.size..]}"
    }

    if index > 0 {
      joined.add(if is_fraction { over } else { "/" })
    }

    joined.add(part)
  }

  joined
}

// The text with each number as one word, which `value` can read.
pub fn as_words(text: Str) -> Text {
  with_minus_signs(with_fractions(without_thousands_commas(text)))
}

pub fn value(word: Str) -> F64? {
  if word.strip_prefix(minus) is some(size) { return -(try magnitude(size)) }
  magnitude(word)
}

fn magnitude(word: Str) -> F64? {
  (top, some(bottom)) = word.cut_text(over) else return word.to_float()
  (whole, numerator) = if top.cut_text(plus) is (first, some(second)) {
    (first, second)
  } else {
    ("0", top)
  }

  denominator = try bottom.to_float()
  if denominator == 0.0 { return none }
  (try whole.to_float()) + (try numerator.to_float()) / denominator
}

expect value(as_words("-1,000 1/2")) == -1000.5
expect value(as_words(each("1/0", "1/2/3", "2fa"))) is none
