// Finds dates such as "2026-12-03", which would otherwise be read as an axis's numbers.

const en_dash = "\u{2013}"  // It counts as a hyphen in any label.
const around_a_date = ascii_set(" /(),:[]<>%")

// Three numbers that are joined by hyphens, with a year of four digits first or last.
fn is_date(word: Str) -> Bool {
  hyphenated = word.replace(en_dash, "-")
  parts = hyphenated.trim_chars(ascii_set("-.")).split('-').list()
  parts.size == 3
    and parts.all(part => not part.is_empty() and part.bytes.all(byte => byte.is_digit()))
    and (parts[0].size == 4 or parts[2].size == 4)
}

// What's left of the text without its dates, or none if it has none.
pub fn removed_from(text: Str) -> Text? {
  if not text.has('-') and not text.contains(en_dash) { return none }
  found = text.split_in(around_a_date).filter(word => is_date(word))
  if found.is_empty() { return none }
  var rest = Text(text)
  for date in found { rest = rest.replace(date, "") }
  rest
}

pub fn is_only_dates(text: Str) -> Bool {
  removed_from(text) is some(rest) and rest.trim_chars(around_a_date).is_empty()
}

expect is_only_dates(each("2026-12-03", "(3-12-2026)", "2026\u{2013}1\u{2013}1"))
expect removed_from(each("26-12-03", "2026-12", "2026--12", "1-2-3-2026", "v2026-12-03")) is none
