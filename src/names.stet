// Decides when two spellings are the same idea.
import unicode

// The name without the brackets or quotes around it, or the punctuation after it.
pub fn tidied(written: Str) -> Text {
  name = written.trim_chars(ascii_set(" ,;:"))
  for (opener, closer) in [("[", "]"), ("(", ")"), ("\"", "\"")] {
    if name.strip_prefix(opener)?.strip_suffix(closer) is some(inside)
        and not inside.contains(closer) {
      return inside.trim()
    }
  }

  name
}

// Names with the same key are one idea. It ignores case, spaces and hyphens, unless they part two
// numbers, so that "Phase 1-2" isn't "Phase 12".
pub fn key(written: Str) -> Text {
  var letters = "", follows_gap = false
  for c in unicode.name_key(tidied(written)).chars {
    if c.is_space() or c is '-' | '_' | '\'' | '\u{2019}' {
      follows_gap = true
      continue
    }

    if follows_gap and c.is_digit() and letters.bytes.last() is some(last) and last.is_digit() {
      letters.add(" ")
    }

    letters.push_char(c)
    follows_gap = false
  }

  letters
}

// `indent` is how many columns into the whole name the part starts.
pub data Part { text: Text, indent: Int }

// What's between the commas of a name such as "A,B" or "[A, B],".
pub fn between_commas(written: Str) -> List<Part> {
  name = tidied(written)
  start = written.bytes.find_bytes(name) else panic("tidying only trims a name")
  var parts = List<Part>(), indent = unicode.display_width(written[..start])
  for typed in name.split(',') {
    spaces = typed.size - typed.trim_start().size
    parts.push(Part { text: typed.trim(), indent: indent + spaces })
    indent += unicode.display_width(typed) + 1
  }

  parts
}

// Whether two keys differ by one letter, or by two that are swapped. Short names and numbered ones,
// such as "Phase 1" and "Phase 2", often differ that little on purpose.
pub fn is_near_miss(first: Str, second: Str) -> Bool {
  (a, b) = (first.char_list(), second.char_list())
  shorter = min(a.size, b.size)
  if shorter < 5 or a == b { return false }
  var start = 0, end = 0
  while start < shorter and a[start] == b[start] { start += 1 }
  while start + end < shorter and a[a.size - 1 - end] == b[b.size - 1 - end] { end += 1 }
  (x, y) = (a[start..a.size - end], b[start..b.size - end])
  if x.any(c => c.is_digit()) or y.any(c => c.is_digit()) { return false }
  max(x.size, y.size) == 1 or (x.size == 2 and x.reversed() == y)
}

// As in "Ann, Bob and Cy".
pub fn listed(names: [Text]) -> Text {
  last = names.last() else return ""
  if names.size == 1 { last } else { "{names[..names.size - 1].join(", ")} and {last}" }
}

expect key(each("Dark mode", "dark-mode", "[ DARKMODE ]", "\"Dark  mode\",")) == "darkmode"
expect key("Phase 1-2") != key("Phase 12")
expect key("C++") != key("C#")
expect tidied("(Old) API (v1)") == "(Old) API (v1)"

expect between_commas("[検 , B,C],").map(part => "{part.text} {part.indent}")
  == ["検 1", "B 6", "C 8"]

expect listed(["Ann"]) == "Ann" and listed(["Ann", "Bob", "Cy"]) == "Ann, Bob and Cy"
expect is_near_miss("search", each("serach", "searh", "searchs", "seerch"))
expect not is_near_miss("phase1", each("phase1", "phase2", "phase", "chaser1"))
