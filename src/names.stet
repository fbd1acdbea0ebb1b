// Decides when two spellings are the same idea.
import unicode

// The name without the brackets or quotes around it, or the punctuation after it.
pub fn tidied(written: Str) -> Text {
  name = written.trim_chars(ascii_set(" ,;:"))
  for (opener, closer) in [("[", "]"), ("(", ")"), ("\"", "\"")] {
    if name.strip_prefix(opener)?.strip_suffix(closer) is some(inside)
        and not inside.contains(closer) {
      return inside.trim()
    }
  }

  name
}

// Names with the same key are one idea. It ignores case, spaces and hyphens, unless they part two
// numbers, so that "Phase 1-2" isn't "Phase 12".
pub fn key(written: Str) -> Text {
  var letters = "", follows_gap = false
  for c in unicode.name_key(tidied(written)).chars {
    if c.is_space() or c is '-' | '_' | '\'' | '\u{2019}' {
      follows_gap = true
      continue
    }

    if follows_gap and c.is_digit() and letters.bytes.last() is some(last) and last.is_digit() {
      letters.add(" ")
    }

    letters.push_char(c)
    follows_gap = false
  }

  letters
}

// As in "Ann, Bob and Cy".
pub fn listed(names: [Text]) -> Text {
  last = names.last() else return ""
  if names.size == 1 { last } else { "{names[..names.size - 1].join(", ")} and {last}" }
}

expect key(each("Dark mode", "dark-mode", "[ DARKMODE ]", "\"Dark  mode\",")) == "darkmode"
expect key("Phase 1-2") != key("Phase 12")
expect key("C++") != key("C#")
expect tidied("(Old) API (v1)") == "(Old) API (v1)"
expect listed(["Ann"]) == "Ann" and listed(["Ann", "Bob", "Cy"]) == "Ann, Bob and Cy"
