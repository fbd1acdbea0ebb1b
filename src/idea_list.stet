// The team's list of ideas, each with the other wordings that people may type for it.
import unicode
import ./remarks { Remark }
import ./wordings { Wording }

// The fields are frozen, so that every chart's glossary shares them.
pub type IdeaList {
  pub readonly names: Frozen<List<Wording>>,  // the first name of each line
  // the same, by the key of each wording on its line
  pub readonly ideas: Frozen<Map<Text, Wording>>,
}

// Reads lines such as "Single sign-on = SSO". Fails with a Remark if a wording can't be read, or
// is on two lines.
pub fn IdeaList.new(contents: Str) -> IdeaList {
  var names = List<Wording>(), ideas = Map<Text, Wording>()
  for row, line in contents.trim_prefix("\u{feff}").lines() {
    if unicode.trim(line).is_empty() { continue }
    found = wordings.split(line, row)
    names.push(found[0])
    for wording in found {
      first_row = ideas.get_or_insert(wording.key, found[0]).at.row
      if first_row == row { continue }
      fail Remark {
        at: wording.at,
        message: "\"{wording.text}\" is in the list twice: it's also on line {first_row + 1}",
      }
    }
  }

  IdeaList { names: Frozen.of(names), ideas: Frozen.of(ideas) }
}

// The listed ideas that aren't among those that were placed, in the list's order.
pub fn IdeaList.unplaced(self, placed_keys: Set<Text>) -> List<Text> {
  @names.filter(name => not placed_keys.has(name.key)).map(name => name.text)
}
