// The team's list of ideas, each with the other wordings that people may type for it.
import unicode
import ./remarks { Remark }
import ./wordings { Wording }

// `ideas` has the first name of each line, by the key of each wording on that line.
pub type IdeaList { pub readonly ideas: Map<Text, Wording> }

// Reads lines such as "Single sign-on = SSO". Fails with a Remark if a wording can't be read, or
// is on two lines.
pub fn IdeaList.new(contents: Str) -> IdeaList {
  var ideas = Map<Text, Wording>()
  for row, line in contents.trim_prefix("\u{feff}").lines() {
    if unicode.trim(line).is_empty() { continue }
    found = wordings.split(line, row)
    for wording in found {
      first_row = ideas.get_or_insert(wording.key, found[0]).at.row
      if first_row == row { continue }
      fail Remark {
        at: wording.at,
        message: "\"{wording.text}\" is in the list twice: it's also on line {first_row + 1}",
      }
    }
  }

  IdeaList { ideas }
}
