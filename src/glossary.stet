// Says which idea each name on one chart stands for.
import ./idea_list { IdeaList }
import ./legends { Legend }
import ./names { Part }
import ./remarks { Remark }
import ./wordings { Wording }

// The chart's own legend, and the team's list if there is one.
pub data Glossary { legend: Legend = Map(), list: IdeaList? = none }

// What the list calls the name with this key, once that has been through the legend.
pub fn Glossary.listed(self, key: Str) -> Wording? {
  some(given) = @list else return none
  if @legend.get(key) is some(entry) {
    given.ideas.get(entry.idea.key)
  } else {
    given.ideas.get(key)
  }
}

// The idea that the name with this key stands for, or none if the glossary doesn't have the name.
pub fn Glossary.meaning(self, key: Str) -> Wording? { @listed(key) else @legend.get(key)?.idea }

// The key of the idea that the name with this key comes to.
pub fn Glossary.idea_key(self, key: Str) -> Text { @meaning(key)?.key else key }

fn Glossary.has(self, name: Str) -> Bool {
  claim result
    == (@legend.has(names.key(name)) or (@list is some(given) and given.ideas.has(names.key(name))))

  @meaning(names.key(name)) is not none
}

// Whether a name that's typed on one line is several, as "A,B" is. One that the glossary has as a
// whole already stands for an idea.
pub fn Glossary.is_group(self, line: Str) -> Bool {
  claim result
    == (line.has(',')
      and not @has(line)
      and names.between_commas(line).size > 1
      and every part in names.between_commas(line) { @has(part.text) })

  if not line.has(',') or @has(line) { return false }
  parts = names.between_commas(line)
  parts.size > 1 and parts.all(part => @has(part.text))
}

// The names on a line: each part of a group, or else the whole line.
pub fn Glossary.parts(self, line: Str) -> List<Part> {
  if @is_group(line) { names.between_commas(line) } else { [Part { text: line, indent: 0 }] }
}

pub fn Glossary.part_keys(self, line: Str) -> List<Text> {
  @parts(line).map(part => names.key(part.text))
}

// Whether a line is one of the legend's left sides, or a group of them.
pub fn Glossary.has_only_left_sides(self, line: Str) -> Bool {
  not @legend.is_empty() and @part_keys(line).all(key => @legend.has(key))
}

// The keys of the ideas that the names on a line come to.
pub fn Glossary.idea_keys(self, line: Str) -> List<Text> {
  @part_keys(line).map(key => @idea_key(key))
}

// The keys of the legend's left sides and of the list's wordings.
pub fn Glossary.keys(self) -> Set<Text> {
  var keys = Set.of(@legend.keys())
  if @list is some(given) { keys.extend(given.ideas.keys()) }
  keys
}

pub fn Glossary.is_empty(self) -> Bool { @legend.is_empty() and @list is none }

// A warning for each entry of the legend that isn't among the names that were placed.
pub fn Glossary.unused(self, placed: [Text]) -> List<Remark> {
  keys = Set.of(placed.map(name => names.key(name)))
  @legend.values().filter(entry => not keys.has(entry.left.key)).map(entry => Remark {
    at: entry.left.at,
    message: "the entry for \"{entry.idea.text}\" is unused, since \"{entry.left.text}\" isn't placed on the chart",
  })
}
