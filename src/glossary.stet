// Says which idea each name on one chart stands for.
import ./legends { Legend }
import ./names
import ./remarks { Remark }
import ./wordings { Wording }

pub data Glossary { legend: Legend = Map() }

// The idea that the name with this key stands for, or none if the glossary doesn't have the name.
pub fn Glossary.meaning(self, key: Str) -> Wording? { @legend.get(key)?.idea }

// The key of the idea that the name with this key comes to.
pub fn Glossary.idea_key(self, key: Str) -> Text { @meaning(key)?.key else key }

pub fn Glossary.is_empty(self) -> Bool { @legend.is_empty() }

// A warning for each entry of the legend that isn't among the names that were placed.
pub fn Glossary.unused(self, placed: [Text]) -> List<Remark> {
  keys = Set.of(placed.map(name => names.key(name)))
  @legend.values().filter(entry => not keys.has(entry.left.key)).map(entry => Remark {
    at: entry.left.at,
    message: "the entry for \"{entry.idea.text}\" is unused, since \"{entry.left.text}\" isn't placed on the chart",
  })
}
