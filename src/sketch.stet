// One person's chart once it's been read: the way that its axes run, and each name with its spot.
import ./glossary { Glossary }
import ./grid { Phrase }
import ./names
import ./orientation { Orientation }
import ./rating { Spot, amount }
import ./remarks { Point, Remark }
import ./votes { Rating }

// `written_at` is where the name starts.
pub data Placement {
  name: Text,
  written_at: Point,
  is_wrapped: Bool,
  spot: Spot,
  is_listed: Bool = false,
}

// The name as it's printed. The team's list has its own spelling.
pub fn Placement.spelling(self) -> Text {
  if @is_listed { @name } else { names.tidied(@name) }
}

// `inner_labels` are the phrases on the chart that were taken as labels with no warning.
pub data Sketch {
  growth: Orientation,
  glossary: Glossary,
  placements: List<Placement>,
  inner_labels: List<Phrase>,
  warnings: List<Remark>,
}

pub fn label_warning(label: Phrase) -> Remark {
  Remark {
    at: label.start(),
    message: "\"{label.text}\" is taken as a label: give it a marker if it's an idea",
  }
}

// A warning for each of the team's ideas that this chart only has as a label.
pub fn Sketch.lost_ideas(self, team_keys: Set<Text>) -> List<Remark> {
  suspects =
    @inner_labels.filter(label => @glossary.idea_keys(label.text).any(key => team_keys.has(key)))
  if suspects.is_empty() { return [] }
  lacked = team_keys.difference(Set.of(@placements.map(placed => names.key(placed.name))))
  suspects
    .filter(label => @glossary.idea_keys(label.text).any(key => lacked.has(key)))
    .map(label => label_warning(label))
}

// One placement for each part of a group such as "A,B". A wrapped name is never a group.
pub fn Placement.parts(self, glossary: Glossary) -> List<Placement> {
  claim every part in result { part.spot == @spot }

  if @is_wrapped { return [self] }
  glossary.parts(@name).map(part => Placement {
    ..self,
    name: part.text,
    written_at: Point { ..@written_at, column: @written_at.column + part.indent },
  })
}

// The sketch with each group such as "A,B" replaced by its parts, which share its spot.
pub fn Sketch.ungrouped(self) -> Sketch {
  // Each part of a group is placed at the group's spot, and any other name stays as it was.
  claim every typed in @placements {
    if not typed.is_wrapped and @glossary.is_group(typed.name) {
      every part in names.between_commas(typed.name) {
        any placed in result.placements { placed.name == part.text and placed.spot == typed.spot }
      }
    } else {
      result.placements.has(typed)
    }
  }

  // Nothing else is placed, and nor is the group itself.
  claim every placed in result.placements {
    any typed in @placements {
      if not typed.is_wrapped and @glossary.is_group(typed.name) {
        placed.spot == typed.spot
          and any part in names.between_commas(typed.name) { placed.name == part.text }
      } else {
        placed == typed
      }
    }
  }

  claim identical(result, Sketch { ..self, placements: result.placements })

  Sketch { ..self, placements: @placements.flat_map(placed => placed.parts(@glossary)) }
}

fn Placement.resolved(self, glossary: Glossary) -> Placement {
  key = names.key(@name)
  idea = glossary.meaning(key) else return self
  Placement {
    ..self,
    name: idea.text,
    is_wrapped: false,
    is_listed: glossary.listed(key) is not none,
  }
}

// The sketch with each name that was typed replaced by the idea that it stands for.
pub fn Sketch.resolved(self) -> Sketch {
  // No legend or list adds an idea to the chart, takes one off it or changes its rankings.
  claim result.placements.size == @placements.size
  claim result.ratings() == @ratings() by { prove identical(result.spots(), @spots()) }

  // A name goes through the chart's legend once, and then through the list.
  claim every index, typed in @placements {
    (name, key) = if @glossary.legend.get(names.key(typed.name)) is some(entry) {
      (entry.idea.text, entry.idea.key)
    } else {
      (typed.name, names.key(typed.name))
    }

    if @glossary.list is some(list) and list.ideas.get(key) is some(first) {
      result.placements[index].spelling() == first.text
    } else {
      result.placements[index].name == name
    }
  }

  claim every warning in @warnings { result.warnings.has(warning) }

  if @glossary.is_empty() { return self }
  placements = @placements.map(placed => placed.resolved(@glossary))
  unused = @glossary.unused(@placements.map(placed => placed.name))
  unlisted = placements
    .filter(placed => @glossary.list is not none and not placed.is_listed)
    .map(placed => Remark {
      at: placed.written_at,
      message: "\"{placed.spelling()}\" is unlisted, but still counts",
    })

  Sketch { ..self, placements, warnings: @warnings + unused + unlisted }
}

fn Sketch.spots(self) -> List<Spot> { @placements.map(placed => placed.spot) }

// A rating for each of the placements.
pub fn Sketch.ratings(self) -> List<Rating> {
  claim result.size == @placements.size
  claim every i, a in @placements {
    every j, b in @placements {
      (result[i].effort <= result[j].effort)
          == (amount(a.spot, @growth.effort) <= amount(b.spot, @growth.effort))
        and (result[i].benefit <= result[j].benefit)
          == (amount(a.spot, @growth.benefit) >= amount(b.spot, @growth.benefit))
    }
  } by {
    rating.ratings_follow_the_chart(@spots(), @growth, i, j)
  }

  rating.rate(@spots(), @growth)
}

// The ideas of one group end up tied on both axes, wherever they are among the placements.
pub proof fn a_group_is_tied(chart: Sketch, typed: Placement, i: Size, j: Size) {
  claim if typed.parts(chart.glossary) returns parts
      and chart.ungrouped() returns parted
      and parted.resolved() returns found
      and i < parted.placements.size
      and j < parted.placements.size
      and parts.has(parted.placements[i])
      and parts.has(parted.placements[j]) {
    found.ratings()[i] == found.ratings()[j]
  }
}
