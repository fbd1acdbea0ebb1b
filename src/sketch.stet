// Reads one person's chart: its axes, and then the name and the spot of each idea.
import ./clues { Axis, Clue }
import ./frames { Frame }
import ./glossary { Glossary }
import ./grid { Phrase, tab_width }
import ./idea_list { IdeaList }
import ./two_line_labels { TwoLineLabel }
import ./leaders
import ./legends
import ./markers
import ./names
import ./orientation { Orientation }
import ./page { Page }
import ./rating { Spot, amount }
import ./remarks { Point, Remark }
import ./stacks { Neighbors, Piece }
import ./votes { Rating }
import ./wrapping { Block, Vocabulary }

// `written_at` is where the name starts.
pub data Placement {
  name: Text,
  written_at: Point,
  is_wrapped: Bool,
  spot: Spot,
  is_listed: Bool = false,
}

// The name as it's printed. The team's list has its own spelling.
pub fn Placement.spelling(self) -> Text {
  if @is_listed { @name } else { names.tidied(@name) }
}

// `inner_labels` are the phrases on the chart that were taken as labels with no warning.
pub data Sketch {
  growth: Orientation,
  glossary: Glossary,
  placements: List<Placement>,
  inner_labels: List<Phrase>,
  warnings: List<Remark>,
}

fn label_warning(label: Phrase) -> Remark {
  Remark {
    at: label.start(),
    message: "\"{label.text}\" is taken as a label: give it a marker if it's an idea",
  }
}

// A warning for each of the team's ideas that this chart only has as a label.
pub fn Sketch.lost_ideas(self, team_keys: Set<Text>) -> List<Remark> {
  suspects =
    @inner_labels.filter(label => @glossary.idea_keys(label.text).any(key => team_keys.has(key)))
  if suspects.is_empty() { return [] }
  lacked = team_keys.difference(Set.of(@placements.map(placed => names.key(placed.name))))
  suspects
    .filter(label => @glossary.idea_keys(label.text).any(key => lacked.has(key)))
    .map(label => label_warning(label))
}

// One placement for each part of a group such as "A,B". A wrapped name is never a group.
fn Placement.parts(self, glossary: Glossary) -> List<Placement> {
  claim every part in result { part.spot == @spot }

  if @is_wrapped { return [self] }
  glossary.parts(@name).map(part => Placement {
    ..self,
    name: part.text,
    written_at: Point { ..@written_at, column: @written_at.column + part.indent },
  })
}

// The sketch with each group such as "A,B" replaced by its parts, which share its spot.
pub fn Sketch.ungrouped(self) -> Sketch {
  // Each part of a group is placed at the group's spot, and any other name stays as it was.
  claim every typed in @placements {
    if not typed.is_wrapped and @glossary.is_group(typed.name) {
      every part in names.between_commas(typed.name) {
        any placed in result.placements { placed.name == part.text and placed.spot == typed.spot }
      }
    } else {
      result.placements.has(typed)
    }
  }

  // Nothing else is placed, and nor is the group itself.
  claim every placed in result.placements {
    any typed in @placements {
      if not typed.is_wrapped and @glossary.is_group(typed.name) {
        placed.spot == typed.spot
          and any part in names.between_commas(typed.name) { placed.name == part.text }
      } else {
        placed == typed
      }
    }
  }

  claim identical(result, Sketch { ..self, placements: result.placements })

  Sketch { ..self, placements: @placements.flat_map(placed => placed.parts(@glossary)) }
}

fn Placement.resolved(self, glossary: Glossary) -> Placement {
  key = names.key(@name)
  idea = glossary.meaning(key) else return self
  Placement {
    ..self,
    name: idea.text,
    is_wrapped: false,
    is_listed: glossary.listed(key) is not none,
  }
}

// The sketch with each name that was typed replaced by the idea that it stands for.
pub fn Sketch.resolved(self) -> Sketch {
  // No legend or list adds an idea to the chart, takes one off it or changes its rankings.
  claim result.placements.size == @placements.size
  claim result.ratings() == @ratings() by { prove identical(result.spots(), @spots()) }

  // A name goes through the chart's legend once, and then through the list.
  claim every index, typed in @placements {
    (name, key) = if @glossary.legend.get(names.key(typed.name)) is some(entry) {
      (entry.idea.text, entry.idea.key)
    } else {
      (typed.name, names.key(typed.name))
    }

    if @glossary.list is some(list) and list.ideas.get(key) is some(first) {
      result.placements[index].spelling() == first.text
    } else {
      result.placements[index].name == name
    }
  }

  claim every warning in @warnings { result.warnings.has(warning) }

  if @glossary.is_empty() { return self }
  placements = @placements.map(placed => placed.resolved(@glossary))
  unused = @glossary.unused(@placements.map(placed => placed.name))
  unlisted = placements
    .filter(placed => @glossary.list is not none and not placed.is_listed)
    .map(placed => Remark {
      at: placed.written_at,
      message: "\"{placed.spelling()}\" is unlisted, but still counts",
    })

  Sketch { ..self, placements, warnings: @warnings + unused + unlisted }
}

fn Sketch.spots(self) -> List<Spot> { @placements.map(placed => placed.spot) }

// A rating for each of the placements.
pub fn Sketch.ratings(self) -> List<Rating> {
  claim result.size == @placements.size
  claim every i, a in @placements {
    every j, b in @placements {
      (result[i].effort <= result[j].effort)
          == (amount(a.spot, @growth.effort) <= amount(b.spot, @growth.effort))
        and (result[i].benefit <= result[j].benefit)
          == (amount(a.spot, @growth.benefit) >= amount(b.spot, @growth.benefit))
    }
  } by {
    rating.ratings_follow_the_chart(@spots(), @growth, i, j)
  }

  rating.rate(@spots(), @growth)
}

// The ideas of one group end up tied on both axes, wherever they are among the placements.
pub proof fn a_group_is_tied(chart: Sketch, typed: Placement, i: Size, j: Size) {
  claim if typed.parts(chart.glossary) returns parts
      and chart.ungrouped() returns parted
      and parted.resolved() returns found
      and i < parted.placements.size
      and j < parted.placements.size
      and parts.has(parted.placements[i])
      and parts.has(parted.placements[j]) {
    found.ratings()[i] == found.ratings()[j]
  }
}

// A chart that's been read as far as it can be without the others: all but its wrapped names.
pub type Draft {
  frame: Frame,
  glossary: Glossary,
  neighbors: Neighbors,
  splits: List<(Phrase, Phrase)>,
  arrowheads: Set<Point>,
  wraps: List<TwoLineLabel>,
  warnings: List<Remark>,
}

// `first_row` is where the lines start in their file. Fails with a Remark if they can't be read.
pub fn Draft.new(lines: [Text], first_row: Int, list: IdeaList? = none) -> Draft {
  drawing = lines[..legends.drawing_size(lines)]
  glossary = Glossary { legend: legends.parse(lines, first_row), list }
  var page = Page(drawing, first_row, glossary)
  var warnings = List<Remark>()
  if drawing.find_where(line => line.has('\t')) is some(index) {
    warnings.push(Remark {
      at: Point { row: first_row + index, column: 0 },
      message: "tabs are taken to stop every {tab_width} columns",
    })
  }

  if page.first_gap_end(glossary) is some(at) {
    warnings.push(Remark {
      at,
      message: "the vertical axis goes on here after a gap, so this is taken as part of the chart",
    })
  }

  var leads = leaders.follow(page, edit warnings)
  markers.pair(page, leads.ticks, edit leads.spots, edit warnings)
  page.join_labels(leads.spots, glossary)
  page.read_arrows(leads.cells, leads.spots)
  Draft {
    frame: page.frame,
    glossary,
    neighbors: Neighbors(page, leads.spots),
    splits: page.splits(),
    arrowheads: page.arrowheads,
    wraps: page.wraps,
    warnings,
  }
}

fn marked_spot(pieces: [Piece]) -> Point? { pieces.filter_map(piece => piece.spot).first() }

fn Draft.is_on_chart(self, pieces: [Piece]) -> Bool {
  @frame.contains(marked_spot(pieces) else pieces[0].phrase.start())
}

// Whether an axis label that's on the chart has a reason to be there. An L or a box has room for
// its labels outside it.
fn Draft.belongs_inside(self, label: Phrase) -> Bool {
  beside = [label.first - 2, label.first - 1, label.last + 1, label.last + 2]
  Axis.all.any(axis => clues.is_divider(@frame, axis))
    or beside.any(column => @arrowheads.has(Point { row: label.row, column }))
}

// The keys of the ideas whose names can only be read one way.
pub fn Draft.sure_keys(self) -> Set<Text> {
  on_chart = @neighbors.stacks(Vocabulary.empty()).filter(stack => @is_on_chart(stack))
  sure = on_chart.flat_map(stack => wrapping.sure_names(stack))
  Set.of(sure.flat_map(line => @glossary.idea_keys(line)))
}

// A name without a marker stands at its middle, which stays put when an axis is reversed.
fn spot_of(pieces: [Piece]) -> Spot {
  if marked_spot(pieces) is some(at) { return Spot { down: 2 * at.row, right: 2 * at.column } }
  var left = pieces[0].phrase.first, right = pieces[0].phrase.last
  for piece in pieces {
    left = min(left, piece.phrase.first)
    right = max(right, piece.phrase.last)
  }

  Spot { down: pieces[0].phrase.row + pieces[pieces.size - 1].phrase.row, right: left + right }
}

fn doubts(block: Block, name: Str) -> List<Text> {
  var messages = List<Text>()
  if block.is_guess { messages.push("\"{name}\" is taken as one wrapped name") }
  if block.may_go_on {
    messages.push("\"{name}\" and the line under it are taken as two ideas")
  }

  if block.is_stray and messages.is_empty() {
    messages.push("\"{name}\" is taken as an idea, though it may be part of a name that it touches")
  }

  messages
}

// The chart's labels and names, each with all of its lines.
fn Draft.blocks(self, team_keys: Set<Text>) -> List<Block> {
  claim every piece in @neighbors.pieces {
    any block in result {
      any other in block.pieces { identical(other, piece) }
    }
  }

  known = Vocabulary(team_keys, @glossary, @sure_keys())
  stacked = @neighbors.stacks(known)
  marks_all = stacked.all(stack => {
    marked_spot(stack) is not none
      or not @is_on_chart(stack)
      or stack.all(piece => piece.role is not :name)
  })

  stacked.flat_map(stack => wrapping.split(stack, known, marks_all))
}

fn Draft.is_idea(self, block: Block) -> Bool {
  (block.pieces.size > 1 or block.pieces[0].role is :name) and @is_on_chart(block.pieces)
}

// The keys of the ideas that are placed through the chart's legend. They needn't be sure ones,
// since one letter is often right above another.
pub fn Draft.legend_keys(self, team_keys: Set<Text>) -> Set<Text> {
  if @glossary.legend.is_empty() { return Set() }
  ideas = @blocks(team_keys).filter(block => @is_idea(block))
  typed =
    ideas.flat_map(block => placement(block).parts(@glossary)).map(part => names.key(part.name))
  Set.of(typed.filter(key => @glossary.legend.has(key)).map(key => @glossary.idea_key(key)))
}

fn placement(block: Block) -> Placement {
  Placement {
    name: wrapping.joined(block.pieces),
    written_at: block.pieces[0].phrase.start(),
    is_wrapped: block.pieces.size > 1,
    spot: spot_of(block.pieces),
  }
}

fn left_out_warning(block: Block) -> Remark {
  name = wrapping.joined(block.pieces)
  Remark {
    at: block.pieces[0].phrase.start(),
    message: "\"{name}\" is outside the chart, and is left out",
  }
}

// A warning wherever a line of an idea's name may have been typed as one with the text beside it.
fn Draft.split_warnings(self, blocks: [Block]) -> List<Remark> {
  if @splits.is_empty() { return [] }
  ideas = blocks.filter(block => @is_idea(block))
  starts = Set.of(ideas.flat_map(block => block.pieces.map(piece => piece.phrase.start())))
  @splits
    .filter(((left, right)) => starts.has(left.start()) or starts.has(right.start()))
    .map(((left, right)) => Remark {
      at: left.start(),
      message: "\"{left.text}\" and \"{right.text}\" are read apart: put them in brackets if they're one name, or else two spaces apart",
    })
}

// `team_keys` has the sure keys of everyone's charts, and teammates' legend keys. Fails with a
// Remark if the axes' labels contradict each other.
pub fn Draft.finish(self, team_keys: Set<Text>) -> Sketch {
  // Whatever isn't a label is placed if it's on the chart, and otherwise I'm told where it is.
  claim if succeeds {
    every block in @blocks(team_keys) {
      if block.pieces.size > 1 or block.pieces[0].role is :name {
        if @is_on_chart(block.pieces) {
          result.placements.has(placement(block))
        } else {
          result.warnings.has(left_out_warning(block))
        }
      }
    }
  }

  var labels = List<Clue>(), inner_labels = List<Phrase>()
  var placements = List<Placement>(), warnings = @warnings
  blocks = @blocks(team_keys)
  for done, block in blocks {
    // The prover can find this, but only by a long search.
    invariant every earlier in blocks[..done] {
      if earlier.pieces.size > 1 or earlier.pieces[0].role is :name {
        if @is_on_chart(earlier.pieces) {
          placements.has(placement(earlier))
        } else {
          warnings.has(left_out_warning(earlier))
        }
      }
    }

    if block.pieces is [piece] and piece.role is not :name {
      if piece.role is :axis_label(label) { labels.push(label) }
      if not @is_on_chart([piece]) { continue }
      if piece.role is :axis_label(_) and not @belongs_inside(piece.phrase) {
        warnings.push(label_warning(piece.phrase))
      } else {
        inner_labels.push(piece.phrase)
      }

      continue
    }

    if not @is_on_chart(block.pieces) {
      warnings.push(left_out_warning(block))
      continue
    }

    placed = placement(block)
    for message in doubts(block, placed.name) {
      warnings.push(Remark { at: placed.written_at, message })
    }

    placements.push(placed)
  }

  warnings += @split_warnings(blocks)
  if placements.is_empty() {
    warnings.push(Remark {
      at: Point { row: @frame.top, column: @frame.left },
      message: "this chart has no ideas on it",
    })
  }

  two_line_labels.join(edit labels, @wraps)
  labels.sort_by(label => (label.phrase.row, label.phrase.first))
  placements.sort_by(placed => (placed.written_at.row, placed.written_at.column))
  orientation.place_titles_and_keys(@frame, edit labels, edit warnings)
  growth = orientation.decide(@frame, labels, edit warnings)
  Sketch { growth, glossary: @glossary, placements, inner_labels, warnings }
}
