// Reads one person's chart into a sketch. How its names wrap depends on teammates' charts, so that
// takes two steps, with a draft between them.
import ./axis_labels { AxisLabels }
import ./clues { Axis }
import ./frames { Frame }
import ./glossary { Glossary }
import ./grid { Phrase, tab_width }
import ./idea_list { IdeaList }
import ./legends
import ./names
import ./orientation
import ./page { Page }
import ./rating { Spot }
import ./remarks { Point, Remark }
import ./sketch { Placement, Sketch, label_warning }
import ./spots { Spots }
import ./stacks { Neighbors, Piece }
import ./wrapping { Block, Vocabulary }

// A chart that's been read as far as it can be without the others: all but its wrapped names.
pub type Draft {
  frame: Frame,
  glossary: Glossary,
  neighbors: Neighbors,
  labels: AxisLabels,
  splits: List<(Phrase, Phrase)>,
  arrowheads: Set<Point>,
  warnings: List<Remark>,
}

// The warnings about how the chart is drawn. `first_row` is where its lines start in their file.
fn drawing_warnings(page: Page, lines: [Text], first_row: Int) -> List<Remark> {
  var warnings = List<Remark>()
  if lines.find_where(line => line.has('\t')) is some(index) {
    warnings.push(Remark {
      at: Point { row: first_row + index, column: 0 },
      message: "tabs are taken to stop every {tab_width} columns",
    })
  }

  if page.first_gap_end() is some(at) {
    warnings.push(Remark {
      at,
      message: "the vertical axis goes on here after a gap, so this is taken as part of the chart",
    })
  }

  warnings
}

// `first_row` is where the lines start in their file. Fails with a Remark if they can't be read.
pub fn Draft.new(lines: [Text], first_row: Int, list: IdeaList? = none) -> Draft {
  drawing = lines[..legends.drawing_size(lines)]
  glossary = Glossary { legend: legends.parse(lines, first_row), list }
  page = Page(drawing, first_row, glossary)
  var warnings = drawing_warnings(page, drawing, first_row)
  spots = Spots(page, edit warnings)
  (labels, roles) = axis_labels.read(page, spots)
  Draft {
    frame: page.frame,
    glossary,
    neighbors: Neighbors(page, spots, roles),
    labels,
    splits: page.splits(),
    arrowheads: page.arrowheads,
    warnings,
  }
}

fn marked_spot(pieces: [Piece]) -> Point? { pieces.filter_map(piece => piece.spot).first() }

fn Draft.is_on_chart(self, pieces: [Piece]) -> Bool {
  @frame.contains(marked_spot(pieces) else pieces[0].phrase.start())
}

// The keys of the ideas whose names can only be read one way.
pub fn Draft.sure_keys(self) -> Set<Text> {
  on_chart = @neighbors.stacks(Vocabulary.empty()).filter(stack => @is_on_chart(stack))
  sure = on_chart.flat_map(stack => wrapping.sure_names(stack))
  Set.of(sure.flat_map(line => @glossary.idea_keys(line)))
}

// A name without a marker stands at its middle, which stays put when an axis is reversed.
fn spot_of(pieces: [Piece]) -> Spot {
  if marked_spot(pieces) is some(at) { return Spot { down: 2 * at.row, right: 2 * at.column } }
  var left = pieces[0].phrase.first, right = pieces[0].phrase.last
  for piece in pieces {
    left = min(left, piece.phrase.first)
    right = max(right, piece.phrase.last)
  }

  Spot { down: pieces[0].phrase.row + pieces[pieces.size - 1].phrase.row, right: left + right }
}

// The chart's labels and names, each with all of its lines.
fn Draft.blocks(self, team_keys: Set<Text>) -> List<Block> {
  claim every piece in @neighbors.pieces {
    any block in result {
      any other in block.pieces { identical(other, piece) }
    }
  }

  known = Vocabulary(team_keys, @glossary, @sure_keys())
  stacked = @neighbors.stacks(known)
  marks_all = stacked.all(stack => {
    marked_spot(stack) is not none
      or not @is_on_chart(stack)
      or stack.all(piece => piece.role is not :name)
  })

  stacked.flat_map(stack => wrapping.split(stack, known, marks_all))
}

fn Draft.is_idea(self, block: Block) -> Bool { not block.is_label() and @is_on_chart(block.pieces) }

// The keys of the ideas that are placed through the chart's legend. They needn't be sure ones,
// since one letter is often right above another.
pub fn Draft.legend_keys(self, team_keys: Set<Text>) -> Set<Text> {
  if @glossary.legend.is_empty() { return Set() }
  ideas = @blocks(team_keys).filter(block => @is_idea(block))
  typed =
    ideas.flat_map(block => placement(block).parts(@glossary)).map(part => names.key(part.name))
  Set.of(typed.filter(key => @glossary.legend.has(key)).map(key => @glossary.idea_key(key)))
}

fn placement(block: Block) -> Placement {
  Placement {
    name: wrapping.joined(block.pieces),
    written_at: block.pieces[0].phrase.start(),
    is_wrapped: block.pieces.size > 1,
    spot: spot_of(block.pieces),
  }
}

fn left_out_warning(block: Block) -> Remark {
  name = wrapping.joined(block.pieces)
  Remark {
    at: block.pieces[0].phrase.start(),
    message: "\"{name}\" is outside the chart, and is left out",
  }
}

fn doubts(block: Block) -> List<Text> {
  name = wrapping.joined(block.pieces)
  var messages = List<Text>()
  if block.is_guess { messages.push("\"{name}\" is taken as one wrapped name") }
  if block.may_go_on {
    messages.push("\"{name}\" and the line under it are taken as two ideas")
  }

  if block.is_stray and messages.is_empty() {
    messages.push("\"{name}\" is taken as an idea, though it may be part of a name that it touches")
  }

  messages
}

// Whether this is an axis label that's on the chart with no reason to be there. An L or a box has
// room for its labels outside it, though one may stand by an arrowhead.
fn Draft.is_out_of_place(self, piece: Piece) -> Bool {
  label = piece.phrase
  beside = [label.first - 2, label.first - 1, label.last + 1, label.last + 2]
  piece.role is :axis_label(_)
    and @is_on_chart([piece])
    and not Axis.all.any(axis => clues.is_divider(@frame, axis))
    and not beside.any(column => @arrowheads.has(Point { row: label.row, column }))
}

fn Draft.block_warnings(self, block: Block) -> List<Remark> {
  first = block.pieces[0]
  if block.is_label() {
    return if @is_out_of_place(first) { [label_warning(first.phrase)] } else { [] }
  }

  if not @is_on_chart(block.pieces) { return [left_out_warning(block)] }
  doubts(block).map(message => Remark { at: first.phrase.start(), message })
}

// A warning wherever a line of an idea's name may have been typed as one with the text beside it.
fn Draft.split_warnings(self, blocks: [Block]) -> List<Remark> {
  if @splits.is_empty() { return [] }
  ideas = blocks.filter(block => @is_idea(block))
  starts = Set.of(ideas.flat_map(block => block.pieces.map(piece => piece.phrase.start())))
  @splits
    .filter(((left, right)) => starts.has(left.start()) or starts.has(right.start()))
    .map(((left, right)) => Remark {
      at: left.start(),
      message: "\"{left.text}\" and \"{right.text}\" are read apart: put them in brackets if they're one name, or else two spaces apart",
    })
}

// The warnings about how the chart's text was sorted into ideas and labels.
fn Draft.text_warnings(self, blocks: [Block]) -> List<Remark> {
  claim every block in blocks {
    if not block.is_label() and not @is_on_chart(block.pieces) {
      result.has(left_out_warning(block))
    }
  }

  var warnings = blocks.flat_map(block => @block_warnings(block)) + @split_warnings(blocks)
  if not blocks.any(block => @is_idea(block)) {
    warnings.push(Remark {
      at: Point { row: @frame.top, column: @frame.left },
      message: "this chart has no ideas on it",
    })
  }

  warnings
}

// In reading order.
fn Draft.placements(self, blocks: [Block]) -> List<Placement> {
  claim every block in blocks {
    if @is_idea(block) { result.has(placement(block)) }
  }

  var placements = blocks.filter_map(block => if @is_idea(block) { placement(block) } else { none })
  placements.sort_by(placed => (placed.written_at.row, placed.written_at.column))
  placements
}

// `team_keys` has the sure keys of everyone's charts, and teammates' legend keys. Fails with a
// Remark if the axes' labels contradict each other.
pub fn Draft.finish(self, team_keys: Set<Text>) -> Sketch {
  // Whatever isn't a label is placed if it's on the chart, and otherwise I'm told where it is.
  claim if succeeds {
    every block in @blocks(team_keys) {
      if block.pieces.size > 1 or block.pieces[0].role is :name {
        if @is_on_chart(block.pieces) {
          result.placements.has(placement(block))
        } else {
          result.warnings.has(left_out_warning(block))
        }
      }
    }
  }

  blocks = @blocks(team_keys)
  labels = blocks.filter_map(block => if block.is_label() { block.pieces[0] } else { none })
  inner = labels.filter(label => @is_on_chart([label]) and not @is_out_of_place(label))
  var warnings = @warnings + @text_warnings(blocks)
  growth =
    orientation.find(@frame, @labels.made_of(labels.map(label => label.phrase)), edit warnings)
  Sketch {
    growth,
    glossary: @glossary,
    placements: @placements(blocks),
    inner_labels: inner.map(label => label.phrase),
    warnings,
  }
}
