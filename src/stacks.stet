// Finds the phrases that stand right above one another, and so might be the lines of one name.
import ./grid { Phrase }
import ./marks { Step, north, south }
import ./page { Page, Role }
import ./remarks { Point }
import ./spots { Spots }
import ./wrapping { Vocabulary }

// A phrase, and the spot that a marker or a leader line gave it. Where one phrase touches two on
// the next row, all three are contested, since they may be stacked wrongly.
pub data Piece { phrase: Phrase, role: Role, spot: Point?, is_contested: Bool }

// How far two phrases are from being aligned on the left, in the middle or on the right.
fn misalignment(a: Phrase, b: Phrase) -> Int {
  (left, right) = (a.first - b.first, a.last - b.last)
  min((left + right).abs(), 2 * min(left.abs(), right.abs()))
}

// Inside a chart, a word such as "cost" may be the end of a name. Outside it, a label stays a
// label.
fn may_stack(page: Page, roles: [Role], a: Size, b: Size) -> Bool {
  if page.is_inside(a) or page.is_inside(b) { return page.is_inside(a) and page.is_inside(b) }
  roles[a] is :name and roles[b] is :name
}

// The phrases that overlap this one on the next row, and may be lines of the same name.
fn touching(page: Page, roles: [Role], index: Size, way: Step) -> List<Size> {
  page.touching(index, way).filter(other => may_stack(page, roles, index, other))
}

// A chart's pieces, and for each one the positions of those right above it and right below it.
pub type Neighbors {
  pub readonly pieces: List<Piece>,
  above: List<List<Size>>,
  below: List<List<Size>>,
}

// `roles` has one for each of the page's phrases.
pub fn Neighbors.new(page: Page, spots: Spots, roles: [Role]) -> Neighbors {
  claim result.pieces.map(piece => piece.phrase) == page.phrases

  count = page.phrases.size
  above = List.filled_by(count, index => touching(page, roles, index, north))
  below = List.filled_by(count, index => touching(page, roles, index, south))
  Neighbors {
    pieces: List.filled_by(count, index => {
      spot = spots.by_phrase.get(index)
      role = if spot is none { roles[index] } else { Role.name }
      is_contested = max(above[index].size, below[index].size) > 1
        or above[index].any(upper => below[upper].size > 1)
        or below[index].any(lower => above[lower].size > 1)
      Piece { phrase: page.phrases[index], role, spot, is_contested }
    }),
    above,
    below,
  }
}

// Of the pieces above or below this one, the likeliest to be a line of the same name. Alignment
// only breaks ties, since on a crowded chart another name may line up just as well.
fn Neighbors.likeliest(self, index: Size, others: [Size], known: Vocabulary) -> Size? {
  if others is [only] { return only }
  others.min_by(other => {
    (upper, lower) = if @pieces[other].phrase.row < @pieces[index].phrase.row {
      (other, index)
    } else {
      (index, other)
    }

    bond = known.bond(@pieces[upper], @pieces[lower])

    // Two of a teammate's ideas are parted with no warning, so any other line above comes first.
    is_silent = other == upper and known.knows([@pieces[upper]]) and known.knows([@pieces[lower]])
    (-Int(bond), is_silent, misalignment(@pieces[upper].phrase, @pieces[lower].phrase))
  })
}

// Every piece is in exactly one stack, which runs downward. Most stacks have one piece.
pub fn Neighbors.stacks(self, known: Vocabulary) -> List<List<Piece>> {
  claim every piece in @pieces {
    any stack in result {
      any other in stack { identical(other, piece) }
    }
  }

  claim result.sum(stack => stack.size) == @pieces.size

  ups = List.filled_by(@pieces.size, index => @likeliest(index, @above[index], known))
  downs = List.filled_by(@pieces.size, index => @likeliest(index, @below[index], known))

  // The pieces are in reading order, so the one above is already in a stack.
  var stacks = List<List<Piece>>(), stack_of = List<Size>()
  for index, piece in @pieces {
    if ups[index] is some(upper) and upper < index and downs[upper] == index {
      stacks[stack_of[upper]].push(piece)
      stack_of.push(stack_of[upper])
    } else {
      stack_of.push(stacks.size)
      stacks.push([piece])
    }
  }

  stacks
}
