// Finds the phrases that stand right above one another, and so might be the lines of one name.
import ./grid { Phrase }
import ./page { Page, Role }
import ./remarks { Point }

// A phrase, and the spot that a marker or a leader line gave it.
pub data Piece { phrase: Phrase, role: Role, spot: Point? }

// How far two phrases are from being aligned on the left, in the middle or on the right.
fn misalignment(a: Phrase, b: Phrase) -> Int {
  (left, right) = (a.first - b.first, a.last - b.last)
  min((left + right).abs(), 2 * min(left.abs(), right.abs()))
}

// Inside a chart, a word such as "cost" may be the end of a name. Outside it, a label stays a
// label.
fn may_stack(page: Page, a: Size, b: Size) -> Bool {
  if page.is_inside(a) or page.is_inside(b) { return page.is_inside(a) and page.is_inside(b) }
  page.roles[a] is :name and page.roles[b] is :name
}

// The best aligned of the phrases that overlap this one in the row `down` rows below.
fn nearest(page: Page, index: Size, down: Int) -> Size? {
  phrase = page.phrases[index]
  var touching = List<Size>()
  for column in phrase.first..=phrase.last {
    other = page.phrase_at(Point { row: phrase.row + down, column }) else continue
    if may_stack(page, index, other) { _ = touching.push_unique(other) }
  }

  touching.min_by(other => misalignment(phrase, page.phrases[other]))
}

fn next_line(page: Page, index: Size, down: Int) -> Size? {
  other = try nearest(page, index, down)
  if nearest(page, other, -down) == index { other } else { none }
}

// Every phrase is in exactly one stack, which runs downward. Most stacks have one piece.
pub fn find(page: Page, spots: Map<Size, Point>) -> List<List<Piece>> {
  var stacks = List<List<Piece>>()
  for top in 0..page.phrases.size {
    if next_line(page, top, -1) is not none { continue }
    var stack = List<Piece>(), next: Size? = top
    while next is some(index) {
      spot = spots.get(index)
      role = if spot is none { page.roles[index] } else { Role.name }
      stack.push(Piece { phrase: page.phrases[index], role, spot })
      next = next_line(page, index, 1)
    }

    stacks.push(stack)
  }

  stacks
}
