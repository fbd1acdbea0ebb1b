// Tells the drawing from the writing. A hyphen may be part of an axis, a leader line or a name, and
// only its neighbors say which.
import unicode

// A move to a neighboring cell.
pub data Step { down: Int, right: Int }

pub const north = Step { down: -1, right: 0 }
pub const south = Step { down: 1, right: 0 }
pub const west = Step { down: 0, right: -1 }
pub const east = Step { down: 0, right: 1 }

pub fn Step.opposite(self) -> Step { Step { down: -@down, right: -@right } }

pub type Mark =
  | blank
  | text
  | marker
  | stroke(Step)  // a straight piece of a line, which runs this way and the opposite way
  | joint         // a corner, a fork or a crossing
  | arrowhead(Step)
  | frame  // part of an axis, a border or a divider, once those have been found

pub fn Mark.is_line(self) -> Bool { self is :stroke(_) | :joint | :arrowhead(_) }

// Whether this is a straight piece of line, or an arrowhead, that lies along `step`.
pub fn Mark.runs(self, step: Step) -> Bool {
  self is :stroke(way) | :arrowhead(way) and (way == step or way == step.opposite())
}

// One column of a line. A glyph that's two columns wide is followed by an empty one.
pub data Cell { glyph: Text, mark: Mark }

fn usual_mark(glyph: Str) -> Mark {
  if glyph.is_empty() { return :text }
  if unicode.trim(glyph).is_empty() { return :blank }
  if "*•●○◦·∙■□◆◇★☆×".contains(glyph) { return :marker }
  if "-_=.–—─━═┄┈╌".contains(glyph) { return :stroke(east) }
  if "|:│┃║┆┊╎¦".contains(glyph) { return :stroke(south) }
  if "+'`┌┐└┘├┤┬┴┼╭╮╰╯┏┓┗┛┣┫┳┻╋╔╗╚╝╠╣╦╩╬".contains(glyph) { return :joint }
  match glyph {
    "/" | "\u{2571}" => :stroke(Step { down: -1, right: 1 })
    "\\" | "\u{2572}" => :stroke(Step { down: 1, right: 1 })
    "^" | "↑" | "▲" => :arrowhead(north)
    "↓" | "▼" => :arrowhead(south)
    "<" | "←" | "◀" | "◄" => :arrowhead(west)
    ">" | "→" | "▶" | "►" => :arrowhead(east)
    else => :text
  }
}

// Marks the glyphs of one line. `above` is the line before it, and `is_wrapping` says that an
// earlier line has left a bracket open.
pub fn classify(glyphs: [Text], above: [Cell], is_wrapping: Bool) -> List<Cell> {
  var row = glyphs.map(glyph => Cell { glyph, mark: usual_mark(glyph) })
  keep_enclosed(edit row, "[", "]", is_wrapping)
  keep_enclosed(edit row, "\"", "\"", true)
  keep_attached_punctuation(edit row)
  mark_lone_letters(edit row, above)
  keep_joined_symbols(edit row)
  keep_spaced_punctuation(edit row)
  row
}

fn mark_at(row: [Cell], column: Int) -> Mark { row.get(column)?.mark else :blank }

fn keep_as_text(edit cells: [Cell]) {
  for edit cell in cells { cell.mark = :text }
}

// Whatever is in brackets or quotes is writing. If `may_be_unpaired`, the closer might be another
// name's, so two spaces part names as they usually do.
fn keep_enclosed(edit row: [Cell], opener: Str, closer: Str, may_be_unpaired: Bool) {
  var opened: Int? = none
  for column in 0..row.size {
    if opened is some(start) and row[column].glyph == closer {
      if not (may_be_unpaired and has_wide_gap(row[start + 1..column])) {
        keep_as_text(edit row[start..column])
      }

      opened = none
    } else if row[column].glyph == opener {
      opened = column
    }
  }
}

fn has_wide_gap(cells: [Cell]) -> Bool {
  cells.map(cell => cell.glyph[..]).join("").trim().contains("  ")
}

// A stretch of symbols, with text or a blank on each side.
data Run { start: Int, end: Int, symbols: Text }

fn symbol_runs(row: [Cell]) -> List<Run> {
  var runs = List<Run>()
  for column, cell in row {
    if cell.mark is :text | :blank { continue }
    if mark_at(row, column - 1) is :text | :blank {
      runs.push(Run { start: column, end: column, symbols: "" })
    }

    edit run = runs[runs.size - 1]
    run.end += 1
    run.symbols.add(cell.glyph)
  }

  runs
}

const inside_a_word = ["-", "–", "—", "_", "/", "\\", ".", "'", ":", "+", "=", ">", "->", "://"]
const after_a_word = ["-", "/", ".", "...", "'", ":", "+"]
const before_a_word = ["/", ".", "'", "+", "<", ">"]
const minus_signs = ["-", "–"]
const between_words = ["-", "=", "–", "—", "/", "+", "->", "→"]

// Keeps the punctuation of "A/B tests", "C++", ".NET" and "-5", and a hyphen that ends a line of a
// name.
fn keep_attached_punctuation(edit row: [Cell]) {
  for run in symbol_runs(row) {
    follows_text = mark_at(row, run.start - 1) is :text
    is_punctuation = match (follows_text, mark_at(row, run.end) is :text) {
      (true, true) => inside_a_word.has(run.symbols)
      (true, false) => after_a_word.has(run.symbols)
      (false, true) => before_a_word.has(run.symbols)
        or (minus_signs.has(run.symbols) and row[run.end].glyph.get(0) is some('0'..='9'))
      (false, false) => false
    }

    if is_punctuation {
      keep_as_text(edit row[run.start..run.end])
    } else if follows_text and run.symbols.starts_with("++") {
      keep_as_text(edit row[run.start..run.start + 2])
    }
  }
}

// By itself, an o or an x is a marker, and a v that's under a line is an arrowhead.
fn mark_lone_letters(edit row: [Cell], above: [Cell]) {
  for column in 0..row.size {
    if mark_at(row, column - 1) is :text or mark_at(row, column + 1) is :text { continue }
    is_under_line = mark_at(above, column) is :joint
      or [-1, 0, 1].any(right => mark_at(above, column + right).runs(Step { down: -1, right }))
    edit cell = row[column]
    if cell.glyph == "o" or cell.glyph == "x" { cell.mark = :marker }
    if (cell.glyph == "v" or cell.glyph == "V") and is_under_line { cell.mark = :arrowhead(south) }
  }
}

// How many spaces may part a marker from its name.
pub const widest_gap = 3

// Where the name starts that follows this marker, either directly or at the end of its line. A
// marker that comes right after some text or a line has none, since it may be that text's.
fn name_after(row: [Cell], marker: Int) -> Int? {
  before = mark_at(row, marker - 1)
  if before is :text or before.runs(east) { return none }
  if before is :blank and mark_at(row, marker - 2) is :text { return none }
  var at = marker + 1
  while mark_at(row, at).runs(east)
      or (mark_at(row, at) is :blank and mark_at(row, at + 1).runs(east)) {
    at += 1
  }

  at += try row[at..].first_items(widest_gap + 1).find_where(cell => cell.mark is not :blank)
  if row[at].mark is :text { at } else { none }
}

// Whether a run is a `*` or a `+` on the end of a word, with more text after it. It may go on with
// other punctuation, as in "A*-search". `next` is the run after it.
fn is_joined(row: [Cell], run: Run, next: Run?) -> Bool {
  if mark_at(row, run.start - 1) is not :text { return false }
  rest = run.symbols.trim_start_chars(ascii_set("*+"))
  if rest == run.symbols and row[run.start - 1].glyph != "+" { return false }
  if mark_at(row, run.end) is :text { return rest.is_empty() or inside_a_word.has(rest) }
  resumes = if next is some(other)
      and other.start == run.end + 1
      and between_words.has(other.symbols) {
    other.end + 1
  } else {
    run.end + 1
  }

  (rest.is_empty() or after_a_word.has(rest)) and mark_at(row, resumes) is :text
}

// Keeps the symbols of "* 5* reviews" and "* C++.NET". Only a name that follows its marker has
// them, since the stars of "API* Sync* Tags*" are markers.
fn keep_joined_symbols(edit row: [Cell]) {
  runs = symbol_runs(row)
  var name_end = 0
  for index, run in runs {
    if run.start < name_end and is_joined(row, run, runs.get(index + 1)) {
      keep_as_text(edit row[run.start..run.end])
    }

    for column in max(run.start, name_end)..max(run.end, name_end) {
      if row[column].mark is :marker and name_after(row, column) is some(start) {
        name_end = end_of_stretch(row, start)
        break
      }
    }
  }
}

// Where the first gap of two spaces or the first bar is, from `start` on.
fn end_of_stretch(row: [Cell], start: Int) -> Int {
  for at in start..row.size {
    is_gap = row[at].mark is :blank and mark_at(row, at + 1) is :blank
    is_bar = row[at].mark == :stroke(south) and row[at].glyph != ":"
    if is_gap or is_bar { return at }
  }

  row.size
}

// Keeps the punctuation of "Import / export".
fn keep_spaced_punctuation(edit row: [Cell]) {
  for run in symbol_runs(row) {
    is_spaced = mark_at(row, run.start - 1) is :blank and mark_at(row, run.end) is :blank
    has_words = mark_at(row, run.start - 2) is :text and mark_at(row, run.end + 1) is :text
    if is_spaced and has_words and between_words.has(run.symbols) {
      keep_as_text(edit row[run.start..run.end])
    }
  }
}
