// Decides which lines of a stack are one wrapped name. The layout alone can't say, so it also goes
// by punctuation, by capitals, and by the names that are plain to see on teammates' charts.
import unicode
import ./captions
import ./glossary { Glossary }
import ./names
import ./stacks { Piece }

// The keys of the names that other people have on their charts or that are in this one's glossary,
// for the ideas that it still lacks. A group such as "A,B" is known too, but only on one line.
pub type Vocabulary {
  keys: Set<Text>,
  stand_ins: Set<Text>,  // the keys that aren't their idea's own, whether or not the chart lacks it
  glossary: Glossary,
  longest: Int,
}

// `own_keys` are those of the ideas that this chart surely has.
pub fn Vocabulary.new(team_keys: Set<Text>, glossary: Glossary, own_keys: Set<Text>) -> Vocabulary {
  var keys = team_keys.union(glossary.keys())
  keys.retain(key => not own_keys.has(glossary.idea_key(key)))
  stand_ins = glossary.keys().filter(key => glossary.idea_key(key) != key)
  longest = (keys.map(key => key.size) + stand_ins.map(key => key.size)).max() else 0
  Vocabulary { keys, stand_ins, glossary, longest }
}

pub fn Vocabulary.empty() -> Vocabulary { Vocabulary(Set(), Glossary {}, Set()) }

fn Vocabulary.is_group(self, pieces: [Piece]) -> Bool {
  pieces is [only] and @glossary.is_group(only.phrase.text)
}

pub fn Vocabulary.knows(self, pieces: [Piece]) -> Bool {
  @keys.has(names.key(joined(pieces))) or @is_group(pieces)
}

fn is_among(piece: Piece, keys: Set<Text>) -> Bool {
  not keys.is_empty() and keys.has(names.key(piece.phrase.text))
}

// How many of the first pieces spell a known name. It's the most that do, and may be 0.
fn Vocabulary.match_size(self, pieces: [Piece]) -> Int {
  var size = 0
  for end in 1..=pieces.size {
    if end > 1 and is_parted(pieces[..end - 1], pieces[end - 1]) { break }
    key = names.key(joined(pieces[..end]))

    // A legend's D and B are two ideas, even if a teammate has "DB".
    is_chance = end > 1
      and not @glossary.legend.has(key)
      and pieces[..end].all(piece => @glossary.has_only_left_sides(piece.phrase.text))

    // Another wording of an idea that the chart already has is read whole, so that it's refused.
    is_repeat = end > 1 and size == 0 and @stand_ins.has(key)
    if (@keys.has(key) or @is_group(pieces[..end]) or is_repeat) and not is_chance { size = end }

    // A key may yet lose the bracket or the quote that it starts with.
    if key.size > @longest + 1 { break }
  }

  size
}

fn starts_in_lower_case(text: Str) -> Bool {
  word = text.cut(' ').0
  word == unicode.lower(word)
    and word.get(0) is not some('0'..='9')
    and (word != unicode.upper(word) or word == "&")
}

pub fn joined(pieces: [Piece]) -> Text {
  var text = ""
  for piece in pieces {
    is_mid_word = (text.ends_with("-") or text.ends_with("/")) and text.get(text.size - 2) != ' '
    if is_mid_word and text.ends_with("-") and starts_in_lower_case(piece.phrase.text) {
      _ = text.pop()
    }

    if not is_mid_word and not text.is_empty() { text.add(" ") }
    text.add(piece.phrase.text)
  }

  text
}

fn has_spot(pieces: [Piece]) -> Bool { pieces.any(piece => piece.spot is not none) }

// Whether `next` is surely not part of the name above it.
fn is_parted(name: [Piece], next: Piece) -> Bool {
  (has_spot(name) and next.spot is not none)
    or name[name.size - 1].phrase.text.ends_with("]")
    or next.phrase.text.starts_with("[")
}

// Whether the name opens a bracket that the rest closes.
fn has_open_bracket(name: [Piece], rest: [Piece]) -> Bool {
  text = joined(name)
  [("[", "]"), ("(", ")")].any(((opener, closer)) => {
    text.count(opener) > text.count(closer)
      and rest.any(piece => piece.phrase.text.contains(closer))
  })
}

// Whether the name's own punctuation says that it goes on.
fn is_unfinished(name: [Piece], rest: [Piece]) -> Bool {
  ["-", "/", "&"].any(ending => name[name.size - 1].phrase.text.ends_with(ending))
    or has_open_bracket(name, rest)
}

// How surely two lines, one right above the other, are part of one name, from the least sure.
pub type Bond = parted | possible | plausible | likely

pub fn Vocabulary.bond(self, upper: Piece, lower: Piece) -> Bond {
  if is_parted([upper], lower) { return :parted }
  if has_open_bracket([upper], [lower]) { return :likely }
  spelled = names.key(joined([upper, lower]))
  if not @keys.any(key => key.contains(spelled)) { return :possible }

  // A letter often fits by chance, as E does before the "sign-on" of "Single sign-on".
  if is_among(upper, @stand_ins) or is_among(lower, @stand_ins) { :plausible } else { :likely }
}

// Whether these lines may belong to a name in another stack, for all that this chart shows.
fn may_be_stray(pieces: [Piece]) -> Bool {
  pieces.any(piece => piece.is_contested)
    and not has_spot(pieces)
    and not pieces[0].phrase.text.starts_with("[")
}

// The names in a stack that can't be part of a longer one.
pub fn sure_names(stack: [Piece]) -> List<Text> {
  var sure = List<Text>()
  for index, piece in stack {
    is_first = index == 0 or is_parted(stack[index - 1..index], piece)
    is_last = index == stack.size - 1 or is_parted(stack[index..index + 1], stack[index + 1])
    if is_first and is_last and piece.role is :name and not may_be_stray([piece]) {
      sure.push(piece.phrase.text)
    }
  }

  sure
}

// Whether `next` looks like the rest of the name, when nothing says so for sure.
fn seems_to_continue(name: [Piece], next: Piece, known: Vocabulary, marks_all: Bool) -> Bool {
  if name[0].role is not :name or (next.role is not :name and known.knows(name)) { return false }

  // "higher = harder" reads as "5 = hard" does, though it starts in lower case.
  if next.role is :axis_label(caption) and captions.has_comparison(caption.key()) { return false }
  if starts_in_lower_case(next.phrase.text) and not starts_in_lower_case(name[0].phrase.text) {
    return true
  }

  marks_all and next.role is :name and not known.knows(name)
}

// The lines of one name, or the one line of a label.
pub data Block {
  pieces: List<Piece>,
  is_guess: Bool,   // they might be several names
  may_go_on: Bool,  // the next block might be the rest of this one
  is_stray: Bool,   // they might be part of a name in another stack
}

// Whether it's an axis label or a quadrant's title. One that's joined to another line is a name.
pub fn Block.is_label(self) -> Bool { @pieces is [only] and only.role is not :name }

fn first_block(stack: [Piece], known: Vocabulary, marks_all: Bool) -> Block {
  claim result.pieces.size > 0
    and result.pieces.size <= stack.size
    and identical(result.pieces, stack[..result.pieces.size])

  matched = known.match_size(stack)
  var size = max(matched, 1)
  var is_guess = matched > 1 and stack[..matched].all(piece => known.knows([piece]))
  var may_go_on = false
  while size < stack.size and not is_parted(stack[..size], stack[size]) {
    (name, rest) = (stack[..size], stack[size..])
    if not is_unfinished(name, rest) {
      // Where every idea has a marker, a teammate's idea may be the rest of a name that nobody has.
      theirs = rest[..known.match_size(rest)]
      is_own_idea = not theirs.is_empty()
        and (not marks_all or known.knows(name) or (has_spot(name) and has_spot(theirs)))
      if is_own_idea or not seems_to_continue(name, rest[0], known, marks_all) {
        // There, it may also be just the start of a name.
        may_go_on =
          rest[0].role is :name and (not known.knows(name) or (marks_all and theirs.is_empty()))
        break
      }

      is_guess = true
    }

    size += 1
  }

  is_stray = may_be_stray(stack[..size]) and not known.knows(stack[..size])
  Block { pieces: stack[..size], is_guess, may_go_on, is_stray }
}

// `marks_all` says that this chart gives every idea a marker or a line, so that a phrase without
// one is probably part of a name that has one.
pub fn split(stack: [Piece], known: Vocabulary, marks_all: Bool) -> List<Block> {
  // No line is lost or repeated.
  claim identical(result.flat_map(block => block.pieces), stack)

  var blocks = List<Block>(), done = 0
  while done < stack.size {
    block = first_block(stack[done..], known, marks_all)
    done += block.pieces.size
    blocks.push(block)
  }

  blocks
}
