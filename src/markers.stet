// Gives each marker, such as the star of "* Search", to the name that it's next to.
import ./grid { moved }
import ./marks { Step, east, north, south, west, widest_gap }
import ./page { Page }
import ./remarks { Point, Remark }

// A phrase is close if at most one space parts it from the marker, on the same row.
data Neighbor { phrase: Size, is_close: Bool }

fn neighbor_toward(page: Page, marker: Point, way: Step) -> Neighbor? {
  var is_close = true
  for gap in 0..=widest_gap {
    at = moved(marker, way, gap + 1)
    if page.phrase_at(at) is some(phrase) {
      return Neighbor { phrase, is_close: is_close and gap <= 1 }
    }

    match page.grid.mark(at) {
      :blank => {}
      :frame => is_close = false
      else => return none
    }
  }

  none
}

fn neighbors(page: Page, marker: Point) -> List<Neighbor> {
  var found = [west, east].filter_map(way => neighbor_toward(page, marker, way))
  for way in [north, south] {
    at = moved(marker, way, if page.grid.mark(moved(marker, way)) is :frame { 2 } else { 1 })
    for cell in [at, moved(at, west), moved(at, east)] {
      if page.phrase_at(cell) is some(phrase) {
        _ = found.push_unique(Neighbor { phrase, is_close: false })
      }
    }
  }

  found.filter(
    near => page.roles[near.phrase] is :name or (near.is_close and page.is_inside(near.phrase))
  )
}

// A marker that has no name yet, and the names beside it that have no spot yet.
data Unpaired { at: Point, choices: List<Neighbor> }

// Pairs each marker that has only one choice, unless that's another's only choice too. All
// are decided at once, so that the order of reading can't matter. Returns whether any was paired.
fn pair_forced(
  edit waiting: List<Unpaired>,
  edit spots: Map<Size, Point>,
  only_close: Bool,
) -> Bool {
  var claims = Map<Size, List<Point>>()
  for marker in waiting {
    if marker.choices.filter(near => near.is_close or not only_close) is [only] {
      claims.get_or_insert(only.phrase, []).push(marker.at)
    }
  }

  settle(edit waiting, edit spots, claims)
}

// Takes the tick at a marker that has no name as its leader line. Returns whether any was paired.
fn pair_by_ticks(
  edit waiting: List<Unpaired>,
  edit spots: Map<Size, Point>,
  ticks: Map<Point, Size>,
) -> Bool {
  var claims = Map<Size, List<Point>>()
  for marker in waiting {
    if ticks.get(marker.at) is some(phrase) and not spots.has(phrase) {
      claims.get_or_insert(phrase, []).push(marker.at)
    }
  }

  settle(edit waiting, edit spots, claims)
}

// Pairs each phrase that just one marker claims. Returns whether any was paired.
fn settle(
  edit waiting: List<Unpaired>,
  edit spots: Map<Size, Point>,
  claims: Map<Size, List<Point>>,
) -> Bool {
  var paired = Set<Point>()
  for phrase, claimants in claims {
    if claimants is [at] {
      spots[phrase] = at
      paired.add(at)
    }
  }

  waiting.retain(marker => not paired.has(marker.at))
  for edit marker in waiting { marker.choices.retain(near => not spots.has(near.phrase)) }
  not paired.is_empty()
}

fn complaint(page: Page, marker: Unpaired) -> Text {
  match marker.choices.map(near => page.phrases[near.phrase].text) {
    [] => "this marker has no name: put one next to it, or draw a line to one"
    [name] => "\"{name}\" is next to more than one marker"
    [first, second, ..] => "this marker could be for \"{first}\" or \"{second}\": move one away"
  }
}

// Adds to `spots`, which is keyed by phrase, and already has those that leader lines gave. A marker
// that nothing else names takes its phrase in `ticks`. Fails with a Remark if a marker in the chart
// is left without a name.
pub fn pair(
  page: Page,
  ticks: Map<Point, Size>,
  edit spots: Map<Size, Point>,
  edit warnings: List<Remark>,
) {
  markers = page.grid.points_where(mark => mark is :marker)
  has_line = Set.of(spots.values())
  var waiting = markers.filter(at => not has_line.has(at)).map(at => {
    Unpaired { at, choices: neighbors(page, at).filter(near => not spots.has(near.phrase)) }
  })

  while pair_forced(edit waiting, edit spots, false)
    or pair_forced(edit waiting, edit spots, true)
    or pair_by_ticks(edit waiting, edit spots, ticks) {}

  if waiting.first_where(marker => page.frame.contains(marker.at)) is some(marker) {
    fail Remark { at: marker.at, message: complaint(page, marker) }
  }

  for at in markers.filter(at => has_line.has(at)) {
    for near in neighbors(page, at) {
      if not near.is_close or spots.has(near.phrase) { continue }
      spots[near.phrase] = at
      name = page.phrases[near.phrase].text
      warnings.push(Remark {
        at,
        message: "\"{name}\" is taken to share this marker with another idea",
      })
    }
  }
}
