// Types up charts with names that stand for ideas, and compares them with the ideas' own names.
import random
import ./board
import ./crowd { Wish }
import ./readings { board_of, chart }
import ./report
import ./typist { Entry, Layout, Style, typable }

// The typist's names are three words of three letters.
const own_names: List<Text> = ["Add new API", "Fix the CLI", "Log all Ops", "Tag any doc"]
const other_names: List<Text> = ["Big web job", "Our old bug", "see who did", "Pin its tab"]
const left_sides: List<Text> = ["Box one red", "Pot two tan", "Cup six ash", "Jar ten sky"]

type Route = own_name | list | legend | legend_and_list

// `shift` says which left side stands for which idea, so that people use them differently.
data Person { layout: Layout, entries: [Entry?; 4], routes: [Route; 4], shift: u8 }

// The legend has entries for ideas that were left out too.
fn Person.with_stand_ins(self) -> Text {
  var typed = List<Text>(), legend = "Legend:\n"
  for idea, route in @routes {
    name = if route is :own_name | :legend { own_names[idea] } else { other_names[idea] }
    left = left_sides[(idea + @shift) % 4]
    typed.push(if route is :own_name | :list { name } else { left })
    legend.add("{left} = {name}\n")
  }

  typist.type_up(typed, typable(@entries), @layout) + legend
}

test "names that stand for ideas change nothing in the report, and cast no votes" (
  team: [Person; 2],
) {
  var plain = chart("Cy", own_names.map(name => name[..])), reworded = copy plain
  for index, person in team {
    plain.add("# {index}\n{typist.type_up(own_names, typable(person.entries), person.layout)}")
    reworded.add("# {index}\n{person.with_stand_ins()}")
  }

  list = List.filled_by(4, idea => "{own_names[idea]} = {other_names[idea]}").join("\n")
  found = board_of(reworded, IdeaList(list))
  expect report.compose(found, 99) == report.compose(board_of(plain), 99)
  for index, person in team {
    expect found.ballots[index + 1].ratings.map(rating => rating is none)
      == typable(person.entries).map(entry => entry is none)
  }
}

// The left sides A and I may spell "AI" by chance.
const crowded_names = crowd.names_with("AI")

test "letters and numbers never change a crowded chart's rankings" (
  wishes: [Wish; 10],
  is_short: [Bool; 10],
  seed: u32,
  layout: Layout,
) {
  var rng = random.new(seed), letters = "ABEIKMSTXcdgr123".char_list()
  rng.shuffle(edit letters)
  var typed = List<Text>(), legend = "Legend:\n"
  for idea, name in crowded_names {
    typed.push(if is_short[idea] { "{letters[idea]}" } else { name })
    legend.add("{letters[idea]} = {name}\n")
  }

  (drawing, entries) = crowd.type_up(typed, wishes, layout)
  found = board_of("# Ann\n{drawing}{legend}{chart("Bob", crowded_names.map(name => name[..]))}")
  amounts = entries.map(entry => entry.map(at => (Int(at.effort), Int(at.benefit))))
  expect found.ideas == crowded_names
  expect found.ballots[0].ratings == typist.model_ratings(amounts)
  expect found.warnings.all(warning => warning.contains("unused"))
}

test "a short line through an axis may lead from a wrapped name or a left side, but not from a label" {
  cross = """
    better |  Reduce
           |  hosting
           |  cost
           |    |
    -------+----|------- hard
           |    |
           |    *
           |
    """
  expect board_of(cross, IdeaList("Reduce hosting cost")).ideas == ["Reduce hosting cost"]
  alone = cross.replace("Reduce", "").replace("hosting", "")
  expect board_of(each(alone, cross.replace("cost", " 3"))) fails board.Refusal {
    message: "team:7:13: this marker has no name: put one next to it, or draw a line to one",
  }

  numbered = alone.replace("cost", " 3")
  expect board_of("{numbered}\nLegend:\n3 = Sync").ideas == ["Sync"]
}

// A wrapped name is no group, so these are the styles that keep a name on one line.
type OneLine = Style where it is not :bare_wrapped | :marker_wrapped | :leader_across

test "a group, in any order, gives the report of a leader line from each idea to its spot" (
  spot: (typist.Level, typist.Level),
  style: OneLine,
  other: Entry,
  seed: u32,
  layout: Layout,
) {
  shared = Entry { effort: spot.0, benefit: spot.1, style }
  lone = typable([shared, other])[1]
  leaders: [Style; 3] = [:leader_up, :leader_across, :leader_slanted]
  entries: List<Entry?> = leaders.map(leader => some(Entry { ..shared, style: leader }))
  lined = typist.type_up(own_names, entries + [lone], layout)

  // One part is in the legend, one in the list, and one goes through both.
  var rng = random.new(seed), parts: List<Text> = ["101", "CLI", "ops"]
  rng.shuffle(edit parts)
  grouped = typist.type_up([parts.join(","), own_names[3]], [shared, lone], layout)
  list = IdeaList(own_names.join("\n").replace("CLI", "CLI = CLI").replace("Ops", "Ops = Logs"))
  found = board_of("# Ann\n{grouped}Legend:\n101 = {own_names[0]}\nOps = Logs", list)
  expect found == board_of("# Ann\n{lined}", list)
  expect found.ballots[0].ratings[..3].all(rating => rating == found.ballots[0].ratings[0])
}

type Slot = Int where 0 <= it <= 5

test "on a crowded chart, each idea of a group is ranked at the group's spot" (
  wishes: [Wish; 6],
  slots: [Slot; 10],
  has_spaces: [Bool; 6],
  seed: u32,
  layout: Layout,
) {
  var rng = random.new(seed), letters = "ABEIKMSTXcdgr123".char_list()
  var order = List.filled_by(10, idea => idea)
  rng.shuffle(edit letters)
  rng.shuffle(edit order)
  var typed = List<Text>(), one_line = List<Wish>()
  for slot, wish in wishes {
    members = order.filter(idea => slots[idea] == slot)
    group = members.map(idea => "{letters[idea]}")
    typed.push(match members {
      [] => "Zip {slot}"
      [only] => crowded_names[only]
      else => group.join(if has_spaces[slot] and group.size <= 7 { ", " } else { "," })
    })

    one_line.push(if members.size == 1 { wish } else { Wish { ..wish, width: 20 } })
  }

  (drawing, entries) = crowd.type_up(typed, one_line, layout)
  legend = List.filled_by(10, idea => "{letters[idea]} = {crowded_names[idea]}\n").join("")
  ideas = crowded_names + List.filled_by(6, slot => "Zip {slot}")
  found = board_of("# Ann\n{drawing}Legend:\n{legend}{chart("Bob", ideas.map(name => name[..]))}")
  spots = slots.map(slot => entries[slot])
    + List.filled_by(6, slot => if slots.has(slot) { none } else { entries[slot] })
  amounts = spots.map(entry => entry.map(at => (Int(at.effort), Int(at.benefit))))
  expect found.ideas == ideas
  expect found.ballots[0].ratings == typist.model_ratings(amounts)

  // A long group may find no room, and so leave the chart empty.
  others = found.warnings.filter(warning => not warning.contains("unused"))
  expect others.map(warning => warning.ends_with("has no ideas on it"))
    == if entries.all(entry => entry is none) { [true] } else { [] }
}
