# Notes

## Rules that must always hold
README.md's limits list the known charts that break one of these.

1. Stretching my chart never changes my rankings.
2. Reversing a labeled axis never changes my rankings. Numbering it in any of the ways in README.md gives the
   same rankings as labeling its ends in words, whether it runs forward or backward, across or upright.
3. Ideas that I put at the same height, or in the same column, are tied on that axis, whatever order
   they're read in.
4. If I leave an idea out, it gets no vote from me, for it or against it, even if it's in a legend or the
   team's list.
5. An idea is said to beat another exactly when everyone who placed both rated it both easier and
   better. A tie isn't a win.
6. If my chart can't be read, or a name on it is left out, I'm told where.
7. A key gives the same rankings wherever I type it along its numbered axis, with or without its title, and
   whether it has the axis's own number or says `higher` or `lower`.
8. If my axis's numbers can't be put in order, and no words give its direction, I'm told.
9. A name that I type on one line, clear of the axes, is never split in two without my being told.
   A group is several names.
10. Typing a name that stands for an idea, in place of the idea's own name at the same spot, never
    changes a ranking, a disagreement or who beats whom. A marker isn't such a name, and nor is a label
    that's outside the chart or typed over an axis.
11. My legend applies only to my chart: my `A` and a teammate's may be different ideas.
12. A group gives the same rankings as a leader line from each of its ideas to that one spot. So its ideas are
    tied on both axes, in whatever order I type them.
13. An arrowhead on a leader line, or a wider gap before a label's arrow, never turns my axis around.
14. A date, or a one-word signature after a blank line, never changes my rankings.

## Other rules
These are the ones that neither SPEC.md nor README.md gives.

### The whole chart
- A chart is refused if it has no axes, labels that contradict each other, or a marker or a line that doesn't
  give one name one spot. So is a person's second chart.
- Columns are those of a terminal: a wide character takes two, and tabs stop every 8, with a warning.
- Text that's outside the axes is an idea if its marker is inside. A name may run past the open end of the
  horizontal axis.
- A date inside the chart is an idea. Beside other text it counts for nothing, so `Max  2026-12-03` is a word
  that's alone on its line, and `hard 2026-12-03` is `hard`. With only numbers or a time, it's all left out.
- After a blank line, a lone word's arrow has to be on its own line. `1-5` and `low-effort` are two words each.

### Axis labels
- If nothing names the axes, effort runs across, with a warning. An axis of "ease" is effort counted backward.
- "less" and "least" turn the next word around, as in `less easy`, but not across punctuation, as in
  `less (easy)`. "easy" and "hard" mean the same on an axis of ease.
- A label that wraps after `less` stands on whichever of its rows is at an end or beside an axis, and counts
  after a blank line too. A line that's on an axis's own row is on neither side of it. Inside the
  chart, `less-` with its hyphen starts a wrapped name.
- A lone label's arrow is the nearest line to its left or its right, on the same side of the chart. An
  arrow that's at most a space from other text, as in `easy  ---> tough`, isn't the label's, unless that
  text is in parentheses.
- Two opposite labels on one row are left and right of each other, unless they may be for different
  axes: they name different scales, or one is in the side margin and they don't both name one.
- A title under a box's corner or in its side margin counts among the labels that decide which axis
  a title over a corner is for. One that ends an edge, as in `+-----+ Effort`, doesn't.
- The inside corner of an L or a box counts as a crossing.
- A quadrant's title, such as "Quick wins", is a label and not an idea, unless it has a marker or is in the
  chart's legend. A label that's typed over a line of an L or a box is inside it.

### Numbers and keys
- A number may be repeated along an axis. One number, or several equal ones, count as none.
- Among other numbers, or beside a vertical axis, a range such as `3-5` or `3 to 5` counts as its last
  number, so that rule 2 holds for it.
- A title's one unit, as in `Effort (weeks)`, is among those that its axis names. On an axis that has
  a number, a unit by itself marks no place, and beside a vertical axis, nor does `days to weeks`.
- Inside a cross, a unit by itself, such as "Points", is a label only if it stands with other units
  or in a row of numbers. A singular unit is a label's word only after a number, by itself or in
  parentheses, so "Day 1" and "Work week" are ideas.
- A number where the axes meet is for the axis whose other numbers it lines up with. If that's both,
  it's for the vertical one when it's in the side margin, and otherwise for the horizontal one.
- A key joins each degree to a number with `=`, `is` or `:`, either way round. So `5 (hard)` and
  `Effort 5 (high)` label an end. Any other label with a number for each end is a key too, but reads
  from the left, like `easy to hard`, if its axis has no numbers.
- `higher` and `lower` may be on either side of a key's `=` or `is`, but a colon doesn't join them. In
  `higher effort = harder` they're only degrees. With no numbers, an arrow from such a key's title counts.
- A `min` or a `max` is only a limit after a title, in the same label, and if that has no other degree
  for an end. So `Max effort`, `max 5` and `Effort (min 1, max 5)` have degrees. Any other in a title's
  brackets, as in `Effort (5 max)`, is read as that of `Effort (max)` is, and where that only names the
  axis, its arrow doesn't count. "no of" is never a degree.
- The "other numbers" that make `5 = hard` a key don't include those of labels like it, or of
  `3 = medium`. Each such key is judged by itself, so on an axis of 1 to 10, `1 = easy` and a separate
  `5 = hard` contradict each other.
- Two labels such as `1 = high` and `5 = low`, at the two ends of one row, are the horizontal axis's.
- A key that gives both ends goes by its own order: `(1 = easy, 5 = hard)` also fits an axis of 1 to
  10. A key's number may have a unit. If it can't be compared with the axis's numbers, the title only
  names the axis.

### Names and their spots
- A name with no marker stands at its middle, since that's the only point that stays put when an axis
  is reversed. If it wraps onto two lines, it stands between them.
- A name "follows its marker" if that's up to three spaces to its left, or at the end of a straight
  leader line there. A marker that comes right after other text or a line doesn't count, so
  `API* Sync* Tags*` is three ideas.
- Two corners of leader lines, one right above the other or with only an axis or a line between,
  make one line. If that joins two spots, the chart is refused.
- A line across the whole chart is a divider, but if it has no joint and leads to a name, its arrowhead directs
  no axis.
- A stroke of one cell that sticks out of an axis, in line with one of its labels, is a tick and no
  leader line. But it is one if it joins a marker that has no other name to an axis word inside the
  chart, and that word is right above or below a name.
- A leader line with no marker or arrowhead points to its loose end, with a warning.
- Names that differ by a typo stay two ideas, with a warning if nobody has both.

### Wrapping
- Of several phrases under a line of a name, the name wraps onto the one that closes its bracket or
  helps to spell a teammate's idea, or else onto the best aligned that could be part of it. Another
  of them that has no spot, and that no teammate has, gets a warning.
- Two lines that might be one name, but are taken as two ideas, get a warning unless teammates have
  both, or one has the first and the chart has other ideas with no marker.
- A chart only "has markers for its other ideas" if the lines in doubt have one between them too.
- One of my groups counts as a teammate's idea even if it repeats an idea.
- Lines that are each a left side of my legend, or a group of them, aren't joined to spell a teammate's
  idea, so `D` over `B` isn't "DB". A name wraps onto one that stands for an idea only if no other phrase
  helps to spell it.
- Lines aren't joined to spell an idea that's plainly on my chart already, under any name. But if they
  spell another wording of it, and don't start with a teammate's idea, it's there twice and is refused.

### Legends, the list and groups
- An entry whose left side isn't placed is "unused", even if its idea is placed under another name.
- For a left side that's typed over a line, a box's borders count as axes, and the dividers of a box or an L
  don't. A legend's `A` is never the word "a" of a label.
- In a legend or the list, a name of only hyphens or brackets is empty. A control character is refused there
  as on a chart, and a tab is a space.
- An idea is "unlisted" where it's placed, even if the list is empty. A legend's name is printed as a chart's
  would be, without its brackets.
- Brackets or quotes may go around a group or around its parts: `[A, B]` and `[A], [B]` are groups. A name
  with an empty part, such as `A,,B`, is no group, and nor is a wrapped name.
- A warning or a refusal about one idea of a group points at its part.
- A group that reads as a label, as `Cost, Impact` does, is ideas if one part is the legend's `A`. If it stays a
  label, it gets a warning when I lack one of its ideas and a teammate has it.

### The report
- Each clash is listed once, under the more disputed of its two ideas.
