# quadrants

This command helps a product team to see where it agrees about what to build. Each member types the team's
ideas onto a plain-text chart of effort against benefit. The command reads the charts, whatever their size
or direction, and draws a combined one. It then lists the sharpest disagreements, and the ideas that everyone
rated both easier and better than another.

## A first chart
Draw one axis with `|` and the other with `-`, and label their ends. Put a `*` where each idea belongs, with
its name beside it, and your own name in a heading at the top. This builds the command and gives it one chart:

```sh
stet build
tmp/main <<'END'
# Ann
high benefit
|  * Search
|                  * Offline sync
|          * Dark mode
+---------------------------------
 easy                         hard
END
```

It prints this report:

```
Combined chart
  high benefit
  ^
  |   * Search
  |
  |                           * Offline sync
  |
  |               * Dark mode
  |
  +------------------------------>
  low effort           high effort

Rankings (effort / benefit, where 1 is the easiest or the best)
  Idea          Team   Ann
  Search        1 / 1  1 / 1
  Offline sync  3 / 2  3 / 2
  Dark mode     2 / 3  2 / 3

Sharpest disagreements
  None.

Easier and better, say all
  Search beats Dark mode and Offline sync
```

Only the order of the ideas along each axis counts, so the distances don't matter. Ideas at the same height
are tied on that axis, and an idea that you leave out gets no vote from you. Keep two spaces or more between
names. Text that's above, below or behind the axes and isn't a label is left out, with a warning.

## Comparing a team's charts
Give the command a file for each person, named after them:

    tmp/main examples/*.txt

A file may also hold several charts, each under a heading such as `# Ann`. With no file, or with `-`, the
command reads standard input. `--top N` lists N disagreements in place of 5, and `--ideas FILE` reads
[the team's list](#legends-and-the-teams-list).

This is examples/Bob.txt, whose effort axis runs backward, and whose crowded names point to their spots
with *leader lines*:

```
                      better
                        |
  * Offline sync        |          * Search
                        |
     Single             |    *  *--- CSV export
     sign-on ----*      |    |
hard -------------------+----|--------------- easy
                        |    |
                        |   Dark mode
   Plugins *            |
                        |
                      worse
```

With Ann's and Cy's charts, it gives:

```
Combined chart
  high benefit
  ^
  |   * Search                                    * Offline sync
  |
  |              * CSV export          * Single sign-on
  |
  |                         * Dark mode
  |
  |                                                          * Plugins
  |
  +------------------------------------------------------------->
  low effort                                          high effort

Rankings (effort / benefit, where 1 is the easiest or the best)
  Idea            Team   Ann    Bob    Cy
  Search          1 / 1  1 / 1  1 / 1  1 / 2
  CSV export      2 / 3  3 / 3  2 / 3  1 / 4
  Offline sync    5 / 1  5 / 2  6 / 1  4 / 1
  Single sign-on  4 / 3  4 / 3  4 / 5  3 / 3
  Dark mode       3 / 5  2 / 5  3 / 3  4 / 4
  Plugins         6 / 6  6 / 6  5 / 6  -

Sharpest disagreements
  Dark mode, on effort (4 clashes)
    Ann has it easier than CSV export; Bob and Cy have it harder
    Ann and Bob have it easier than Single sign-on; Cy has it harder
  Single sign-on, on benefit (3 clashes)
    Cy has it better than CSV export; Bob has it worse
    Ann and Cy have it better than Dark mode; Bob has it worse
  Offline sync, on effort (1 clash)
    Ann has it easier than Plugins; Bob has it harder
  Offline sync, on benefit (1 clash)
    Cy has it better than Search; Ann has it worse

Easier and better, say all
  Search beats Dark mode and Single sign-on

Easier and better, say all who placed both
  Search beats Plugins (only Ann and Bob voted)
  CSV export beats Plugins (only Ann and Bob voted)
  Single sign-on beats Plugins (only Ann and Bob voted)
  Dark mode beats Plugins (only Ann and Bob voted)
```

The team's ranks go by the share of its comparisons that each idea wins, over all the charts that have it.
Tied ideas share a rank and use up the next ones, as in 1, 2, 2, 4. The combined chart shows the team's order
and its ties, and not distances. A *clash* is two people putting two ideas in opposite orders. A pair of ideas
is judged by those who placed both, so the last list has the pairs that only some of the team voted on.

Warnings go to standard error, and are worth reading, since each marks a guess or something that was left out.
If any chart or the list can't be understood, there's no report, and the exit code is 1. It's 2 for a wrong
option or a file that can't be read, and 3 if the output was lost.

## Legends and the team's list
A legend lets a letter, a number or any other name stand for an idea on one chart. This is
examples/legend/Di.txt:

```
high benefit
|   A                 D
|        B
|        C      SSO
+------------------------
 easy               hard

Legend:
A = Search
B = Export to CSV
C = Dark mode
D = Offline sync
```

The team's list gives each idea's name, and then its other wordings. This is examples/legend/ideas.txt:

```
Search
CSV export = Export to CSV
Single sign-on = SSO = Okta login
Offline sync
Dark mode
Plugins
Audit log = History
```

    tmp/main --ideas examples/legend/ideas.txt examples/*.txt examples/legend/Di.txt

Di's `B` is then everyone's "CSV export", her `SSO` is their "Single sign-on", and the report ends with:

```
Nobody placed
  Audit log
```

- **A legend** starts at a line that has only `Legend:`, and runs to the next heading. Each entry is parted
  at its first `=`. A name goes through it once, so with `A = B` and `B = Search`, A is "B". An entry that
  isn't placed gets a warning that it's "unused".
- **A left side** is an idea inside the chart, even where it would be a label, as `3` would be beside a
  cross's axis. A label that's outside the chart or typed over an axis stays a label, and `o` and `x`
  stay markers.
- **The list** applies to every chart, after its legend, and the report spells each idea as its line
  starts. An idea that the list lacks still counts, with a warning that it's "unlisted". Two listed ideas
  are never taken for a typo.
- **For wrapping,** a teammate's ideas include every wording in the list, the ideas that teammates placed
  through their legends, and the left sides of the chart's own legend.
- **These are refused:** two names for one idea on a chart, an entry with no `=`, an empty name or wording,
  a left side that's in a legend twice, a wording that's on two lines of the list, and a list that isn't
  UTF-8.

## Several ideas at one spot
Commas make a *group* of ideas that are equally easy and equally good. This is examples/legend/Ed.txt:

```
high benefit
|   A,B
|
|            * SSO, C
|                        * Plugins
+---------------------------------
 easy                        hard

Legend:
A = Search
B = Export to CSV
C = Dark mode
```

    tmp/main --ideas examples/legend/ideas.txt examples/legend/Ed.txt

Each of the five ideas gets his vote:

```
  Idea            Team   Ed
  CSV export      1 / 1  1 / 1
  Search          1 / 1  1 / 1
  Dark mode       3 / 3  3 / 3
  Single sign-on  3 / 3  3 / 3
  Plugins         5 / 5  5 / 5
```

- **A group** is typed on one line, and each part between its commas is a left side in the chart's legend or
  a wording in the list. Two spaces still part names, and a comma at the end is ignored. If any part is in
  neither, or if the legend or the list has the whole name, it's one name.
- **Every part** stands at the group's marker, the end of its leader line, or else the middle of the whole
  group. It then goes through the legend and the list like any name, so it may be "unlisted", and is refused
  if its idea is on the chart twice.
- **A group of left sides** is ideas wherever one left side would be, as `1,2` is beside a cross's axis.
- **For wrapping,** a group counts as a teammate's idea.

## The fine points of a chart
You only need these if a chart gets a warning or isn't read as you meant it.

### Names and their spots
- **Names** are parted by two spaces or more. Case, spaces and hyphens don't matter when charts are
  lined up. Symbols in `[brackets]` on one line are part of the name, and never a line or a marker.
  - In a name that follows its marker, a `*` or `+` on the end of a word is part of the name, if more
    text follows with no gap of two spaces: `* 5* reviews`, `* C++.NET`. So `* API* Sync` is one idea,
    and a name that ends in `*` needs brackets.
  - Wherever else a name is parted from other text with no such gap and no axis between, as in
    `* SELECT * support`, there's a warning, which suggests brackets.
- **A name's spot** is the `*`, `o`, `x` or `•` next to it, or the marker or arrowhead at the end of
  its leader line. Lines may slant, bend, fork and cross. A name with neither stands at its middle,
  so use markers to tie names of different lengths or heights.
- **A name wraps** onto the line below if that line has no spot of its own and
  - the first ends in `-`, `/` or `&`, or has an open bracket, or
  - together they spell an idea on a teammate's chart, or
  - as a guess, with a warning: the chart has markers for its other ideas and no teammate has the
    first line, or the second starts in lower case under a capital and isn't a teammate's idea.

  If they stay two ideas, a teammate's having the second only spares a warning if one has the first too.
  Brackets settle any doubt: one pair around a wrapped name, or a pair around each of two names.

### Axes and their labels
- **Axes** are an L, a cross or a box, made of `|`, `-` and `+` or of box-drawing characters. Either
  one may be effort, and either may run backward.
  - The vertical axis runs to the last stroke in its column, so a table, a `+` bullet or a second chart
    there becomes part of the chart. If it goes on after a line that's blank or has only axis labels,
    there's one warning, where it first does. After only other lines, there's none.
  - Dashes on the horizontal axis's row are more of that axis, even after a gap, with no warning.
- **Axis labels** go beside an axis or at its ends: `easy`, `hard`, `better`, `high impact`, a title
  such as `Cost` with `low` and `high` or with numbers, `<-- Effort`, `Effort --> high`, or
  `Effort (high on the left)`. src/label_words.stet has all the words. With none of these, an axis grows
  toward its arrowhead. An arrowhead on an idea's leader line never says which way an axis runs.
- **A label may wrap** after `less` or `least`, as in `less` over `useful`. It reads as it would on one line,
  if the two share a column and are on the same side of both axes.
- **An arrow outside the chart** that shares its row with just one label is that label's, however wide the
  gap, as in `more effort    ---->`. A unit in parentheses isn't a second label, so `harder --> (weeks)`
  works too. An axis's own arrowhead is no label's, and nor is the arrow of `hard  ---->  easy`.
- **A title where the axes meet** is for the axis that the other labels leave it. If they don't decide,
  one over either top corner of a box, within four columns, is the vertical axis's, and one right beside
  a crossing is the horizontal one's. But if it has a key that fits the numbers of only one axis, it's
  for that one. Each of these guesses gets a warning.
- **An axis word inside the chart,** such as `Benefits`, is a label if it's beside an axis or a divider
  and has no marker or entry in the legend. Inside an L or a box it gets a warning, unless it's on an
  arrowhead's row and at most one space from it, as in `^ high value`. There, in a cross or a T, and for
  a quadrant's title, there's a warning only if a teammate has it as an idea.
- **A date** such as `2026-12-03` or `3-12-2026` is never a label. Outside the chart, it gets a warning that
  it's "left out".
- **A signature** gets that warning too. Anywhere after a blank line under the chart, that's any word or number
  that's alone on its line with no arrow, unless it's a title such as `Effort`, or a key. Other labels there
  still count.
### Numbers and keys
- **Numbers** along an axis say which way it grows. Words overrule them, and they overrule an
  arrowhead.
  - A comma between a digit and exactly three more digits is part of the number, as in `2,000`.
    So is a minus sign, as in `-5`, unless it touches a line. `1/2` and `1 1/2` are one number each.
  - Hours, days, weeks and months, singular or plural, are compared by their length. A day is 24
    hours, a week 7 days and a month 30 days. The only other unit is points.
  - If an axis names only one unit, as in `8  4  2 weeks`, all of its numbers are in that unit.
  - If it has no numbers, a unit by itself counts as one of it, as in `months  weeks  days`. A title
    such as `Effort (weeks)` marks no place.
  - Numbers give no direction if they both rise and fall, if they mix points with time, or if one
    other than 0 has no unit among several units. Unless words give the direction, there's then a
    warning, and the axis grows toward its arrowhead, or else to the right or upward.
- **A title with a key,** such as `Effort (5 = hard)` or `Effort (1 = easy, 5 = hard)`, says what the
  axis's numbers mean, wherever it's typed along that axis. With `Impact (1 = high)`, the end whose
  number is nearer 1 has the most benefit. A key counts as words, so one that contradicts the others
  is refused. If the numbers give no direction, or the key's number is midway between the ends, the
  title only names the axis.
- **A key needs no title.** `(1 = low)` or `5 = hard` is a key whenever the axis's other numbers give
  a direction and can be compared with its number. Otherwise it labels the end where it stands. A key
  that gives both ends may also be typed as `1 (easy) to 5 (hard)`. A key that's right under or after
  a title is for that title's axis. Any other that's where the axes meet goes with the numbers that it
  fits, with a warning if that's in doubt. Inside the chart, a key that isn't beside an axis is an idea.
- **A key may say `higher` or `lower`** in place of a number, as in `Effort (higher = harder)` or
  `lower is better`. It says what the axis's larger or smaller numbers mean, wherever it's typed along
  that axis. If the numbers give no direction, it only names the axis.
- **A title with a limit or a count,** such as `Effort (max 5)` or `Effort (no of days)`, only names the
  axis. So does `Effort (min)` or `Effort (max)`, if the numbers give a direction. Otherwise it labels an
  end, as `Effort (high)` always does.

## Limits
These are the known ways to get a wrong answer. Many give no warning, so check your own column in the rankings.

### An axis may be read backward
- `Effort (more = harder)`, `Effort (high = hard)` and `Effort (higher: harder)` label the end where they
  stand. Write `Effort (higher = harder)` or `Effort (5 = hard)`.
- `Cost (lower is better)` names one scale and rates the other, so it's passed over, as `Cost (1 = best)` is.
  Write `Cost (lower is cheaper)`.
- `1=easy, 5=hard` with no title is left out, with a warning. Put spaces around each `=`.
- `months  weeks  1 day` gives no direction, so the axis follows its arrowhead. Give every unit a number, or none.
- `Best, Max` labels the end where it stands, and so does `Max` if there's no blank line between it and the chart.
  Sign with one word on a line, after a blank line.
- A label that's typed into an axis, as in `+-- more effort ------>`, is for the end that it's near, whichever
  way the arrowhead points. So stretching that axis may turn it around. Type the label under the axis.
- An arrow on the horizontal axis's row, as in `+-----     <-- note`, is part of that axis, and can reverse it.
  Put notes on a row of their own.
- A label on two lines is two labels, unless it wraps after `less` or `least`. So `more` over `easy` contradicts
  itself, and the `(max 5)` or `(min)` under a title labels an end. Keep such a label on one line.
- `high value` over a box's corner, and a title over a divider or more than four columns from a corner,
  are the horizontal axis's unless the other labels decide, with no warning. Name both axes.
- If both axes have numbers that fit a title's key, moving that title to where the axes meet may give it
  to the other axis, with a warning about the guess. Keep the title clear of the corner.

### An idea may get the wrong spot
- A tick on an axis can make the axis's number an idea, or cost a leader line its spot. Leave out the ticks,
  and keep a row between the axis and the nearest spot.
- An arrowhead next to an axis points through it, at whatever is on the other side. Leave a row or a few
  columns between them.
- Leader lines on one row that together span the chart may be taken for a divider or an axis. Shorten one.
- A lone `o` or `x` is a marker, so `Share to x` is "Share to", and `A, x` is just A. A `V` right under a line
  is an arrowhead, even if the legend has it. Put the name or the group in brackets, as in `[V]`.
- A group on two lines isn't tied, since the second line stands by itself. Keep a group on one line.

### An idea may be lost or made up
- Two marked names over an unmarked one may be joined to it. Give that one a marker, or brackets.
- `A` over `B` is joined if the legend has `AB`. Type `[A]`.
- A left side may settle a wrap that's in doubt, since it counts as a teammate's idea. So `A` over `b` is two
  ideas, where `Search` over `billing` is guessed to be one, with a warning, if nobody else has them.
- A name that wraps over two phrases may be cut in two with no warning, if teammates have both its first line
  and the other phrase. Put brackets around it.
- A note to the right of an L becomes an idea, and so does a quadrant's title that the command doesn't know,
  such as `DO FIRST`. Put notes under the chart, and leave such titles out.
- Beside a cross's axis, a name that reads as a label is taken for one. `Top 10` vanishes, `Cost` over `alerts`
  becomes "alerts", and the ideas `500` and `404` vanish and may reverse the axis. Give such a name a marker.
- A wording in the list doesn't turn a label into an idea, as a legend's left side does, and nor does a
  group with such a part, as in `Cost, Impact`. Give it a marker.
- An axis's number inside a cross is an idea if it's also a left side, and so casts a vote. Use letters in
  that legend.
- Two legend entries on a line are read as one. Give each its own line.
- A legend's right side with commas is one idea, though the same text on the chart may be a group. Give each
  idea an entry, and type the group on the chart.

### Other surprises
- A title such as `# of users` is a heading, so it starts the chart of "of users". Drop the `#`.
- An idea can rank behind one that it beats, in the team's ranks and on the combined chart, if others placed
  only one of the two. Have everyone place both.
- A name such as `[SELECT * support]` loses its brackets in the combined chart, and so doesn't read back from it.
  It keeps them if it has them in the team's list.
- A date or a signature after `Legend:` is refused, as an entry with no `=`. Put it before the legend.
- A number that's typed over a cross's vertical axis gets the warning about a gap if its line has only
  axis labels, though nothing is misread.

## What's proved and what's tested
Each proof covers one stage, and takes what the stage before has read as right. Reading the typed text, and
handing each stage's results to the next, are only tested. So the proofs don't rule out a misread chart, a
good chart that's refused, or a crash.

**An axis's direction** is proved to follow these rules, once its labels, numbers and arrowheads have been
found and understood:
- One axis is effort and the other benefit, and no label is overruled. A label in a corner holds for at
  least one of its two axes. At this stage, the labels are refused only if they contradict each other.
- Unless a word at one of its ends gives its direction, an axis grows toward its larger number, or
  else its only arrowhead, or else to the right or upward. There's then a warning if its numbers can't
  be put in order, and one if its direction is assumed. If a word in a corner directs one axis, this rule
  is only tested for the other.
- Numbers give a direction exactly when they can be compared and only rise or only fall along the
  axis. In the opposite order they give the opposite direction.

Only tests cover which text is a label and which arrow is its own, what its words or its key mean, which axis
and end it's for and the warning if that's a guess, gathering each axis's numbers, how two amounts compare,
and that effort runs across if nothing names the axes.

**A chart's names** are proved to follow these, once its text has been found and sorted into names and labels:
- Each piece of that text ends up in a name or a label, however the names wrap.
- Each name is either placed, or gets a warning at its start that it's left out.

Only tests cover finding the axes, text, markers and leader lines, which lines are one name and how it's then
spelled, what counts as outside the chart, where a refusal points, and the warnings for an idea that's taken
as a label, a name that's split and a gap in the axis.

**One chart's rankings** are proved to follow these, once the spots and the directions have been read:
- Less effort and more benefit rank first, and spots that are level on an axis are tied on it, in
  whatever order they're read.
- Stretching a chart, reversing an axis or swapping the two never changes its rankings, as long as its spots
  are read in the same order from easy to hard, and from better to worse.

Only tests cover finding each name's spot, and that a chart which is retyped in another size or direction is read
in that same order. Stretching can change which end a label is taken for, and so turn an axis around.

**Groups** are proved to follow these, once the legend and the list have been read, and a chart's names have
been placed:
- A name is a group exactly when it's on one line, it has two or more parts between commas, and the legend
  or the list has each part but not the whole.
- Each part is placed at the group's spot, in place of the group. Every other name stays as it was, nothing
  else is placed, and no warning is dropped.
- The ideas of one group are tied on both axes, in whatever order they're typed.

Only tests cover cutting a name at its commas, finding a group's spot and that leader lines to it give the same
rankings, telling a group from a label, how groups wrap, and where a warning about a part points.

**Legends and the list** are proved to follow these, once they've been read, and a chart's names and its groups'
parts have been placed:
- Each name goes through the legend once, and then through the list, whose spelling it takes.
- That adds no idea to the chart, takes none off it, changes none of its rankings and drops no warning.

Only tests cover reading legends and the list, keeping each legend with its chart, telling a left side from a
label, how they help names to wrap, their warnings and refusals, and what nobody placed.

**Lining up the charts** is proved to follow these, once each has been read:
- The team's ideas are the names on the charts, each once.
- A person's rating for an idea is the one that their own chart gives it. If they left it out, they
  have none.
- At this stage, the charts are refused exactly when one of them has an idea twice.

Only tests cover which spellings count as one name, splitting a file into people's charts, and keeping each
chart with its person as it's read.

**Comparing the rankings** is proved to follow these:
- One idea beats another exactly when someone placed both, and all who did rated the first both easier
  and better. No two ideas beat each other.
- Someone who left an idea out has no say in what it beats or is beaten by, and their chart adds
  nothing to its score.
- An idea's rank for the team is 1 plus the number of ideas that win a larger share of their
  comparisons. A tie is half a win, and an idea that was never compared wins half.
- Two ideas clash exactly when one person has the first ahead and another has it behind.

Only tests cover counting the clashes, listing each once with the sharpest first, and all that's printed,
including the warnings and the lists of who beats whom.

**The tests** draw random inputs, and:
- type up charts in many sizes, directions and styles, both roomy and crowded, and compare their
  rankings with a plain model's, when a teammate has the names.
- wrap names that no teammate has. With brackets they have to be read whole, and with a marker they
  have to be read whole or get a warning. Names with neither have only single examples.
- type letters, numbers and other wordings in place of names, which has to leave the rankings as they were.
- type groups in any order, and compare them with a leader line from each idea, and with the plain model.
- compare numbers, units, keys and many wordings with the same axis labeled "low" and "high". They
  move each key along its axis, and titles and keys to where the axes meet.
- compare `higher` and `lower` with the axis's own numbers, and a label that wraps with a plain word.
- type leader lines all over a chart with and without arrowheads, widen the gap before a label's arrow, and
  add dates and signatures, none of which may change the rankings.
- type symbols between a name's words, and axis words all over an L or a box. Each has to be read as
  one idea, or get a warning or a refusal.
- type names and slips in and around a chart, and check the line and column of each warning or refusal.
- compare the team's ranks and the list of clashes with plain models.
- read the report back. Its two lists of wins have to be exactly the pairs where one idea beats
  the other, each with its voters, and its table, disagreements and combined chart have to match the
  rankings.
- damage a chart, or paste odd characters into it, which has to end in a report or a refusal.
