# Reviews

## 2027-01-09, at 3f14695
I tried about 150 hand-typed charts: groups, legends and lists with odd punctuation, many wordings and places
for axis labels, notes around a chart, the same file twice, CRLF, and the report piped back in. I compared
60,000 random crowded charts, with groups, legends, wraps and leader lines, with known rankings. None crashed
or was misread in silence, and three showed bug 3. Fifty people with 1,000 ideas each take 1.5 seconds.

Each input below goes to `tmp/main` on standard input. Ranks are effort / benefit.

### Bugs, worst first
**1. A title that explains its numbers turns its axis around, with no warning.**

```
high benefit
|  * Search
|
|            * Plugins
+----------------------------------------
 1        2        3        4        5
 Effort (higher = harder)
```

Search should be 1 / 1 and beat Plugins, since the numbers and the title both say that effort grows to the
right. The program gives Search 2 / 1 and Plugins 1 / 2. With an axis of 30 dashes and the numbers closed up
to fit, it's right, so stretching this chart changes its rankings, which SPEC.md rules out.

It's as wrong, and as silent, with `Effort (higher is harder)` or `Effort (max 5)` there, or with
`Effort (lower = easier)`, `Effort (min)` or `Effort (no of days)` at the axis's right end. Upright:

```
Impact (lower is better)
1 |  * Search
2 |
3 |            * Plugins
  +-------------------------
   easy                 hard
```

Search should be 1 / 1, as it is with `Impact (1 = best)`. The program gives Search 1 / 2 and Plugins 2 / 1.

**2. A date or a signature under the chart turns an axis around, with no warning.**

```
Value
^
|  * Search
|
|            * Plugins
+------------------------> Effort

2026-12-03
```

Search should be 1 / 1, as it is without the last line. NOTES.md says that text below the axes is left out
with a warning, and README.md that labels go beside an axis or at its ends. The program gives Search 2 / 1 and
Plugins 1 / 2, even with the date five blank lines down. The name `Max` in place of the date does the same.
`Best,` over `Ann` turns benefit around, and the only warning is that "Ann" is left out.

**3. Two known ideas are joined into one made-up name, if two marked names stand over one unmarked name.**

```
better
|  * A   * B
|    C, D, E, F
|
+--------------------
 easy           hard
Legend:
A = Search
B = Export
C = Dark mode
D = Sync
E = Tags
F = API
```

All six ideas should get a vote. README.md only guesses a wrap like this if no teammate has the first line, and
a left side counts as a teammate's idea. The program makes an idea called "B C, D, E, F", with warnings and exit
code 0, and five votes are lost. It needs no legend or group:

```
# Ann
better
|  * Tags   * API
|    Single sign-on
|
+--------------------
 easy           hard
# Bob
better
| * API
|     * Tags
|        * Single sign-on
+--------------------
 easy           hard
```

Ann should rate all three of Bob's ideas. She gets "Tags" and "API Single sign-on", with a warning.

**4. Two left sides, one over the other, are joined if they spell a third.** A legend has such names once it
runs past Z.

```
better
|  A
|  B        AB
|           C
+--------------------
 easy           hard
Legend:
A = Search
B = Export
C = Dark mode
AB = Sync
```

This should be four ideas. NOTES.md says that lines which are each a left side aren't joined to spell a
teammate's idea, and counts my own left sides among those. The program refuses the chart: `"Sync" is on stdin's
chart twice`. If `AB` is taken off the drawing, Sync gets a vote and Search and Export get none, with warnings,
against rule 13.

### Known gaps that could hurt, for the owner to decide
README.md or NOTES.md allows each of these. I saw each one happen.
- **An idea that reads as a label, beside a cross's axis.** `Top 10` vanishes, and is under "Nobody placed" if
  it's listed. `Cost` wrapped over `alerts` becomes "alerts". The ideas `500` and `404` vanish and reverse the
  axis, even if they're listed. None gets a warning unless a teammate placed it.
- **`Cost, Impact` with no marker** vanishes from the middle of an L with no warning, though both are listed.
- **A group that runs onto a second line.** With `* A,B,` over `C`, C stands at its own middle and isn't tied
  with A and B. There's no warning.
- **Two legend entries on one line.** `A = Search    B = Export` makes the ideas "Search    B = Export" and "B",
  with no warning unless there's a list.
- **The order of a group matters for `o`, `x` and `V`,** despite rule 14. `x, A` is a group, but `A, x` is A and
  a marker, with only a warning that x is unused. `U, V` with its V under a leader line is refused.
- **A name that ends in a lone `x`,** as in `Share to x`, becomes "Share to" and stands at the x, with no warning.
- **A tick inside a cross that's also a left side,** such as `5`, gives that idea a vote, with no warning.
- **`high value` over a box's top left corner,** with no other label, makes benefit run across and backward. The
  only warning is that the vertical axis has no direction.
- **An arrow on the horizontal axis's row,** as in `+-----     <-- note`, can reverse the axis. The only warning
  is that "note" is left out.

## 2027-01-09, second review, at d37d788
I looked where the review above didn't: arrows, ticks, dividers, grids and tables, wrapped axis labels, 150 names
with odd punctuation or scripts, headings, options, encodings, a full disk, and the combined chart read back in.
I also compared 60,000 random Ls, crosses and boxes, with leader lines right up against their axes and labels, with
known rankings. They found much of bugs 3 and 4. Nothing crashed, and 1,000 stacked names or 3,000 lines of notes
take under a second. The code is unchanged, so the four bugs above are still open.

Each input goes to `tmp/main` on standard input, and ranks are effort / benefit.

### Bugs, worst first
**1. A leader line's arrowhead right under an axis label turns an axis around, with no warning.**

```
High impact
5 |  * <-- Search
3 |
1 |            * Plugins
  +---------------------
   1     2     3     4
```

Search should be 1 / 1 and beat Plugins, as it does with one more `|` row under the title. SPEC.md says that
stretching never changes the rankings. The program gives Search 2 / 1 and Plugins 1 / 2. It does the same here,
and is right if the leader is `---` or is one row lower:

```
              Value
                ^
   * Search     |
                |
----------------+----------------->
                |           Effort
                |          * <-- Plugins
```

If the horizontal axis has words, a good chart is refused instead. With `* <-- Search` or `Tags --> *` on the row
under `high benefit`, it says that `the axis label "hard" contradicts the other labels`.

**2. An arrow that's two spaces from its label, or has text after it, is ignored, so the axis is read backward.**

```
better
|  * Search
|
|            * Plugins
+----------------------------------------
 more effort  ------------------------->
```

Search should be 1 / 1, as it is with one space before the arrow. The program gives Search 2 / 1 and Plugins 1 / 2,
with no warning. It's the same with `harder  -->` or `harder --> (weeks)` there, even if the axis ends in `>`.
Typed into the axis, `+-- more effort ------>` is right, and is reversed once it's stretched to 25 dashes, against
SPEC.md. Both only warn that the words are taken as a label.

**3. Tick marks turn an axis's labels into ideas, or cost an idea its spot, with no warning.**

```
better
|  * Search
|
|       Plugins ------*
+---+---------+-----+---- Effort
    |         |     |
    1         3     5
```

This should be two ideas, as it is with one more `|` row above the axis. NOTES.md says that such a stroke is a tick
and no leader line. The program adds an idea "5" at Plugins' spot. With `hard` and `easy` under the ticks, it adds
"easy". With a `*` typed on the axis at the 3, and `API` right above it, it adds "3". On a cross, every number under
a tick is an idea, so this has six ideas and not two, and Search is 2 / 1 and Plugins 4 / 6:

```
                 better
       * Search    |
                   |
   ---+------+-----+-----+------+--> Effort
      |      |     |     |      |
      1      2     |     4      5
                   |
                   |   * Plugins
```

Here Search should be 1 / 2, at its arrowhead, as it is without the tick and the 1 under it. The program gives it 1 / 1,
and says that it beats Tags. With a `*` for the `v`, it refuses the chart, since "this marker has no name":

```
better
|  Search
|   |
|   |       * Tags
|   v
+---+---------+-----+---- Effort
    1         3     5
```

**4. An arrowhead that's next to an axis points through it, at whatever is on the other side.**

```
            better
              |
    *--- Tags |
easy ---------+--------- hard
     ^        |
     |        |   * API
   Search     |
```

README.md says that a name's spot is the arrowhead at the end of its line, so Tags should be 1 / 1 and beat Search,
which should be 2 / 2. The program ties them at 1 / 1, with no warning, and is right with one more `|` row under the
axis. If a label is on the other side, as in `better | <-- Search`, or a `v` right above the axis with `easy` under it,
a good chart is refused: `the line from "Search" doesn't lead to one spot`.

**5. An axis label that wraps after "less" or "least" is read as its opposite.**

```
       |  * Search
       |
       |
  less |            * Plugins
useful |
       +----------------------
        easy              hard
```

Search should be 1 / 1, since the bottom is the less useful end. The program gives Search 1 / 2 and Plugins 2 / 1,
with no warning. With `more` over `useful` at the top as well, the chart is refused as a contradiction, and so is a
cross with `most` over `valuable` and `least` over `valuable`.

### Known gaps that could hurt, for the owner to decide
README.md or NOTES.md allows each of these. I saw each one happen.
- **Text to the right of an L is an idea,** with no warning. A note such as `Draft, not final` is ranked, and a legend
  that's typed there without its `Legend:` line gives the ideas "A" and "A = Search".
- **A quadrant's title that the program doesn't know,** such as `DO FIRST` or `AVOID`, is ranked, with no warning.
- **A quadrant's title on two lines,** such as `High value` over `Low effort`, can get a plain box refused as a
  contradiction. On one line, `High effort, high value` gives the axes no direction, even if nothing else does.
- **A title such as `# of users` is a heading,** so Ann.txt becomes the chart of "of users", with no warning.
- **An idea can rank behind one that it beats,** in the team's ranks and on the combined chart. If Ann has A ahead of
  B, Bob has B, C, D, and Cy has C, D, A, the team's order is C, B, A, D, over "A beats B" and "B beats C and D".
