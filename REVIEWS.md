# Reviews

## 2027-01-09, at 3f14695
I tried about 150 hand-typed charts: groups, legends and lists with odd punctuation, many wordings and places
for axis labels, notes around a chart, the same file twice, CRLF, and the report piped back in. I compared
60,000 random crowded charts, with groups, legends, wraps and leader lines, with known rankings. None crashed
or was misread in silence, and three showed bug 3. Fifty people with 1,000 ideas each take 1.5 seconds.

Each input below goes to `tmp/main` on standard input. Ranks are effort / benefit.

### Bugs, worst first
**1. A title that explains its numbers turns its axis around, with no warning.**

```
high benefit
|  * Search
|
|            * Plugins
+----------------------------------------
 1        2        3        4        5
 Effort (higher = harder)
```

Search should be 1 / 1 and beat Plugins, since the numbers and the title both say that effort grows to the
right. The program gives Search 2 / 1 and Plugins 1 / 2. With an axis of 30 dashes and the numbers closed up
to fit, it's right, so stretching this chart changes its rankings, which SPEC.md rules out.

It's as wrong, and as silent, with `Effort (higher is harder)` or `Effort (max 5)` there, or with
`Effort (lower = easier)`, `Effort (min)` or `Effort (no of days)` at the axis's right end. Upright:

```
Impact (lower is better)
1 |  * Search
2 |
3 |            * Plugins
  +-------------------------
   easy                 hard
```

Search should be 1 / 1, as it is with `Impact (1 = best)`. The program gives Search 1 / 2 and Plugins 2 / 1.

**2. A date or a signature under the chart turns an axis around, with no warning.**

```
Value
^
|  * Search
|
|            * Plugins
+------------------------> Effort

2026-12-03
```

Search should be 1 / 1, as it is without the last line. NOTES.md says that text below the axes is left out
with a warning, and README.md that labels go beside an axis or at its ends. The program gives Search 2 / 1 and
Plugins 1 / 2, even with the date five blank lines down. The name `Max` in place of the date does the same.
`Best,` over `Ann` turns benefit around, and the only warning is that "Ann" is left out.

**3. Two known ideas are joined into one made-up name, if two marked names stand over one unmarked name.**

```
better
|  * A   * B
|    C, D, E, F
|
+--------------------
 easy           hard
Legend:
A = Search
B = Export
C = Dark mode
D = Sync
E = Tags
F = API
```

All six ideas should get a vote. README.md only guesses a wrap like this if no teammate has the first line, and
a left side counts as a teammate's idea. The program makes an idea called "B C, D, E, F", with warnings and exit
code 0, and five votes are lost. It needs no legend or group:

```
# Ann
better
|  * Tags   * API
|    Single sign-on
|
+--------------------
 easy           hard
# Bob
better
| * API
|     * Tags
|        * Single sign-on
+--------------------
 easy           hard
```

Ann should rate all three of Bob's ideas. She gets "Tags" and "API Single sign-on", with a warning.

**4. Two left sides, one over the other, are joined if they spell a third.** A legend has such names once it
runs past Z.

```
better
|  A
|  B        AB
|           C
+--------------------
 easy           hard
Legend:
A = Search
B = Export
C = Dark mode
AB = Sync
```

This should be four ideas. NOTES.md says that lines which are each a left side aren't joined to spell a
teammate's idea, and counts my own left sides among those. The program refuses the chart: `"Sync" is on stdin's
chart twice`. If `AB` is taken off the drawing, Sync gets a vote and Search and Export get none, with warnings,
against rule 13.

### Known gaps that could hurt, for the owner to decide
README.md or NOTES.md allows each of these. I saw each one happen.
- **An idea that reads as a label, beside a cross's axis.** `Top 10` vanishes, and is under "Nobody placed" if
  it's listed. `Cost` wrapped over `alerts` becomes "alerts". The ideas `500` and `404` vanish and reverse the
  axis, even if they're listed. None gets a warning unless a teammate placed it.
- **`Cost, Impact` with no marker** vanishes from the middle of an L with no warning, though both are listed.
- **A group that runs onto a second line.** With `* A,B,` over `C`, C stands at its own middle and isn't tied
  with A and B. There's no warning.
- **Two legend entries on one line.** `A = Search    B = Export` makes the ideas "Search    B = Export" and "B",
  with no warning unless there's a list.
- **The order of a group matters for `o`, `x` and `V`,** despite rule 14. `x, A` is a group, but `A, x` is A and
  a marker, with only a warning that x is unused. `U, V` with its V under a leader line is refused.
- **A name that ends in a lone `x`,** as in `Share to x`, becomes "Share to" and stands at the x, with no warning.
- **A tick inside a cross that's also a left side,** such as `5`, gives that idea a vote, with no warning.
- **`high value` over a box's top left corner,** with no other label, makes benefit run across and backward. The
  only warning is that the vertical axis has no direction.
- **An arrow on the horizontal axis's row,** as in `+-----     <-- note`, can reverse the axis. The only warning
  is that "note" is left out.
