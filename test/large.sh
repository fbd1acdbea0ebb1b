#!/bin/sh
# Twenty people place 400 ideas in the same order. Each chart has its own size, and half of them
# run backward, so any disagreement in the report is a misreading.
set -eu

awk 'BEGIN {
  side = 20
  for (person = 0; person < 20; person++) {
    backward = person % 2
    width = 14 + person
    print "# Person " person
    print (backward ? "low benefit" : "high benefit")
    for (row = 0; row < side; row++) {
      line = "|"
      for (column = 0; column < side; column++) {
        idea = row * side + column
        if (backward) idea = side * side - 1 - idea
        line = line sprintf("%-" width "s", " * Idea " idea)
      }
      print line
      for (gap = 0; gap < person % 3; gap++) print "|"
    }
    axis = "+"
    for (column = 0; column < side * width; column++) axis = axis "-"
    print axis (backward ? " easy" : " hard")
  }
}' > team.txt

"$PROGRAM" team.txt > out 2> err
[ ! -s err ]
grep -A1 '^Sharpest disagreements' out | grep -q 'None\.'
grep -qE '^  Idea 399( +381 / 381){21}$' out

# An idea beats those that are both below it and to its right, so the last row and column beat none.
[ "$(grep -c ' beats ' out)" = 361 ]
grep -qx '  Idea 378 beats Idea 399' out

# The report is the same if each person numbers the ideas in their own way, with a legend whose
# wordings are in the team's list.
awk 'BEGIN { for (idea = 0; idea < 400; idea++) print "Idea " idea " = Task " idea }' > ideas.txt
awk '
  /^# / { shift += 7 }
  {
    while (match($0, /Idea [0-9]+/)) {
      number = sprintf("%-" RLENGTH "s", (substr($0, RSTART + 5, RLENGTH - 5) + shift) % 400)
      $0 = substr($0, 1, RSTART - 1) number substr($0, RSTART + RLENGTH)
    }
    print
  }
  /^[+]/ {
    print "Legend:"
    for (idea = 0; idea < 400; idea++) print ((idea + shift) % 400) " = Task " idea
  }
' team.txt > numbered.txt

"$PROGRAM" --ideas ideas.txt numbered.txt > reworded 2> err
[ ! -s err ]
cmp out reworded

# Each person types the ideas as twenty groups down the diagonal, and starts each with another part.
awk 'BEGIN {
  for (person = 0; person < 20; person++) {
    print "# Person " person "\nhigh benefit"
    for (row = 0; row < 20; row++) {
      line = sprintf("|%" (2 + row) "s*", "")
      for (part = 0; part < 20; part++) line = line " Task " (row * 20 + (part + person) % 20) ","
      print line
    }
    print "+------------------------------ hard"
  }
}' > groups.txt

"$PROGRAM" --ideas ideas.txt groups.txt > out 2> err
[ ! -s err ]
grep -A1 '^Sharpest disagreements' out | grep -q 'None\.'
[ "$(grep -cE '^  Idea 3[89][0-9]( +381 / 381){21}$' out)" = 20 ]
[ "$(grep -c ' beats ' out)" = 380 ]
