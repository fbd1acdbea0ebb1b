#!/bin/sh
# Tests the output and exit codes of the built program, $PROGRAM. It runs in an empty folder.
set -eu

# Runs a command, saves what it prints in the files out and err, and checks its exit code.
expect_exit() {
  expected_code=$1
  shift
  code=0
  "$@" > out 2> err || code=$?
  if [ "$code" != "$expected_code" ]; then
    echo "$*: expected exit code $expected_code, but got $code: $(cat err)"
    exit 1
  fi
}

expect_text() {
  grep -qF -- "$2" "$1" || { echo "expected '$2' in $1, but got: $(cat "$1")"; exit 1; }
}

cat > ann.txt <<'END'
better
| Search
|
|          Export
+---------------- hard
END
expect_exit 0 "$PROGRAM" ann.txt
expect_text out 'Search beats Export'

echo 'Search' > list.txt
expect_exit 1 "$PROGRAM" ann.txt list.txt
expect_text err "list.txt:1:1: there's no chart here"

expect_exit 2 "$PROGRAM" missing
expect_text err 'no such file or folder'

# A report that can't be written mustn't look like a success.
if [ -w /dev/full ]; then
  expect_exit 3 sh -c '"$PROGRAM" ann.txt > /dev/full'
  expect_text err 'the output is incomplete'
fi

expect_exit 0 "$PROGRAM" --help
expect_text out usage

project=$(dirname "$0")/..

# Prints the first fenced block of README.md after the line that has this text.
shown_after() {
  awk -v text="$1" 'index($0, text) { found = 1 } found && /^```/ { if (fences++) exit; next } fences' \
    "$project/README.md"
}

# README.md's first chart is read without a warning, and gives the report that it shows.
shown_after '## A first chart' | sed '1,/^tmp\/main <</d; $d' > first.txt
expect_exit 0 "$PROGRAM" < first.txt
[ ! -s err ]
shown_after 'It prints this report' | diff - out

# So are the team's charts.
expect_exit 0 "$PROGRAM" "$project"/examples/*.txt
[ ! -s err ]
shown_after "With Ann's and Cy's charts" | diff - out

# So are the legend and the list.
expect_exit 0 "$PROGRAM" --ideas "$project/examples/legend/ideas.txt" \
  "$project"/examples/*.txt "$project/examples/legend/Di.txt"
[ ! -s err ]
sed -n '/^Nobody placed/,$p' out > ending
sed -n '/^Nobody placed/,/^```/p' "$project/README.md" | sed '$d' | diff - ending

# So are the groups.
expect_exit 0 "$PROGRAM" --ideas "$project/examples/legend/ideas.txt" "$project/examples/legend/Ed.txt"
[ ! -s err ]
sed -n '/^  Idea  *Team  *Ed$/,/^$/p' out | sed '$d' > ranks
[ -s ranks ]
sed -n '/^  Idea  *Team  *Ed$/,/^```/p' "$project/README.md" | sed '$d' | diff - ranks
