#!/bin/sh
# Tests the output and exit codes of the built program, $PROGRAM.
set -eu

examples=$(cd "$(dirname "$0")/../examples" && pwd)
scratch=$(mktemp -d)
trap 'rm -rf "$scratch"' EXIT
cd "$scratch"

# Runs a command, saves what it prints in the files out and err, and checks its exit code.
expect_exit() {
  expected_code=$1
  shift
  code=0
  "$@" > out 2> err || code=$?
  if [ "$code" != "$expected_code" ]; then
    echo "$*: expected exit code $expected_code, but got $code: $(cat err)"
    exit 1
  fi
}

expect_text() {
  grep -qF -- "$2" "$1" || { echo "expected '$2' in $1, but got: $(cat "$1")"; exit 1; }
}

cp "$examples/evening.json" .
expect_exit 0 "$PROGRAM" evening.json news-2 3:45
diff "$examples/report.txt" out

expect_exit 0 "$PROGRAM" - news-2 3:45 < evening.json
diff "$examples/report.txt" out

expect_exit 1 "$PROGRAM" evening.json weather 3:45
expect_text err 'no segment with the id weather'

expect_exit 2 "$PROGRAM" missing news-2 3:45
expect_text err 'no such file or folder'

expect_exit 3 sh -c '"$PROGRAM" evening.json news-2 3:45 > /dev/full'
expect_text err 'the output is incomplete'

# Each command in the README prints the lines that are shown below it.
readme=$examples/../README.md
ln -s "$examples" examples
for nth in 1 2; do
  arguments=$(sed -n 's|^    tmp/breaks ||p' "$readme" | sed -n "${nth}p")
  awk -v wanted="$nth" '/^```/ { inside = /text/ && ++count == wanted; next } inside && NF' "$readme" > shown
  [ -s shown ] || { echo "the README shows no output for: $arguments"; exit 1; }
  expect_exit 0 "$PROGRAM" $arguments
  grep -xFf shown out | diff shown -
done
