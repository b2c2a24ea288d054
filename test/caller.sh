#!/bin/sh
# Adds the library to a new project, as a station's programmer would, and runs the README's example.
set -eu

project=$(cd "$(dirname "$0")/.." && pwd)
scratch=$(mktemp -d)
trap 'rm -rf "$scratch"' EXIT

stet new "$scratch/caller" tool empty
cd "$scratch/caller"
stet add "$project" station/breaks
{
  echo 'import io'
  sed -n '/^```stet$/,/^```$/p' "$project/README.md" | grep -v '^```'
  echo 'fn main() { Console.print(owed_advertisers(io.read("evening.json")).join(", ")) }'
} > src/main.stet

cp "$project/examples/evening.json" .
stet needs --fix
owed=$(stet run)
[ "$owed" = "Joe's Diner" ] || { echo "expected Joe's Diner to be owed, but got: $owed"; exit 1; }
