#!/bin/sh
# Runs README.md's first example by the commands that it gives, and compares what it prints.
set -eu

readme=$PWD/README.md
scratch=$(mktemp -d)
trap 'rm -rf "$scratch"' EXIT

# Prints README.md's first block in this language.
block() {
  awk -v start='```'"$1" '$0 == start { on = 1; next } on && $0 == "```" { exit } on' "$readme"
}

# The new program goes in the scratch folder, and not beside the package.
eval "$(block sh | sed "s|\.\./homes|$scratch/homes|")" > /dev/null
block stet > src/main.stet
test "$(stet run)" = "$(block text)"
