#!/bin/sh
# Runs each example in README.md, and expects what the comments on its print lines show. Then looks
# for each function that "What's proved" sends a reader to.
set -eu
mkdir -p tmp
trap 'rm -f tmp/readme.stet' EXIT

count=$(grep -c '^```stet$' README.md)
for number in $(seq "$count"); do
  # Inside the package, it's imported without a scope.
  awk -v wanted="$number" '/^```/ { inside = /stet/ && ++seen == wanted; next } inside' README.md |
    sed 's|^import local/|import |' > tmp/readme.stet
  shown=$(sed -n 's|.*Console\.print.*  // ||p' tmp/readme.stet)
  printed=$(stet run tmp/readme.stet)
  if [ "$printed" != "$shown" ]; then
    echo "example $number printed: $printed"
    exit 1
  fi
done

names=$(sed -n "/^## What's proved/,/^##/s/^- .* See //p" README.md | grep -o '`[^`]*`' | tr -d '`')
[ -n "$names" ]
for name in $names; do
  if ! grep -q "fn $name[<(]" reorder.stet core/*.stet proved/*.stet; then
    echo "README.md cites $name, which isn't there"
    exit 1
  fi
done
