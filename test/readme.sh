#!/bin/sh
# Runs each example in README.md as a user would, in a program that has added this package, and
# compares what it prints with its `// Prints "…".` comments.
set -eu

package=$PWD
program=$(mktemp -d)
trap 'rm -rf "$program"' EXIT
cd "$program"
cp "$package/package.stet" .
stet add "$package" stage/hoists

awk '
  /^```stet$/ { file = "example" ++count ".stet"; next }
  /^```$/ { file = "" }
  file { print > file }
' "$package/README.md"

for example in example*.stet; do
  sed -n 's|^ *// Prints "\(.*\)"\.$|\1|p' "$example" > expected.txt
  test -s expected.txt
  stet run "$example" > printed.txt
  diff expected.txt printed.txt
done
