#!/bin/sh
# Runs each example in README.md, and compares what it prints with the block that follows it.
set -eu

mkdir -p tmp
folder=$(mktemp -d tmp/readme_XXXXXX)
trap 'rm -r "$folder"' EXIT

awk -v folder="$folder" '
  /^```stet$/ { file = folder "/example_" ++count ".stet"; next }
  /^```text$/ { file = folder "/example_" count ".txt"; next }
  /^```$/ { file = "" }
  file { sub("import charts/leaders", "import leaders"); print > file }
' README.md

for example in "$folder"/*.stet; do
  stet run "$example" | diff "${example%.stet}.txt" -
done
