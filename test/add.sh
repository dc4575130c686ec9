#!/bin/sh
# Adds the package to a new program. That makes checks of its own, which `stet prove` doesn't.
set -eu

package=$PWD
folder=$(mktemp -d)
trap 'rm -r "$folder"' EXIT

cd "$folder"
stet new . tool empty
stet add "$package" charts/leaders

# `stet add` counts a call of `panic` in the JSON reader. README.md says that this still passes.
cat > src/main.stet <<'END'
must not panic

import charts/leaders { Table }
import json

fn main() {
  sheet = json.decode<Table<Text>>(Random.bytes(64)) catch _ { return }
  Console.print("{sheet.labels.size}")
}
END
stet release
