#!/bin/sh
# Adds the package to a new program. That makes checks of its own, which `stet prove` doesn't.
set -eu

package=$PWD
folder=$(mktemp -d)
trap 'rm -r "$folder"' EXIT

cd "$folder"
stet new . tool empty
stet add "$package" charts/leaders
