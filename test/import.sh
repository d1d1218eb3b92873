#!/bin/sh
# Adds the package to a new project, and runs README.md's examples there.
#
# `stet add` proves the package's claims if one of its guards needs them, and does so for an unknown
# iterator. The prover can't follow `heard()` through one of those, so no guard may need a claim.
set -eu

package=$PWD
project=$(mktemp -d)
trap 'rm -rf "$project"' EXIT

mkdir "$project/src"
cp package.stet "$project"

# Makes the example with this number the project's program.
use_example() {
  awk -v wanted="$1" '/^```$/ { inside = 0 } inside; /^```stet$/ { inside = ++seen == wanted }' \
    "$package/README.md" > "$project/src/main.stet"
}

cd "$project"
use_example 1
stet add "$package" village/mainslink
test "$(stet run src/main.stet)" = "Meter 7: 1204.5 kWh"

use_example 2
test "$(stet run src/main.stet)" = "Log 1: 65535 bytes"

use_example 3
test "$(stet run src/main.stet)" = "Room for 65518 more bytes"
