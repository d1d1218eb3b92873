#!/bin/sh
# Adds the package to a new project, and runs README.md's example there.
#
# `stet add` proves the package's claims if one of its guards needs them, and does so for an unknown
# iterator. The prover can't follow `heard()` through one of those, so no guard may need a claim.
set -eu

package=$PWD
project=$(mktemp -d)
trap 'rm -rf "$project"' EXIT

mkdir "$project/src"
cp package.stet "$project"
sed -n '/^```stet$/,/^```$/p' README.md | grep -v '^```' > "$project/src/main.stet"

cd "$project"
stet add "$package" village/mainslink
test "$(stet run src/main.stet)" = "Meter 7: 1204.5 kWh"
