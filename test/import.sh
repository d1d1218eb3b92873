#!/bin/sh
# Adds the package to a new project, and runs README.md's examples there.
#
# `stet add` proves the package's claims if one of its guards needs them, and does so for an unknown
# iterator. The prover can't follow `heard()` through one of those, so no guard may need a claim.
set -eu

package=$PWD
project=$(mktemp -d)
trap 'rm -rf "$project"' EXIT

mkdir "$project/src"
cp package.stet "$project"

# Prints README.md's block in this language, with this number.
block() {
  awk -v fence="\`\`\`$1" -v wanted="$2" \
    '/^```$/ { inside = 0 } inside; $0 == fence { inside = ++seen == wanted }' "$package/README.md"
}

cd "$project"
block stet 1 > src/main.stet
stet add "$package" village/mainslink

for example in 1 2; do
  block stet "$example" > src/main.stet
  stet run src/main.stet > printed
  block text "$example" | diff - printed
done
