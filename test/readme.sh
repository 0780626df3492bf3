#!/bin/sh
# README.md's example builds in a user's project with no warning, and prints what README.md shows.
set -eu

package=$PWD
project=$(mktemp -d)
trap 'rm -rf "$project"' EXIT

block() { sed -n "/^\`\`\`$1\$/,/^\`\`\`\$/p" "$package/README.md" | sed '1d;$d'; }

cd "$project"
stet new . tool empty
stet add "$package" local/standing
block stet > src/main.stet
block text > expected.txt

stet check > check.txt 2>&1 || { cat check.txt; exit 1; }
if grep -i warning check.txt; then exit 1; fi

stet build --dev -o example
./example | diff expected.txt -
