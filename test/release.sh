#!/bin/sh
# Adds the package to a new program, as README.md says to, and releases that program. Stet checks
# generic code again in each program that uses it, so the package's own release doesn't show this.
set -eu

package=$PWD
scratch=$(mktemp -d)
trap 'rm -rf "$scratch"' EXIT
cd "$scratch"
stet new caller tool empty
cd caller
stet add "$package" net/reroute

# Prints README.md's block of this kind, without its fences.
readme_block() { sed -n "/^\`\`\`$1/,/^\`\`\`\$/p" "$package/README.md" | grep -v '^```'; }

readme_block stet > src/main.stet
stet release
out/main > printed.txt
readme_block text | diff - printed.txt
