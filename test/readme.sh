#!/bin/sh
# Runs README.md's first example as a new user would, and checks that it prints what's shown.
set -e
package=$(pwd)
folder=$(mktemp -d)
trap 'rm -r "$folder"' EXIT

first_block() {
  awk -v start='```'"$1" 'inside && $0 == "```" { exit } inside; $0 == start { inside = 1 }' \
    "$package/README.md"
}

stet new "$folder/example" tool empty
cd "$folder/example"
stet add "$package" local/lenses
first_block stet > src/main.stet
stet run src/main.stet > "$folder/printed"
first_block text | diff - "$folder/printed"
