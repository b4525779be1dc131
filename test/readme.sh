#!/bin/sh
set -e
# Follows the README's first example as a new user would, and compares what it prints.
package=$PWD
folder=$(mktemp -d)
trap 'rm -rf "$folder"' EXIT
cd "$folder"

first_block() {
  awk -v start="\`\`\`$1" 'found && /^```/ { exit } found { print } $0 == start { found = 1 }' \
    "$package/README.md"
}

first_block stet > main.stet
first_block sh | sed 's/FOLDER/"$1"/' > commands.sh
first_block text > expected.txt
sh -e commands.sh "$package" > printed.txt
tail -n "$(wc -l < expected.txt)" printed.txt | diff expected.txt - ||
  { echo "this doesn't hold: the README's first example prints what it shows"; exit 1; }
