#!/bin/sh
# Runs the README's commands and examples in a project of their own. Such a project proves this
# package's `proved require` lines again, and can fail on one even though its own proof passes.
set -e

package=$PWD
folder=$(mktemp -d)
trap 'rm -rf "$folder"' EXIT

# Prints the README's block of code with the given language and number.
block() {
  awk -v start="\`\`\`$1" -v number="$2" \
    '$0 == "```" { inside = 0 } inside; $0 == start { inside = ++seen == number }' "$package/README.md"
}

mkdir "$folder/user"
cd "$folder/user"
eval "$(block sh 1 | sed 's|PATH/TO/THIS/PACKAGE|"$package"|')"
for number in 1 2 3; do
  block stet $number > src/main.stet
  block text $number > ../expected

  stet prove --thorough
  eval "$(block sh 2)" > ../printed
  diff ../expected ../printed
done
