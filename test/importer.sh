#!/bin/sh
# Builds the README's examples in a project of their own. Such a project proves this package's
# `proved require` lines again, and can fail on one even though the package's own proof passes.
set -e

package=$PWD
folder=$(mktemp -d)
trap 'rm -rf "$folder"' EXIT

# Prints the README's block of code with the given language and number.
block() {
  awk -v start="\`\`\`$1" -v number="$2" \
    '$0 == "```" { inside = 0 } inside; $0 == start { inside = ++seen == number }' "$package/README.md"
}

stet new "$folder/user" tool empty
cd "$folder/user"
stet add "$package" local/bundles
rm -f src/main.tests
for number in 1 2 3; do
  block stet $number > src/main.stet
  block text $number > ../expected

  stet prove --thorough
  stet run src/main.stet > ../printed
  diff ../expected ../printed
done
