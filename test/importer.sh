#!/bin/sh
# Builds the README's example in a project of its own. Such a project proves this package's
# `proved require` lines again, and can fail on one even though the package's own proof passes.
set -e

package=$PWD
folder=$(mktemp -d)
trap 'rm -rf "$folder"' EXIT

# Prints the README's block of code in the given language.
block() { sed -n "/^\`\`\`$1\$/,/^\`\`\`\$/p" "$package/README.md" | sed '1d;$d'; }

stet new "$folder/user" tool empty
cd "$folder/user"
stet add "$package" local/bundles
rm -f src/main.tests
block stet > src/main.stet
block text > ../expected

stet prove --thorough
stet run src/main.stet > ../printed
diff ../expected ../printed
