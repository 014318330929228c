#!/bin/sh
# Follows README.md's steps in a new project. Its program has to print just what the page shows.
set -eu
package=$PWD
block() { sed -n "/^\`\`\`$1\$/,/^\`\`\`\$/p" "$package/README.md" | grep -v '^```'; }
project=$(mktemp -d)
trap 'rm -rf "$project"' EXIT
cd "$project"
stet new . tool empty
stet add "$package" shop/upstream
echo '  may use tasks' >> package.stet
block stet > src/main.stet
stet run > printed
block text | diff - printed
