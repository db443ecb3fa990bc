#!/bin/sh
# Runs the parser that's in README.md, and checks that it prints what its comments say.
set -eu

package=$PWD
work=$(mktemp -d)
trap 'rm -rf "$work"' EXIT
stet new "$work/user" tool empty
cd "$work/user"
stet add "$package" local/sparsetable

sed -n '/^## Compact tables$/,/^## The arrays$/p' "$package/README.md" \
  | sed -n '/^```stet$/,/^```$/p' | grep -v '^```' > src/main.stet
sed -n 's|.*Console.print(.*)  // ||p' src/main.stet > expected
test -s expected

stet build src/main.stet --dev -o parser
./parser > printed
diff expected printed
