#!/bin/sh
# Runs the first example, the parser and the change that are in README.md, and checks that each prints
# what its comments say.
set -eu

package=$PWD
work=$(mktemp -d)
trap 'rm -rf "$work"' EXIT
stet new "$work/user" tool empty
cd "$work/user"
stet add "$package" local/sparsetable

for section in '# sparsetable' '## Compact tables' '## Changing a cell'; do
  sed -n "/^$section\$/,/^## /p" "$package/README.md" \
    | sed -n '/^```stet$/,/^```$/p' | grep -v '^```' > src/main.stet
  sed -n 's|.*Console.print(.*)  // ||p' src/main.stet > expected
  test -s expected

  stet build src/main.stet --dev -o example
  ./example > printed
  diff expected printed
done
