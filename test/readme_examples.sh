#!/bin/sh
# Runs each Stet example in README.md, and checks that it prints what its comments say.
. test/support/common.sh
enter_new_importer user

set -- 'Packing a table and looking a cell up' 'Compact tables' 'Changing a cell' 'Saving a table'
if [ "$(grep -c '^```stet$' "$package/README.md")" -ne $# ]; then
  echo "README.md has an example whose heading isn't listed here"
  exit 1
fi

for heading in "$@"; do
  readme_code "$heading" > src/main.stet
  sed -n 's|.*Console.print(.*)  // ||p' src/main.stet > expected
  test -s expected

  stet build src/main.stet --dev -o example
  ./example > printed
  diff expected printed
done
