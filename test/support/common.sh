# The scripts in test/ source this. They start in the package's folder, and work in one that's
# removed when they end.
set -eu

package=$PWD
work=$(mktemp -d)
trap 'rm -rf "$work"' EXIT

# Creates an empty program with this name that imports the package, and goes into its folder.
enter_new_importer() {
  stet new "$work/$1" tool empty
  cd "$work/$1"
  stet add "$package" local/sparsetable
}

# Prints the code that README.md has under this heading, and fails if there's none.
readme_code() {
  awk -v wanted="$1" '
    /^```/ { is_code = !is_code; next }
    !is_code && sub(/^#+ /, "") { heading = $0 }
    is_code && heading == wanted { print; found = 1 }
    END { exit !found }
  ' "$package/README.md"
}
