# Shared by test/callers.sh and slow/callers.sh. It has no #! line, so it isn't run as a test.
#
# It adds the package to new programs, which then have to prove, release and print the right thing.
# A caller proves some of the package's claims again, by stricter rules than `stet prove` uses here.
# Read it in from the project's top. It moves to a temporary folder, and a failure sets `status`.

set -eu
package=$PWD
work=$(mktemp -d)
trap 'rm -rf "$work"' EXIT
cd "$work"
status=0

stet new blank tool empty > log 2>&1 || { cat log; exit 1; }
(cd blank && stet add "$package" geo/neighbors) > log 2>&1 || { cat log; exit 1; }

# Takes a title, and ships main.stet as the whole of a new program. It has to print `expected`.
ship() {
  rm -rf program
  cp -R blank program
  cp main.stet program/src/main.stet
  if ! (
    cd program &&
      stet prove && stet prove --thorough && stet release &&
      out/main > printed && diff ../expected printed
  ) > log 2>&1; then
    echo "FAILED: $1"
    cat log
    status=1
  fi
}

# Prints the README's nth block in a language.
block() {
  awk -v fence="\`\`\`$1" -v nth="$2" '
    /^```/ { is_wanted = $0 == fence && ++seen == nth; next }
    is_wanted
  ' "$package/README.md"
}

# Ships the README's nth example, which has to print the README's nth output.
ship_example() {
  block stet "$1" > main.stet
  block text "$1" > expected
  ship "the README's example $1"
}
