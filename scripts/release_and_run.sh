#!/bin/sh
# Releases the program on standard input as a user would, in a new project that adds the package,
# and then runs it. Start it in the package's folder.
set -eu
package=$PWD
work=$(mktemp -d)
trap 'rm -rf "$work"' EXIT

quietly() { "$@" > "$work/log" 2>&1 || { cat "$work/log" >&2; exit 1; }; }

cat > "$work/main.stet"
cd "$work"
quietly stet new app tool empty
cd app
quietly stet add "$package" libras/signpairs
mv ../main.stet src/main.stet
quietly stet release
out/main
