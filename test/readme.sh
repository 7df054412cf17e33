#!/bin/sh
# Runs each example in README.md, and checks that it prints what's shown below it. Given "released",
# it releases each in a project of its own first.
set -eu
how=${1:-here}
mkdir -p tmp

# Prints the nth block of this kind.
block() {
  awk -v fence="\`\`\`$1" -v wanted="$2" \
    '/^```/ { inside = $0 == fence && ++seen == wanted; next } inside' README.md
}

run_example() {
  if [ "$how" = released ]; then
    block stet "$1" | sh scripts/release_and_run.sh
  else
    # Inside its own folder, the package is imported without a scope.
    block stet "$1" | sed 's|libras/signpairs|signpairs|' > "tmp/readme_$1.stet"
    stet run "tmp/readme_$1.stet"
    rm "tmp/readme_$1.stet"
  fi
}

for n in 1 2 3; do
  run_example "$n" > tmp/readme.txt
  test -s tmp/readme.txt
  block text "$n" | diff - tmp/readme.txt
done
