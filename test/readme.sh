#!/bin/sh
# Runs each example in README.md, and checks what it prints. Given "released", it releases each in a
# project of its own first.
set -eu
how=${1:-here}
mkdir -p tmp

example() {
  awk -v wanted="$1" '/^```/ { inside = $0 == "```stet" && ++seen == wanted; next } inside' README.md
}

run_example() {
  if [ "$how" = released ]; then
    example "$1" | sh scripts/release_and_run.sh
  else
    # Inside its own folder, the package is imported without a scope.
    example "$1" | sed 's|libras/signpairs|signpairs|' > "tmp/readme_$1.stet"
    stet run "tmp/readme_$1.stet"
    rm "tmp/readme_$1.stet"
  fi
}

run_example 1 > tmp/readme.txt
run_example 2 >> tmp/readme.txt
run_example 3 >> tmp/readme.txt
diff - tmp/readme.txt <<'END'
APRENDER and SÁBADO differ in place
Choose from SÁBADO, APRENDER
You may have seen QUEIJO
CASA and TRABALHAR differ in the right hand and the left hand
Choose from CASA, TRABALHAR
Record the place of CARRO, for up to 2 pairs
Contrast ROXO with AZUL
END
