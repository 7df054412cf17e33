#!/bin/sh
# Runs each example in README.md, and checks what it prints.
set -eu
mkdir -p tmp

# Inside its own folder, the package is imported without a scope.
run_example() {
  awk -v wanted="$1" '/^```/ { inside = $0 == "```stet" && ++seen == wanted; next } inside' README.md |
    sed 's|libras/signpairs|signpairs|' > "tmp/readme_$1.stet"
  stet run "tmp/readme_$1.stet"
  rm "tmp/readme_$1.stet"
}

run_example 1 > tmp/readme.txt
run_example 2 >> tmp/readme.txt
run_example 3 >> tmp/readme.txt
diff - tmp/readme.txt <<'END'
APRENDER and SÁBADO differ in place
Choose from SÁBADO, APRENDER
You may have seen QUEIJO
CASA and TRABALHAR differ in the right hand and the left hand
Choose from CASA, TRABALHAR
Record the place of CARRO, for up to 2 pairs
Contrast ROXO with AZUL
END
