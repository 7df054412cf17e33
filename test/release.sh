#!/bin/sh
# A program that adds the package can be released. Its release proves some of the package's claims
# again, and can fail where the package's own proofs pass.
set -eu

printed=$(sh scripts/release_and_run.sh <<'END'
import libras/signpairs { Dictionary, Scheme }

fn main() { Console.print("{Dictionary.new(Scheme.new([]), []).signs.size}") }
END
)
test "$printed" = 0
