#!/bin/sh
# A program that adds the package can be released, whichever calls it uses. Which of the package's
# claims a release proves again depends on those calls, so this releases each alone, all of them
# together, and README.md's examples. Start it in the package's folder.
set -eu

# Each line has a call, and then what it gives for the signs below.
calls='dictionary.pairs().size -> 1
dictionary.neighbors(0).undecided -> [2]
dictionary.compare(0, 1).differences.size -> 1
dictionary.are_variants(0, 1) -> false
dictionary.exercise(0, 7)?.choices.size else 0 -> 2
dictionary.exercise_on(0, it => it.feature == "handshape", 7)?.choices.size else 0 -> 2
dictionary.exercise_on(0, it => say(it.feature), 7)?.choices.size else 0 -> 2
dictionary.find([Phase { left: :active([("handshape", "B")]) }]).size -> 2
dictionary.lesson_for("SP", :hand("handshape")).sign_count() -> 3
dictionary.lesson(:hand("handshape")).minimal_pairs().size -> 1
dictionary.lesson(:hand("handshape")).minimal_pairs_of(0).size -> 1
dictionary.lesson(:hand("handshape")).exercise(0, 7)?.choices.size else 0 -> 2
dictionary.lesson(:hand("handshape")).to_record().size -> 1'

# Prints a program that makes these calls.
program() {
  cat <<'END'
import libras/signpairs { Dictionary, Feature, Phase, Scheme, Sign }

fn sign(entry: Str, take codes: List<(Text, Text)>) -> Sign {
  Sign { entry, region: "SP", phases: [Phase { right: :active(codes), left: :resting }] }
}

// A caller's test of a difference needn't be pure.
pub fn say(feature: Str) -> Bool {
  Log.line("asked about {feature}")
  true
}

fn main() {
  scheme = Scheme.new([
    Feature { name: "handshape", codes: ["A", "B"] },
    Feature { name: "place", codes: ["chin"] },
  ])

  dictionary = Dictionary.new(scheme, [
    sign("ONE", [("handshape", "A"), ("place", "chin")]),
    sign("TWO", [("handshape", "B"), ("place", "chin")]),
    sign("THREE", [("handshape", "B")]),
  ])

END
  echo "$1" | sed 's/\(.*\) -> .*/  Console.print("{\1}")/'
  echo '}'
}

check() {
  printed=$(program "$1" | sh scripts/release_and_run.sh)
  if [ "$printed" != "$(echo "$1" | sed 's/.* -> //')" ]; then
    printf '%s\nprinted\n%s\n' "$1" "$printed" >&2
    exit 1
  fi
}

for name in $(sed -n 's/^| `\([a-z_]*\)(.*/\1/p' README.md); do
  echo "$calls" | grep -qF ".$name(" || { echo "README.md's $name isn't tried here" >&2; exit 1; }
done

echo "$calls" | while read -r call; do check "$call"; done
check "$calls"
sh test/readme.sh released
