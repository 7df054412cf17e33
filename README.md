# signpairs
A Stet package that finds the signs in a sign language dictionary that learners could confuse. It was written for Brazilian Sign Language (Libras), but the features and their codes are your own. It lists the pairs that differ in a single feature, builds contrast exercises from them, and finds signs from a learner's partial description.

Add it to your program with `stet add PATH/TO/THIS/FOLDER libras/signpairs`.

```stet
import libras/signpairs { Dictionary, Feature, Phase, Scheme, Sign }

fn one_handed(entry: Str, handshape: Str, place: Str) -> Sign {
  phase = Phase { right: :active([("handshape", handshape), ("place", place)]), left: :resting }
  Sign { entry, region: "SP", phases: [phase] }
}

fn main() {
  scheme = Scheme.new(hand: [
    Feature { name: "handshape", codes: ["S", "L"] },
    Feature { name: "place", codes: ["forehead", "mouth", "chin"], mirror_pairs: [("left ear", "right ear")] },
  ])

  dictionary = Dictionary.new(scheme, [
    one_handed("APRENDER", "S", "forehead"),
    one_handed("SÁBADO", "S", "mouth"),
    one_handed("QUEIJO", "L", "chin"),
  ])

  // A sign is known by its position in that list.
  signs = dictionary.signs[..]
  for pair in dictionary.pairs() {
    // APRENDER and SÁBADO differ in place
    Console.print("{signs[pair.first].entry} and {signs[pair.second].entry} differ in {pair.difference.feature}")
  }

  if dictionary.exercise(0, seed: 7) is some(exercise) {
    Console.print("Choose from {exercise.choices.map(choice => signs[choice].entry).join(", ")}")
  }

  for found in dictionary.find([Phase { left: :active([("handshape", "L")]) }]) {
    Console.print("You may have seen {signs[found.sign].entry}")  // QUEIJO, signed left-handed
  }
}
```

demo/ is a fuller program to start from, which reads its signs from a spreadsheet. Build it with `stet build demo/main.stet -o tmp/demo`, and run `tmp/demo`. Its signs are simplified or made up.

| Call | What it returns |
|-|-|
| `pairs()` | Every two signs of different entries that are recorded in full and have exactly one difference. |
| `neighbors(sign)` | One sign's pairs, its homonyms, and the signs that are undecided until more is recorded. |
| `compare(first, second)` | Each difference between two signs, and the number of gaps. |
| `exercise(answer, seed)` | The answer among up to three fair wrong answers, or none if there aren't any. `max_choices` changes the number. |
| `exercise_on(answer, is_wanted, seed)` | The same, for chosen differences, such as `it => it.feature == "handshape"`. |
| `find(description)` | The signs that the description doesn't rule out, best first. `allow_mistake: true` forgives one feature. |

## How signs are compared
- **A sign** is a list of phases, and each has codes for the right hand, the left hand and the face. Each feature of each of those counts as one difference. If you code a dominant and a non-dominant hand, give the dominant one as `right`.
- **A feature that you leave out is unrecorded.** It's a *gap*, which is neither a difference nor an agreement. So mark a hand that isn't used as `:resting`.
- **Handedness.** Two signs are also compared with one of them mirrored, and the closer way counts. Mirroring swaps the hands for the whole sign, and swaps the codes in your `mirror_pairs`. List every code that names a left or a right there.
- **Regional variants** are signs with the same `entry`. A wrong answer is never a variant of the right one, nor another entry's sign that looks, or may look, like such a variant.
- **A code that isn't in your scheme is refused,** so a typo can't become a difference.

## Speed
For each code, the package keeps a bitmap of the signs that have some other code there, so a few vector instructions compare one feature of 512 signs. The signs that get through are then counted exactly. These times are from bench/main.stet, with made-up signs of one to three phases, on four x86-64 cores with AVX-512.

| Signs | `Dictionary.new` | `pairs` | `neighbors` or `exercise` | `find` |
|-:|-:|-:|-:|-:|
| 30,000 | 20 ms | 20 ms, for 79,000 pairs | 0.01 ms | 0.2 ms |
| 100,000 | 90 ms | 220 ms, for 860,000 pairs | 0.03 ms | 0.6 ms |

## What's proved
These hold for signs once their codes have been turned into numbers, and their entries grouped.
- `compare` gives as many differences and gaps as a plain count does, code by code, whichever way round is closer.
- A sign has no difference from its mirror image. Mirroring either of two signs, or taking them in the other order, changes neither count.
- A comparison has no gaps exactly when both signs are recorded in full.
- Every pair that's returned is of two entries, with one difference and no gaps. Every homonym is of another entry, with no difference and no gaps.
- An exercise offers its answer, and each other choice is a pair with it. Each choice has a recorded difference from every variant of every other choice's entry.

## What's only tested
The tests compare these with a plain version that works on the teachers' own words (tests/plain.tests), or with examples. test/full_size.stet checks a sample of the answers for 30,000 signs.
- Turning codes into numbers, mirror pairs included, and grouping variants by their entry's name.
- That the vector code misses no pair, neighbor or match.
- Which feature and codes a difference names, and which signs are undecided.
- That an exercise repeats no choice, lists the right contrasts, and is short only when no more choices are fair.
- `exercise_on` with a filter of your own. Its proof is for the filter that `exercise` gives it.
- All of `find`.

A sign's position is checked at run time, and one that's out of range panics.
