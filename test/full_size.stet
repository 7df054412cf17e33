// Checks the sieve on a dictionary as large as a national one, by comparing signs one at a time.
import parallel
import random
import signpairs { Dictionary, Exercise, Match, Neighbors, Pair, Phase, Sign }
import ../bench/national

const sign_count = 30_000

fn main() {
  dictionary = Dictionary.new(national.scheme(), scattered_signs())
  all_pairs = dictionary.pairs()
  var checked = 0
  for sign in 0..sign_count by 1499 {
    expected = one_at_a_time(dictionary, sign)
    if dictionary.neighbors(sign).pairs != expected { panic("sign {sign} has the wrong neighbors") }
    if all_pairs.filter(pair => pair.first == sign) != expected.filter(pair => pair.second > sign) {
      panic("sign {sign} has the wrong pairs")
    }

    description = [Phase { right: dictionary.signs[sign].phases[0].right }]
    if not dictionary.find(description).any(found => found.sign == sign) {
      panic("sign {sign} wasn't found")
    }

    checked += expected.size
  }

  if checked == 0 { panic("no sign that was checked has a pair") }
  Console.print("{all_pairs.size} pairs, of which {checked} were checked")
  check_sharing(dictionary)
  check_blank_sign()
}

// An entry's variants needn't be listed together.
fn scattered_signs() -> List<Sign> {
  var rng = random.new(4), signs = national.signs(sign_count)
  rng.shuffle(edit signs)
  signs
}

// Callers on several cores get the answers that they would one at a time.
fn check_sharing(dictionary: Dictionary) {
  expected = List.filled_by(200, sign => answers(dictionary, sign))
  if parallel.filled_by(200, sign => answers(dictionary, sign)) != expected {
    panic("an answer changed when the dictionary was shared")
  }
}

fn answers(dictionary: Dictionary, sign: Size) -> (Neighbors, Exercise?, List<Match>) {
  description = [Phase { right: dictionary.signs[sign].phases[0].right }]
  (dictionary.neighbors(sign), dictionary.exercise(sign, 1), dictionary.find(description, true))
}

// A sign with many gaps is counted apart from the rest, and has to keep its position.
fn check_blank_sign() {
  signs = scattered_signs() + [Sign { entry: "blank", phases: [Phase {}] }]
  found = Dictionary.new(national.scheme(), signs).find([Phase { right: :resting }])
  if found.last() != Match { sign: sign_count, confirmed: 0, unconfirmed: 4, mistakes: 0 } {
    panic("the blank sign isn't the last match")
  }
}

fn one_at_a_time(dictionary: Dictionary, first: Size) -> List<Pair> {
  var pairs = List<Pair>()
  for second in 0..sign_count {
    compared = dictionary.compare(first, second)
    if compared.differences is [difference]
        and compared.gaps == 0
        and not dictionary.are_variants(first, second) {
      pairs.push(Pair { first, second, difference, is_mirrored: compared.is_mirrored })
    }
  }

  pairs
}
