// Checks the sieve on a dictionary as large as a national one, by comparing signs one at a time.
import signpairs { Dictionary, Pair, Phase }
import ../bench/synthetic

const sign_count = 30_000

fn main() {
  dictionary = Dictionary.new(synthetic.scheme(), synthetic.signs(sign_count))
  all_pairs = dictionary.pairs()
  var checked = 0
  for sign in 0..sign_count by 1499 {
    expected = one_at_a_time(dictionary, sign)
    if dictionary.neighbors(sign).pairs != expected { panic("sign {sign} has the wrong neighbors") }
    if all_pairs.filter(pair => pair.first == sign) != expected.filter(pair => pair.second > sign) {
      panic("sign {sign} has the wrong pairs")
    }

    description = [Phase { right: dictionary.signs[sign].phases[0].right }]
    if not dictionary.find(description).any(found => found.sign == sign) {
      panic("sign {sign} wasn't found")
    }

    checked += expected.size
  }

  if checked == 0 { panic("no sign that was checked has a pair") }
  Console.print("{all_pairs.size} pairs, of which {checked} were checked")
}

fn one_at_a_time(dictionary: Dictionary, first: Size) -> List<Pair> {
  var pairs = List<Pair>()
  for second in 0..sign_count {
    compared = dictionary.compare(first, second)
    if compared.differences is [difference]
        and compared.gaps == 0
        and not dictionary.are_variants(first, second) {
      pairs.push(Pair { first, second, difference, is_mirrored: compared.is_mirrored })
    }
  }

  pairs
}
