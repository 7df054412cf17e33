// Lists a small dictionary's pairs, sets an exercise, looks a sign up and makes a lesson. The signs
// in signs.csv are loosely based on Libras, but are simplified or made up, so don't teach from
// them.
import signpairs { Dictionary, Difference, Feature, Phase, Scheme, Value }
import ./spreadsheet

const sheet: Str = embed "signs.csv"

// Each hand has its real codes, even if it copies the other, since a learner describes what they
// saw.
fn scheme() -> Scheme {
  handshape = Feature { name: "handshape", codes: ["A", "C", "L", "P", "S", "Y", "index"] }
  place = Feature {
    name: "place",
    codes: ["forehead", "nose", "mouth", "chin", "chest", "in front"],
    mirror_pairs: [("left ear", "right ear"), ("left cheek", "right cheek")],
  }

  movement = Feature {
    name: "movement",
    codes: ["hold", "tap", "stroke", "open and close", "back and forth", "up and down"],
  }

  expression = Feature { name: "expression", codes: ["neutral", "sad", "pleading"] }
  Scheme.new(hand: [handshape, place, movement], face: [expression])
}

fn main() { report_on(sheet) }

fn report_on(text: Str) {
  dictionary = Dictionary.new(scheme(), spreadsheet.read_signs(text))

  Console.print("Pairs with a single difference:")
  for pair in dictionary.pairs() {
    names = "{label(dictionary, pair.first)} and {label(dictionary, pair.second)}"
    Console.print("  {names}, in {explain(pair.difference)}")
  }

  if not dictionary.signs.is_empty() {
    Console.print("Perhaps pairs with {label(dictionary, 0)}, once they're recorded in full:")
    for sign in dictionary.neighbors(0).undecided { Console.print("  {label(dictionary, sign)}") }
  }

  for entry in ["APRENDER", "MÃE"] {
    answer = dictionary.signs.find_where(sign => sign.entry == entry) else continue
    print_exercise(dictionary, answer)
  }

  Console.print("A learner saw an S hand at the chest, and a neutral face:")
  seen = Phase {
    right: :active([("handshape", "S"), ("place", "chest")]),
    face: [("expression", "neutral")],
  }

  for found in dictionary.find([seen], allow_mistake: true).first_items(3) {
    counts = "{found.confirmed} confirmed, {found.unconfirmed} unrecorded, {found.mistakes} wrong"
    Console.print("  {label(dictionary, found.sign)}: {counts}")
  }

  // A change in both hands is two differences, but a lesson takes it as one change.
  Console.print("Minimal pairs in a lesson on movement:")
  for pair in dictionary.lesson(:hand("movement")).minimal_pairs() {
    names = "{label(dictionary, pair.first)} and {label(dictionary, pair.second)}"
    change = pair.differences[0]
    Console.print("  {names}: {word(change.first)} or {word(change.second)}")
  }
}

fn print_exercise(dictionary: Dictionary, answer: Size) {
  exercise = dictionary.exercise(answer, seed: 1) else return
  Console.print("Which of these videos shows {label(dictionary, answer)}?")
  for at, choice in exercise.choices {
    contrast = exercise.contrasts.first_where(pair => pair.second == choice)
    verdict = if contrast is some(pair) {
      "wrong: that's {label(dictionary, choice)}, with another {pair.difference.feature}"
    } else {
      "right"
    }

    Console.print("  {at + 1} is {verdict}")
  }
}

fn label(dictionary: Dictionary, position: Size) -> Text {
  sign = dictionary.signs[position]
  if sign.region.is_empty() { sign.entry } else { "{sign.entry} ({sign.region})" }
}

fn explain(difference: Difference) -> Text {
  "{difference.feature}: {word(difference.first)} or {word(difference.second)}"
}

fn word(value: Value) -> Str {
  match value {
    :code(code) => code
    :resting => "a resting hand"
    :ended => "no such phase"
  }
}
