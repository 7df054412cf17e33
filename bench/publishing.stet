// Times a national dictionary's publishing run. Its arguments are the number of signs and of runs.
import signpairs { Dictionary, Exercise }
import ./national
import ./timing { Times }

fn main() -> u8 {
  [signs, runs] = Env.args() else return usage()
  sign_count = signs.to_int() else return usage()
  run_count = runs.to_int() else return usage()
  if sign_count < 1 or run_count < 1 { return usage() }

  var times = Times.new()
  for _ in 0..run_count { publish(sign_count, edit times) }
  times.print("a publishing run", run_count)
  0
}

// Making the signs up stands for reading them from a file, and isn't timed.
fn publish(sign_count: Size, edit times: Times) {
  signs = national.signs(sign_count)
  descriptions = national.descriptions(signs, sign_count / 10)
  features = national.hand_features().map(feature => feature.name)

  start = Clock.monotonic()
  dictionary = Dictionary.new(national.scheme(), signs)
  times.add("load", start, sign_count)

  times.run("pairs", 1, _ => dictionary.pairs().size)
  times.run("neighbors", sign_count, sign => {
    near = dictionary.neighbors(sign)
    near.pairs.size + near.homonyms.size + near.undecided.size
  })

  times.run("compare", sign_count / 10, sign => dictionary.compare(0, sign).differences.size)
  times.run("exercises", sign_count, sign => {
    exercise_for(dictionary, sign, features)?.choices.size else 0
  })

  times.run("find", descriptions.size, at => {
    dictionary.find(descriptions[at], allow_mistake: at % 2 == 1).size
  })
}

// A third of the exercises keep to one feature.
fn exercise_for(dictionary: Dictionary, sign: Size, features: [Text]) -> Exercise? {
  if sign % 3 != 0 { return dictionary.exercise(sign, seed: 7) }
  feature = features[sign / 3 % features.size]
  dictionary.exercise_on(sign, it => it.feature == feature, seed: 7)
}

fn usage() -> u8 {
  Log.line("give the number of signs and the number of runs, such as 50000 10")
  2
}
