// Times a national dictionary's publishing run. Its arguments are the number of signs and of runs.
import signpairs { Dictionary, Exercise }
import ./national

// The time that each job has taken, over all the runs.
type Times { jobs: Map<Text, Duration> = Map() }

fn main() -> u8 {
  [signs, runs] = Env.args() else return usage()
  sign_count = signs.to_int() else return usage()
  run_count = runs.to_int() else return usage()
  if sign_count < 1 or run_count < 1 { return usage() }

  var times = Times {}
  for _ in 0..run_count { publish(sign_count, edit times) }

  var total = 0s
  for job, time in times.jobs {
    Console.print("{job}: {time / run_count}")
    total += time
  }

  Console.print("a whole run: {total / run_count}")
  0
}

// Making the signs up stands for reading them from a file, and isn't timed.
fn publish(sign_count: Size, edit times: Times) {
  signs = national.signs(sign_count)
  descriptions = national.descriptions(signs, sign_count / 10)
  features = national.hand_features().map(feature => feature.name)

  start = Clock.monotonic()
  dictionary = Dictionary.new(national.scheme(), signs)
  times.add("load", start)

  pairs = times.sum("pairs", 1, _ => dictionary.pairs().size)
  neighbors = times.sum("neighbors", sign_count, sign => {
    near = dictionary.neighbors(sign)
    near.pairs.size + near.homonyms.size + near.undecided.size
  })

  choices = times.sum("exercises", sign_count, sign => {
    exercise_for(dictionary, sign, features)?.choices.size else 0
  })

  matches = times.sum("find", descriptions.size, at => {
    dictionary.find(descriptions[at], allow_mistake: at % 2 == 1).size
  })

  Console.print("{pairs} pairs, {neighbors} neighbors, {choices} choices, {matches} matches")
}

// A third of the exercises keep to one feature.
fn exercise_for(dictionary: Dictionary, sign: Size, features: [Text]) -> Exercise? {
  if sign % 3 != 0 { return dictionary.exercise(sign, seed: 7) }
  feature = features[sign / 3 % features.size]
  dictionary.exercise_on(sign, it => it.feature == feature, seed: 7)
}

fn Times.sum<E>(edit self, job: Str, calls: Size, call: fn(Size) -> Size fails E) -> Int fails E {
  start = Clock.monotonic()
  var results = 0
  for at in 0..calls { results += call(at) }
  @add(job, start)
  results
}

fn Times.add(edit self, job: Str, start: MonotonicTime) {
  @jobs.get_or_insert(job, 0s) += Clock.monotonic() - start
}

fn usage() -> u8 {
  Log.line("give the number of signs and the number of runs, such as 50000 10")
  2
}
