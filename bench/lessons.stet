// Times lessons on a national dictionary's handshapes. Its argument is the number of signs.
import signpairs { Dictionary, FeatureName }
import ./national

const sample_size = 1000

fn main() -> u8 {
  [argument] = Env.args() else return usage()
  count = argument.to_int() else return usage()
  if count < sample_size { return usage() }

  dictionary = Dictionary.new(national.scheme(), national.signs(count))
  hand = national.hand_features().map(feature => FeatureName.hand(feature.name))
  face = national.face_features().map(feature => FeatureName.face(feature.name))
  whole_lesson("nothing set aside", dictionary, hand[0], [])
  whole_lesson("nothing set aside, for SP", dictionary, hand[0], [], "SP")
  whole_lesson("the face set aside", dictionary, hand[0], face)
  whole_lesson("the face set aside, for SP", dictionary, hand[0], face, "SP")

  Console.print("all else set aside, for {sample_size} signs")
  broad = dictionary.lesson(hand[0], face + hand[1..])
  time("minimal pairs", sample_size, sign => broad.minimal_pairs_of(sign).size)
  time("exercises", sample_size, sign => broad.exercise(sign, 7)?.choices.size else 0)
  0
}

fn whole_lesson(
  title: Str,
  dictionary: Dictionary,
  topic: FeatureName,
  set_aside: [FeatureName],
  region: Str? = none,
) {
  Console.print(title)
  start = Clock.monotonic()
  lesson = match region {
    some(name) => dictionary.lesson_for(name, topic, set_aside)
    none => dictionary.lesson(topic, set_aside)
  }

  Console.print("  lesson: {Clock.monotonic() - start}")
  time("minimal pairs", 1, _ => lesson.minimal_pairs().size)
  time("to record", 1, _ => lesson.to_record().size)
  time("exercises", lesson.sign_count(), sign => lesson.exercise(sign, 7)?.choices.size else 0)
  Console.print("  in all: {Clock.monotonic() - start}")
}

fn time(job: Str, calls: Size, call: fn(Size) -> Size) {
  start = Clock.monotonic()
  var results = 0
  for at in 0..calls { results += call(at) }
  Console.print("  {job}: {Clock.monotonic() - start}, {results} results")
}

fn usage() -> u8 {
  Log.line("give the number of signs, which is at least {sample_size}")
  2
}
