// Times lessons on a national dictionary's handshapes. Its argument is the number of signs.
import signpairs { Dictionary, FeatureName }
import ./national
import ./timing { Times }

const sample_size = 1000

fn main() -> u8 {
  [argument] = Env.args() else return usage()
  count = argument.to_int() else return usage()
  if count < sample_size { return usage() }

  dictionary = Dictionary.new(national.scheme(), national.signs(count))
  hand = national.hand_features().map(feature => FeatureName.hand(feature.name))
  face = national.face_features().map(feature => FeatureName.face(feature.name))
  whole_lesson("nothing set aside", dictionary, hand[0], [])
  whole_lesson("nothing set aside, for SP", dictionary, hand[0], [], "SP")
  whole_lesson("the face set aside", dictionary, hand[0], face)
  whole_lesson("the face set aside, for SP", dictionary, hand[0], face, "SP")

  var times = Times.new()
  broad = dictionary.lesson(hand[0], face + hand[1..])
  times.run("minimal pairs", sample_size, sign => broad.minimal_pairs_of(sign).size)
  times.run("exercises", sample_size, sign => broad.exercise(sign, 7)?.choices.size else 0)
  times.print("all else set aside, for {sample_size} signs")
  0
}

fn whole_lesson(
  title: Str,
  dictionary: Dictionary,
  topic: FeatureName,
  set_aside: [FeatureName],
  region: Str? = none,
) {
  var times = Times.new()
  start = Clock.monotonic()
  lesson = match region {
    some(name) => dictionary.lesson_for(name, topic, set_aside)
    none => dictionary.lesson(topic, set_aside)
  }

  times.add("lesson", start, lesson.sign_count())
  times.run("minimal pairs", 1, _ => lesson.minimal_pairs().size)
  times.run("to record", 1, _ => lesson.to_record().size)
  times.run("exercises", lesson.sign_count(), sign => lesson.exercise(sign, 7)?.choices.size else 0)
  times.print(title)
}

fn usage() -> u8 {
  Log.line("give the number of signs, which is at least {sample_size}")
  2
}
