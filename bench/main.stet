// Times each call on a made-up dictionary. Its argument is the number of signs.
import signpairs { Dictionary, Phase }
import ./synthetic

const call_count = 1000

fn main() -> u8 {
  [argument] = Env.args() else return usage()
  count = argument.to_int() else return usage()
  if count < call_count { return usage() }

  signs = synthetic.signs(count)
  start = Clock.monotonic()
  dictionary = Dictionary.new(synthetic.scheme(), signs)
  Console.print("new: {count} signs in {Clock.monotonic() - start}")

  time("pairs", 1, _ => dictionary.pairs().size)
  time("compare", call_count, sign => dictionary.compare(0, sign).differences.size)
  time("neighbors", call_count, sign => dictionary.neighbors(sign).pairs.size)
  time("exercise", call_count, sign => dictionary.exercise(sign, 1)?.contrasts.size else 0)
  time("find", call_count, sign => {
    dictionary.find([Phase { right: dictionary.signs[sign].phases[0].right }]).size
  })

  time("find everything", 1, _ => dictionary.find([Phase {}]).size)
  0
}

fn time<E>(name: Str, calls: Size, call: fn(Size) -> Size fails E) fails E {
  start = Clock.monotonic()
  var results = 0
  for at in 0..calls { results += call(at) }
  Console.print(
    "{name}: {Clock.monotonic() - start} for {calls.with_noun("call", "calls")}, {results} results"
  )
}

fn usage() -> u8 {
  Log.line("give the number of signs, which is at least {call_count}")
  2
}
