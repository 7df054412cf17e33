import signpairs { Dictionary, Sign, SignError }
import ./samples { dictionary_of, one_handed, refusal }

fn with_second(take sign: Sign) -> Dictionary { dictionary_of([one_handed("ONE", "A"), sign]) }

test "a bad sign is refused, with where to find the mistake" {
  expect refusal(() => with_second(one_handed(" ", "A", "chin")))
    == "the sign at position 1 has no entry"
  expect refusal(() => with_second(Sign { entry: "TWO", phases: [] }))
    == "TWO, at position 1, has no phases"
  expect refusal(() => with_second(one_handed("TWO", "A", "chn")))
    == `TWO, at position 1, phase 1, right hand: "chn" isn't a code for place`
}

test "of several signs that are refused, it's the first that's reported" {
  signs =
    List.filled_by(1000, at => one_handed("ONE", "A", if at % 300 == 299 { "chn" } else { "chin" }))
  expect dictionary_of(signs) fails SignError { position: 299, .. }
}
