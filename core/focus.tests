import ./form { resting, unrecorded }
import ./samples { forms_of, hands, small }

// The topic is the hands' first feature. Their second is number 1, and the face's is number 2.
fn focus_on(signs: [List<Code>], is_face_aside: Bool = false) -> Focus {
  Focus.new(forms_of(small, signs), 0, [false, false, is_face_aside], List.filled(signs.size, true))
}

test "a feature that's set aside is never a difference" {
  signs = [hands(8, 8), [12, 8, 12, 8, 12]]
  expect focus_on(signs).way(0, 1) is none
  expect focus_on(signs, is_face_aside: true).way(0, 1) == :as_written
}

test "nor is it a gap, and a feature of both hands is one feature" {
  signs = [hands(8, 8), [8, unrecorded, 8, unrecorded, 8], [8, 8, 8, unrecorded, unrecorded]]
  expect focus_on(signs).gaps == [:nowhere, :only_in(1), :in_several]
  expect focus_on(signs, is_face_aside: true).gaps == [:nowhere, :only_in(1), :only_in(1)]
}

test "only the gaps of one feature are excused" {
  focus = focus_on([[8, unrecorded, 8, 8, 8], [8, unrecorded, 8, 8, unrecorded]])
  expect focus.is_complete(0, excused: 1)
  expect not focus.is_complete(0, excused: none) and not focus.is_complete(0, excused: 2)
  expect not focus.is_complete(1, excused: 1)
}

test "a sign is no change from its own mirror image" {
  expect focus_on([hands(10, 10), hands(11, 11)]).way(0, 1) is none
}

test "the way round that's one change counts" {
  expect focus_on([hands(8, resting), hands(resting, 12)]).way(0, 1) == :mirrored
  expect focus_on([hands(10, 10), hands(11, 14)]).way(0, 1) == :mirrored
}

test "of two ways that are each one change, the shorter counts, and then the unmirrored one" {
  // As written it's 10 against 11 three times, and mirrored it's that once.
  signs = [hands(10, 10) + hands(10, 10), hands(11, 11) + hands(11, 10)]
  expect focus_on(signs).way(0, 1) == :mirrored
  expect focus_on([hands(8, 8), hands(8, 12)]).way(0, 1) == :as_written
}
