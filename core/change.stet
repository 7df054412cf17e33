// Whether the differences between two signs are one change in a lesson's topic.
part proofs/turning

import ./form { Code, differ_at, differences_in }
import ./forms { Shape }

// The code that the first sign has, and the one that the second has in its place.
data Change { first: Code, second: Code }

// Counts the differences between two signs as they're written, or returns none if those are more
// than one change in the topic.
pub fn count(shape: Shape, topic: Size, a: [Code], b: [Code]) -> Size? {
  claim (result is not none) == is_one_change(shape, topic, a, b)
  claim if result is some(counted) { counted == differences_in(a, b) }

  // The topic is either the hands' or the face's, so the face can share the right hand's variable.
  var right: Change? = none, left: Change? = none, differences: Size = 0
  for place in 0..max(a.size, b.size) {
    invariant every i in 0..place {
      if differ_at(a, b, i) {
        is_in_the_topic(shape, topic, a, b, i)
          and (if shape.part_of(i) is :left_hand { left } else { right }) == change_at(a, b, i)
      }
    }

    invariant if right is some(seen) {
      any i in 0..place {
        differ_at(a, b, i) and shape.part_of(i) is not :left_hand and change_at(a, b, i) == seen
      }
    }

    invariant if left is some(seen) {
      any i in 0..place {
        differ_at(a, b, i) and shape.part_of(i) is :left_hand and change_at(a, b, i) == seen
      }
    }

    change = Change { first: form.code_at(a, place), second: form.code_at(b, place) }
    if not form.is_difference(change.first, change.second) { continue }
    if shape.feature_at(place) != topic or not change.is_between_codes() { return none }

    edit seen = if shape.part_at(place) is :left_hand { left } else { right }
    if seen is some(earlier) and earlier != change { return none }
    seen = change
    differences += 1
  }

  if right is some(one) and left is some(other) and not one.goes_with(other) { return none }
  differences
}

fn Change.is_between_codes(self) -> Bool { @first > form.ended and @second > form.ended }

// Whether the two hands change together, either alike or as each other's mirror image.
fn Change.goes_with(self, other: Change) -> Bool {
  other == self or other == Change { first: form.mirrored(@first), second: form.mirrored(@second) }
}

// The rule, which only the claims use. Two signs with no difference meet it too.
pub spec fn is_one_change(shape: Shape, topic: Int, a: [Code], b: [Code]) -> Bool {
  opaque

  size = max(a.size, b.size)
  (every place in 0..size {
    if differ_at(a, b, place) { is_in_the_topic(shape, topic, a, b, place) }
  })
    and every one in 0..size {
      every other in 0..size {
        if differ_at(a, b, one) and differ_at(a, b, other) {
          change_together(shape, a, b, one, other)
        }
      }
    }
}

// Whether a place is the topic's, and has neither a resting hand nor a missing phase.
spec fn is_in_the_topic(shape: Shape, topic: Int, a: [Code], b: [Code], place: Int) -> Bool {
  shape.feature_of(place) == topic
    and change_at(a, b, place).first > form.ended
    and change_at(a, b, place).second > form.ended
}

// Two places have the same two codes. In different hands, both may be mirrored instead.
spec fn change_together(shape: Shape, a: [Code], b: [Code], one: Int, other: Int) -> Bool {
  (here, there) = (change_at(a, b, one), change_at(a, b, other))
  here == there
    or (shape.part_of(one) != shape.part_of(other)
      and there.first == form.mirrored(here.first)
      and there.second == form.mirrored(here.second))
}

spec fn change_at(a: [Code], b: [Code], place: Int) -> Change {
  Change { first: a.get(place) else form.ended, second: b.get(place) else form.ended }
}
