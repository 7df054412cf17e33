// Whether the differences between two signs are one change in a lesson's topic.
import ./form { Code }
import ./forms { Shape }

// The code that the first sign has, and the one that the second has in its place.
data Change { first: Code, second: Code }

// Counts the differences between two signs as they're written, or returns none if those are more
// than one change in the topic.
pub fn count(shape: Shape, topic: Size, a: [Code], b: [Code]) -> Size? {
  // The topic is either the hands' or the face's, so the face can share the right hand's variable.
  var right: Change? = none, left: Change? = none, differences: Size = 0
  for place in 0..max(a.size, b.size) {
    change = Change { first: form.code_at(a, place), second: form.code_at(b, place) }
    if not form.is_difference(change.first, change.second) { continue }
    if shape.feature_at(place) != topic or not change.is_between_codes() { return none }

    edit seen = if shape.part_at(place) == forms.left_hand { left } else { right }
    if seen is some(earlier) and earlier != change { return none }
    seen = change
    differences += 1
  }

  if right is some(one) and left is some(other) and not one.goes_with(other) { return none }
  differences
}

fn Change.is_between_codes(self) -> Bool { @first > form.ended and @second > form.ended }

// Whether the two hands change together, either alike or as each other's mirror image.
fn Change.goes_with(self, other: Change) -> Bool {
  other == self or other == Change { first: form.mirrored(@first), second: form.mirrored(@second) }
}
