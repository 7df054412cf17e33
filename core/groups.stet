// Finds the signs that are one change from a sign, without comparing it with all the others.
//
// Two such signs are the same outside the topic, one way round or the other. So the signs are
// grouped by what they have there, and each is only compared with its own group. The pairs
// themselves are never kept, as they can grow with the square of the signs.
import ./focus { Focus, Way }
import ./form { Code }
import ./forms { Shape }

// Only signs that are recorded in full are grouped, though gaps in one feature may be excused.
pub type Groups { excused: Size?, members: Map<List<Code>, List<u32>> }

pub fn Groups.new(seen: Focus, excused: Size?) -> Groups {
  var members = Map<List<Code>, List<u32>>()
  for sign in 0..seen.forms.size() {
    if seen.is_complete(sign, excused) {
      members.get_or_insert(key_of(seen, excused, sign), []).push(u32(sign))
    }
  }

  Groups { excused, members }
}

// A sign of another entry that's one change away, when it's taken this way round.
pub data Partner { sign: u32, way: Way }

// Returns a sign's partners in order, from the sign at `start` on.
pub fn Groups.partners(
  self,
  seen: Focus,
  entries: [u32],
  sign: Size,
  start: Size = 0,
) -> List<Partner> {
  var found = List<Partner>()
  if not seen.is_complete(sign, @excused) { return found }
  for other in @members[key_of(seen, @excused, sign)] {
    if other < start or entries[other] == entries[sign] { continue }
    if seen.way(sign, other) is some(way) { found.push(Partner { sign: other, way }) }
  }

  found
}

// A sign and its mirror image have the same key.
fn key_of(seen: Focus, excused: Size?, sign: Size) -> List<Code> {
  as_written = outline(seen.forms.shape, seen.topic, excused, seen.codes_of(sign, :as_written))
  mirrored = outline(seen.forms.shape, seen.topic, excused, seen.codes_of(sign, :mirrored))
  if mirrored < as_written { mirrored } else { as_written }
}

// What one change leaves alone. Of the topic, that's only whether a hand is resting.
fn outline(shape: Shape, topic: Size, excused: Size?, codes: [Code]) -> List<Code> {
  List.filled_by(codes.size, place => {
    feature = shape.feature_at(place)
    is_hidden = excused == feature or (feature == topic and codes[place] != form.resting)
    if is_hidden { form.unrecorded } else { codes[place] }
  })
}
