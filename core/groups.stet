// Finds the signs that are one change from a sign, without comparing it with all the others.
//
// Two such signs are the same outside the topic, one way round or the other. So the signs are
// grouped by what they have there, and each is only compared with its own group. The pairs
// themselves are never kept, as they can grow with the square of the signs.
part proofs/grouping

import ./change
import ./focus { Focus, Way }
import ./form { Code, differ_at }
import ./forms { Shape }

// Only signs that the lesson uses and that are recorded in full are grouped, though gaps in one
// feature may be excused.
pub type Groups { pub readonly excused: Size?, members: Map<List<Code>, List<u32>> }

pub fn Groups.new(seen: Focus, excused: Size?) -> Groups {
  proved require excused != seen.topic
  claim result.excused == excused and result.is_of(seen)

  var members = Map<List<Code>, List<u32>>()
  for sign in 0..seen.forms.size() {
    invariant are_groups(members, seen, excused, sign)

    if is_grouped(seen, excused, sign) {
      members.get_or_insert(key_of(seen, excused, sign), []).push(u32(sign))
    }
  }

  Groups { excused, members }
}

fn is_grouped(seen: Focus, excused: Size?, sign: Size) -> Bool {
  seen.is_used[sign] and seen.is_complete(sign, excused)
}

// A sign of another entry that's one change away, when it's taken this way round.
pub data Partner { sign: u32, way: Way }

// Returns a sign's partners in order, from the sign at `start` on.
pub fn Groups.partners(
  self,
  seen: Focus,
  entries: [u32],
  sign: Size,
  start: Size = 0,
) -> List<Partner> {
  proved require @is_of(seen)
  claim result.map(partner => partner.sign) == plain_partners(seen, entries, @excused, sign, start)
  claim every partner in result { seen.plain_way(sign, partner.sign) == partner.way }

  proof partners_are_in_the_group(seen, entries, @excused, sign, start, seen.forms.size())
  var found = List<Partner>()
  if not is_grouped(seen, @excused, sign) { return found }
  group = @members[key_of(seen, @excused, sign)]
  spec others = group_of(seen, @excused, plain_key(seen, @excused, sign), seen.forms.size())
  prove group == others
  for at, other in group {
    invariant found.map(partner => partner.sign)
      == partners_among(seen, entries, @excused, sign, start, others[..at])
    invariant every partner in found { seen.plain_way(sign, partner.sign) == partner.way }

    if other < start or entries[other] == entries[sign] { continue }
    if seen.way(sign, other) is some(way) { found.push(Partner { sign: other, way }) }
  }

  found
}

// A sign and its mirror image have the same key.
fn key_of(seen: Focus, excused: Size?, sign: Size) -> List<Code> {
  claim result == plain_key(seen, excused, sign)

  as_written = outline(seen.forms.shape, seen.topic, excused, seen.codes_of(sign, :as_written))
  mirrored = outline(seen.forms.shape, seen.topic, excused, seen.codes_of(sign, :mirrored))
  if mirrored < as_written { mirrored } else { as_written }
}

// What one change leaves alone. Of the topic, that's only whether a hand is resting.
fn outline(shape: Shape, topic: Size, excused: Size?, codes: [Code]) -> List<Code> {
  claim result == plain_outline(shape, topic, excused, codes)

  List.filled_by(codes.size, place => {
    feature = shape.feature_at(place)
    is_hidden = excused == feature or (feature == topic and codes[place] != form.resting)
    if is_hidden { form.unrecorded } else { codes[place] }
  })
}

// Whether two signs are a minimal pair, with gaps allowed in a feature that's excused.
pub spec fn are_partners(
  seen: Focus,
  entries: [u32],
  excused: Size?,
  first: Int,
  second: Int,
) -> Bool {
  seen.uses(first)
    and seen.uses(second)
    and seen.is_recorded(first, excused)
    and seen.is_recorded(second, excused)
    and entries.get(first) != entries.get(second)
    and seen.plain_way(first, second) is not none
}

// What comparing a sign with every other would find.
pub spec fn plain_partners(
  seen: Focus,
  entries: [u32],
  excused: Size?,
  sign: Int,
  start: Int,
) -> [Int] {
  partners_among(seen, entries, excused, sign, start, range_list(0, seen.forms.size()))
}

spec fn partners_among(
  seen: Focus,
  entries: [u32],
  excused: Size?,
  sign: Int,
  start: Int,
  others: [Int],
) -> [Int] {
  others.filter(other => other >= start and are_partners(seen, entries, excused, sign, other))
}
