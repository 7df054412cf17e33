// Laws that compare several calls. This file is only here for its proofs.
import ./core/form {
  Code, Form, differ_at, differences_in, distance, gaps_in, lacks, mirrored, unrecorded,
}

// Swapping a sign's dominant hand never makes a different sign.
pub proof fn a_mirror_image_is_the_same_sign(sign: Form) {
  claim distance(sign, sign.mirror_image()).differences == 0

  mirroring_twice_changes_nothing(sign)
  nothing_differs_from_itself(sign.right)
  nothing_differs_from_itself(sign.left)
  nothing_differs_from_itself(sign.face)
}

// Nor does it change how the sign compares with any other.
pub proof fn handedness_is_ignored(a: Form, b: Form) {
  claim distance(a, b.mirror_image()) == distance(a, b)
  claim distance(a.mirror_image(), b) == distance(a, b)

  mirroring_twice_changes_nothing(a)
  order_is_ignored(a, b)
  order_is_ignored(a.mirror_image(), b)
}

pub proof fn order_is_ignored(a: Form, b: Form) {
  claim distance(a, b) == distance(b, a)

  parts_can_trade_places(a.right, b.right)
  parts_can_trade_places(a.left, b.left)
  parts_can_trade_places(a.face, b.face)
  either_part_can_be_mirrored(a.right, b.left)
  either_part_can_be_mirrored(a.left, b.right)
  either_part_can_be_mirrored(a.face, b.face)
}

// A comparison has no gaps exactly when both signs are recorded in full.
pub proof fn an_unrecorded_code_always_leaves_a_gap(a: Form, b: Form) {
  claim (distance(a, b).gaps == 0) == (is_recorded(a) and is_recorded(b))

  // It holds of each part of the body, whichever way round the signs are compared.
  gaps_are_unrecorded_codes(a.right, b.right)
  gaps_are_unrecorded_codes(a.left, b.left)
  gaps_are_unrecorded_codes(a.face, b.face)
  gaps_are_unrecorded_codes(a.right, image(b.left))
  gaps_are_unrecorded_codes(a.left, image(b.right))
  gaps_are_unrecorded_codes(a.face, image(b.face))
  mirroring_records_nothing(b.right)
  mirroring_records_nothing(b.left)
  mirroring_records_nothing(b.face)
}

spec fn is_recorded(sign: Form) -> Bool {
  not sign.right.has(unrecorded) and not sign.left.has(unrecorded) and not sign.face.has(unrecorded)
}

spec fn image(codes: [Code]) -> [Code] { codes.map(code => mirrored(code)) }

proof fn mirroring_twice_changes_nothing(sign: Form) {
  claim sign.mirror_image().mirror_image() == sign
}

proof fn mirroring_records_nothing(codes: [Code]) {
  claim image(codes).has(unrecorded) == codes.has(unrecorded)
}

proof fn nothing_differs_from_itself(codes: [Code]) { claim differences_in(codes, codes) == 0 }

proof fn parts_can_trade_places(a: [Code], b: [Code]) {
  claim differences_in(a, b) == differences_in(b, a) and gaps_in(a, b) == gaps_in(b, a)
}

proof fn either_part_can_be_mirrored(a: [Code], b: [Code]) {
  claim differences_in(a, image(b)) == differences_in(b, image(a))
  claim gaps_in(a, image(b)) == gaps_in(b, image(a))

  spec places = range_list(0, max(a.size, b.size))
  count_same(places, i => differ_at(a, image(b), i), i => differ_at(b, image(a), i))
  count_same(places, i => lacks(a, i) or lacks(image(b), i), i => lacks(b, i) or lacks(image(a), i))
}

proof fn gaps_are_unrecorded_codes(a: [Code], b: [Code]) {
  claim (gaps_in(a, b) == 0) == (not a.has(unrecorded) and not b.has(unrecorded))
}
