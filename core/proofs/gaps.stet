// The law on gaps.
part of form

// A comparison has no gaps exactly when both signs are recorded in full.
pub proof fn an_unrecorded_code_always_leaves_a_gap(a: Form, b: Form) {
  claim (distance(a, b).gaps == 0) == (is_recorded(a) and is_recorded(b))

  // It holds of each part of the body, whichever way round the signs are compared.
  gaps_are_unrecorded_codes(a.right, b.right)
  gaps_are_unrecorded_codes(a.left, b.left)
  gaps_are_unrecorded_codes(a.face, b.face)
  gaps_are_unrecorded_codes(a.right, each_mirrored(b.left))
  gaps_are_unrecorded_codes(a.face, each_mirrored(b.face))
  mirroring_records_nothing(b.right)
}

spec fn is_recorded(sign: Form) -> Bool {
  not sign.right.has(unrecorded) and not sign.left.has(unrecorded) and not sign.face.has(unrecorded)
}

proof fn mirroring_records_nothing(codes: [Code]) {
  claim each_mirrored(codes).has(unrecorded) == codes.has(unrecorded)
}

proof fn gaps_are_unrecorded_codes(a: [Code], b: [Code]) {
  claim (gaps_in(a, b) == 0) == (not a.has(unrecorded) and not b.has(unrecorded))
}
