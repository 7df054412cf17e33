// A sign as numbers, and the exact count of what differs between two signs.

part proofs/gaps

// Stands for one of the teachers' codes, or for one of the three constants below.
//
// Codes are numbered in groups of four, so that mirroring one needs no table. The first two of a
// group look the same in a mirror, and the last two are each other's mirror image.
pub type Code = u32

pub const unrecorded: Code = 0
pub const resting: Code = 1  // The hand takes no part in this phase.
pub const ended: Code = 4    // The sign has fewer phases than this.

// The number for a feature's nth code that looks the same in a mirror.
pub fn unsided_code(n: Size) -> Code {
  claim result > ended and mirrored(result) == result
  claim result == 8 + 4 * n

  u32(8 + 4 * n)
}

// The number for the first code in a feature's nth mirror pair.
pub fn sided_code(n: Size) -> Code {
  claim result > ended and mirrored(result) == result + 1
  claim result == 10 + 4 * n

  u32(10 + 4 * n)
}

pub fn mirrored(code: Code) -> Code {
  claim result == if code % 4 == 2 { code + 1 } else if code % 4 == 3 { code - 1 } else { code }

  if (code & 2) != 0 { code ^ 1 } else { code }
}

// Each list has a code for every feature of the first phase, then of the second, and so on.
pub data Form { right: List<Code>, left: List<Code>, face: List<Code> }

// Returns the same sign, as made with the other hand dominant.
pub fn Form.mirror_image(self) -> Form {
  Form {
    right: @left.map(code => mirrored(code)),
    left: @right.map(code => mirrored(code)),
    face: @face.map(code => mirrored(code)),
  }
}

pub fn code_at(codes: [Code], at: Size) -> Code {
  if at < codes.size { codes[at] } else { ended }
}

pub fn is_gap(a: Code, b: Code) -> Bool { a == unrecorded or b == unrecorded }

pub fn is_difference(a: Code, b: Code) -> Bool { not is_gap(a, b) and a != b }

// A gap is a place where either sign's code is unrecorded, so that they may or may not agree.
pub data Tally { differences: Size, gaps: Size }

pub fn Tally.is_closer_than(self, other: Tally) -> Bool {
  (@differences, @gaps) < (other.differences, other.gaps)
}

// Compares two signs whichever way round brings them closer.
pub fn distance(a: Form, b: Form) -> Tally {
  spec image = b.mirror_image()

  claim is_plain_count(result, a, b) or is_plain_count(result, a, image)
  claim result.differences == min(plain_differences(a, b), plain_differences(a, image))
  claim if plain_differences(a, b) == plain_differences(a, image) {
    result.gaps == min(plain_gaps(a, b), plain_gaps(a, image))
  }

  align(a, b).0
}

// Returns the distance, and whether it was counted against b's mirror image.
pub fn align(a: Form, b: Form) -> (Tally, Bool) {
  claim is_plain_count(result.0, a, if result.1 { b.mirror_image() } else { b })

  straight = tally(a, b, false)
  swapped = tally(a, b, true)
  if swapped.is_closer_than(straight) { (swapped, true) } else { (straight, false) }
}

// Compares a with b, or with b's mirror image.
fn tally(a: Form, b: Form, is_mirrored: Bool) -> Tally {
  claim is_plain_count(result, a, if is_mirrored { b.mirror_image() } else { b })

  right = tally_part(a.right, if is_mirrored { b.left[..] } else { b.right[..] }, is_mirrored)
  left = tally_part(a.left, if is_mirrored { b.right[..] } else { b.left[..] }, is_mirrored)
  face = tally_part(a.face, b.face, is_mirrored)

  Tally {
    differences: right.differences + left.differences + face.differences,
    gaps: right.gaps + left.gaps + face.gaps,
  }
}

fn tally_part(a: [Code], b: [Code], is_mirrored: Bool) -> Tally {
  spec seen = if is_mirrored { b.map(code => mirrored(code)) } else { b }

  claim result.differences == differences_in(a, seen) and result.gaps == gaps_in(a, seen)

  var differences: Size = 0, gaps: Size = 0
  for at in 0..max(a.size, b.size) {
    invariant differences == range_list(0, at).count(i => differ_at(a, seen, i))
    invariant gaps == range_list(0, at).count(i => lacks(a, i) or lacks(seen, i))

    ours = code_at(a, at)
    theirs = if is_mirrored { mirrored(code_at(b, at)) } else { code_at(b, at) }
    differences += Int(is_difference(ours, theirs))
    gaps += Int(is_gap(ours, theirs))
  }

  Tally { differences, gaps }
}

// The plain comparison, which only the claims use.

pub spec fn is_plain_count(counted: Tally, a: Form, b: Form) -> Bool {
  counted.differences == plain_differences(a, b) and counted.gaps == plain_gaps(a, b)
}

pub spec fn plain_differences(a: Form, b: Form) -> Int {
  differences_in(a.right, b.right) + differences_in(a.left, b.left) + differences_in(a.face, b.face)
}

pub spec fn plain_gaps(a: Form, b: Form) -> Int {
  gaps_in(a.right, b.right) + gaps_in(a.left, b.left) + gaps_in(a.face, b.face)
}

pub spec fn differences_in(a: [Code], b: [Code]) -> Int {
  range_list(0, max(a.size, b.size)).count(i => differ_at(a, b, i))
}

pub spec fn gaps_in(a: [Code], b: [Code]) -> Int {
  range_list(0, max(a.size, b.size)).count(i => lacks(a, i) or lacks(b, i))
}

pub spec fn differ_at(a: [Code], b: [Code], at: Int) -> Bool {
  not lacks(a, at) and not lacks(b, at) and (a.get(at) else ended) != (b.get(at) else ended)
}

pub spec fn lacks(codes: [Code], at: Int) -> Bool { codes.get(at) == unrecorded }

pub spec fn each_mirrored(codes: [Code]) -> [Code] { codes.map(code => mirrored(code)) }
