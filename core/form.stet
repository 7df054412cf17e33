// A sign as numbers, and the exact count of what differs between two signs.

// Stands for one of the teachers' codes, or for one of the three constants below.
//
// Codes are numbered in groups of four, so that mirroring one needs no table. The first two of a
// group look the same in a mirror, and the last two are each other's mirror image.
pub type Code = u32

pub const unrecorded: Code = 0
pub const resting: Code = 1  // The hand takes no part in this phase.
pub const ended: Code = 4    // The sign has fewer phases than this.

pub fn mirrored(code: Code) -> Code {
  if (code & 2) != 0 { code ^ 1 } else { code }
}

// Each list has a code for every feature of the first phase, then of the second, and so on.
pub data Form { right: List<Code>, left: List<Code>, face: List<Code> }

// Returns the same sign, as made with the other hand dominant.
pub fn Form.mirror_image(self) -> Form {
  Form {
    right: @left.map(code => mirrored(code)),
    left: @right.map(code => mirrored(code)),
    face: @face.map(code => mirrored(code)),
  }
}

pub fn code_at(codes: [Code], at: Size) -> Code {
  if at < codes.size { codes[at] } else { ended }
}

pub fn is_gap(a: Code, b: Code) -> Bool { a == unrecorded or b == unrecorded }

pub fn is_difference(a: Code, b: Code) -> Bool { not is_gap(a, b) and a != b }

// A gap is a place where either sign's code is unrecorded, so that they may or may not agree.
pub data Tally { differences: Size, gaps: Size }

pub fn Tally.is_closer_than(self, other: Tally) -> Bool {
  (@differences, @gaps) < (other.differences, other.gaps)
}

// Compares two signs whichever way round brings them closer.
pub fn distance(a: Form, b: Form) -> Tally {
  straight = tally(a, b, false)
  swapped = tally(a, b, true)
  if swapped.is_closer_than(straight) { swapped } else { straight }
}

// Compares a with b, or with b's mirror image.
pub fn tally(a: Form, b: Form, is_mirrored: Bool) -> Tally {
  right = tally_part(a.right, if is_mirrored { b.left[..] } else { b.right[..] }, is_mirrored)
  left = tally_part(a.left, if is_mirrored { b.right[..] } else { b.left[..] }, is_mirrored)
  face = tally_part(a.face, b.face, is_mirrored)

  Tally {
    differences: right.differences + left.differences + face.differences,
    gaps: right.gaps + left.gaps + face.gaps,
  }
}

fn tally_part(a: [Code], b: [Code], is_mirrored: Bool) -> Tally {
  var differences: Size = 0, gaps: Size = 0
  for at in 0..max(a.size, b.size) {
    ours = code_at(a, at)
    theirs = if is_mirrored { mirrored(code_at(b, at)) } else { code_at(b, at) }
    differences += Int(is_difference(ours, theirs))
    gaps += Int(is_gap(ours, theirs))
  }

  Tally { differences, gaps }
}
