// A sign's *form* is its codes as numbers, in one run. This has those numbers, and the exact count
// of what differs between two forms. forms.stet says how a run is laid out.

// Stands for one of the teachers' codes, or for one of the three constants below.
//
// Codes are numbered in groups of four, so that mirroring one needs no table. The first two of a
// group look the same in a mirror, and the last two are each other's mirror image.
pub type Code = u32

pub const unrecorded: Code = 0
pub const resting: Code = 1  // The hand takes no part in this phase.
pub const ended: Code = 4    // The sign has fewer phases than this.

// The number for a feature's nth code that looks the same in a mirror.
pub fn unsided_code(n: Size) -> Code {
  claim result > ended and mirrored(result) == result
  claim result == 8 + 4 * n

  u32(8 + 4 * n)
}

// The number for the first code in a feature's nth mirror pair.
pub fn sided_code(n: Size) -> Code {
  claim result > ended and mirrored(result) == result + 1
  claim result == 10 + 4 * n

  u32(10 + 4 * n)
}

pub fn mirrored(code: Code) -> Code {
  claim result == if code % 4 == 2 { code + 1 } else if code % 4 == 3 { code - 1 } else { code }

  if (code & 2) != 0 { code ^ 1 } else { code }
}

pub fn code_at(codes: [Code], at: Size) -> Code {
  if at < codes.size { codes[at] } else { ended }
}

pub fn is_gap(a: Code, b: Code) -> Bool { a == unrecorded or b == unrecorded }

pub fn is_difference(a: Code, b: Code) -> Bool { not is_gap(a, b) and a != b }

// A gap is a place where either sign's code is unrecorded, so that they may or may not agree.
pub data Tally { differences: Size, gaps: Size }

pub fn Tally.is_closer_than(self, other: Tally) -> Bool {
  (@differences, @gaps) < (other.differences, other.gaps)
}

// Compares two signs as they're written.
pub fn tally(a: [Code], b: [Code]) -> Tally {
  claim result.differences == differences_in(a, b) and result.gaps == gaps_in(a, b)

  var differences: Size = 0, gaps: Size = 0
  for at in 0..max(a.size, b.size) {
    // Both counts are the plain ones, for the places so far.
    invariant differences == range_list(0, at).count(i => differ_at(a, b, i))
      and gaps == range_list(0, at).count(i => lacks(a, i) or lacks(b, i))

    (ours, theirs) = (code_at(a, at), code_at(b, at))
    differences += Int(is_difference(ours, theirs))
    gaps += Int(is_gap(ours, theirs))
  }

  Tally { differences, gaps }
}

// The plain comparison, which only the claims use.

pub spec fn differences_in(a: [Code], b: [Code]) -> Int {
  range_list(0, max(a.size, b.size)).count(i => differ_at(a, b, i))
}

pub spec fn gaps_in(a: [Code], b: [Code]) -> Int {
  range_list(0, max(a.size, b.size)).count(i => lacks(a, i) or lacks(b, i))
}

pub spec fn differ_at(a: [Code], b: [Code], at: Int) -> Bool {
  not lacks(a, at) and not lacks(b, at) and (a.get(at) else ended) != (b.get(at) else ended)
}

pub spec fn lacks(codes: [Code], at: Int) -> Bool { codes.get(at) == unrecorded }

pub spec fn each_mirrored(codes: [Code]) -> [Code] { codes.map(code => mirrored(code)) }
