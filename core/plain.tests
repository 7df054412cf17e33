// The plain count that the core has to agree with. It calls none of the core's functions.
import ./form { Code, Tally }
import ./forms { Shape }

// Codes come in fours, of which the last two are each other's mirror image.
fn mirrored(code: Code) -> Code {
  match code % 4 {
    2 => code + 1
    3 => code - 1
    else => code
  }
}

pub fn mirror_image(shape: Shape, codes: [Code]) -> List<Code> {
  hand = shape.hand
  var image = List<Code>()
  for phase in codes.chunks(2 * hand + shape.face) {
    image.append(phase[hand..2 * hand] + phase[..hand] + phase[2 * hand..])
  }

  image.map(code => mirrored(code))
}

// Counts two signs' differences and gaps, whichever way round brings them closer.
pub fn distance(shape: Shape, a: [Code], b: [Code]) -> Tally {
  (differences, gaps) = min(count(a, b), count(a, mirror_image(shape, b)))
  Tally { differences, gaps }
}

fn count(a: [Code], b: [Code]) -> (Size, Size) {
  var differences: Size = 0, gaps: Size = 0
  for place in 0..max(a.size, b.size) {
    (ours, theirs) = (a.get(place) else form.ended, b.get(place) else form.ended)
    if ours == form.unrecorded or theirs == form.unrecorded {
      gaps += 1
    } else if ours != theirs {
      differences += 1
    }
  }

  (differences, gaps)
}
