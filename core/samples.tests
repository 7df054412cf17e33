// Signs as numbers, for testing the vector code.
import random
import ./form { Code }
import ./forms { Forms, Shape }

pub const small = Shape { hand: 2, face: 1 }

// A phase in that shape, with these codes for the hands' first feature.
pub fn hands(right: Code, left: Code) -> List<Code> { [right, 8, left, 8, 8] }

// With few codes, many signs are near each other. Codes 10 and 11 are a mirror pair.
const some_codes: [Code] = [form.unrecorded, form.resting, 8, 8, 10, 11, 12]

pub fn random_codes(edit rng: random.Rng, phases: Size) -> List<Code> {
  List.filled_by(phases * small.width(), _ => some_codes[rng.below(some_codes.size)])
}

pub fn random_forms(edit rng: random.Rng, count: Size, max_phases: Size) -> Forms {
  forms_of(small, List.filled_by(count, _ => {
    phases = 1 + rng.below(max_phases)
    random_codes(edit rng, phases)
  }))
}

pub fn forms_of(shape: Shape, signs: [List<Code>]) -> Forms {
  var all = Forms.new(shape)
  for codes in signs { all.add(codes.size / shape.width(), codes) }
  all
}

pub fn every_sign(all: Forms) -> List<u32> { List.filled_by(all.size(), sign => u32(sign)) }
