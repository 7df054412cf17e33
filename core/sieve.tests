import random

// With few codes, many signs are near each other. Codes 10 and 11 are a mirror pair.
const some_codes: [Code] = [form.unrecorded, form.resting, 8, 8, 10, 11, 12]

fn random_form(edit rng: random.Rng, phases: Size) -> Form {
  right = random_codes(edit rng, 2 * phases)
  left = random_codes(edit rng, 2 * phases)
  Form { right, left, face: random_codes(edit rng, phases) }
}

fn random_codes(edit rng: random.Rng, count: Size) -> List<Code> {
  var codes = List<Code>()
  for _ in 0..count { codes.push(some_codes[rng.below(some_codes.size)]) }
  codes
}

fn random_forms(edit rng: random.Rng, count: Size, max_phases: Size) -> List<Form> {
  var forms = List<Form>()
  for _ in 0..count {
    phases = 1 + rng.below(max_phases)
    forms.push(random_form(edit rng, phases))
  }

  forms
}

fn plain_near(forms: [Form], sign: Form) -> List<Size> {
  var near = List<Size>()
  for at, other in forms {
    if form.distance(sign, other).differences <= 1 { near.push(at) }
  }

  near
}

test "among signs of one length, it keeps exactly the near ones, at each edge of a word and a tile" {
  var rng = random.new(1)
  forms = random_forms(edit rng, each(0, 1, 63, 64, 65, 511, 512, 513, 1100), 1)
  sieve = Sieve.new(forms)
  for sign in random_forms(edit rng, 10, 1) + forms.last_items(1) {
    expect sieve.near(sign) == plain_near(forms, sign)
  }
}

test "it drops no near sign, whatever their lengths" (seed: u32) {
  var rng = random.new(seed)
  forms = random_forms(edit rng, 80, 2)
  sieve = Sieve.new(forms)
  for sign in random_forms(edit rng, 10, 3) {
    expect Set.of(sieve.near(sign)).has_all(Set.of(plain_near(forms, sign)))
  }
}

test "it drops a sign that's a phase longer or shorter" {
  short = Form { right: [8], left: [form.resting], face: [] }
  long = Form { right: [8, 8], left: [form.resting, form.resting], face: [] }
  expect Sieve.new([short, long]).near(short) == [0]
  expect Sieve.new([short, long]).near(long) == [1]
  expect Sieve.new([short]).near(long) == []
}

test "a code that no sign has differs from all but the unrecorded" {
  forms = [
    Form { right: [8, 8], left: [8, 8], face: [] },
    Form { right: [8, 0], left: [8, 8], face: [] },
  ]
  expect Sieve.new(forms).near(Form { right: [4000, 4000], left: [8, 8], face: [] }) == [1]
}

test "each near pair of complete signs comes once and in order, within a tile or across two" {
  var rng = random.new(2)
  forms = random_forms(edit rng, 1100, 1)
  var expected = List<(Size, Size)>()
  for first, a in forms {
    if not a.is_complete() { continue }
    for second in first + 1..forms.size {
      counted = form.distance(a, forms[second])
      if counted.differences == 1 and counted.gaps == 0 { expected.push((first, second)) }
    }
  }

  sieve = Sieve.new(forms)
  expect List.filled_by(sieve.tile_count(), tile => sieve.near_pairs(tile)).flatten() == expected
}

test "a crowd of homonyms gives no pairs to count" {
  forms = List.filled(600, Form { right: [8, 10], left: [form.resting, form.resting], face: [] })
  expect Sieve.new(forms + forms.map(sign => sign.mirror_image())).near_pairs(0) == []
}
