// Which signs are variants of one entry.
part of signpairs

// An entry is known by its first sign. `next` leads from each of its signs to another, and round
// them all in a ring.
type Entries { of: List<u32>, next: List<u32> }

fn Entries.new(signs: [Sign]) -> Entries {
  // Variants are usually listed together, and then only the first needs a key.
  keys: List<Text?> = parallel.filled_by(signs.size, at => {
    if at > 0 and signs[at].entry == signs[at - 1].entry { return none }
    unicode.name_key(signs[at].entry)
  })

  var of = List<u32>(), next = List<u32>(), firsts = Map<Str, u32>(), entry = u32(0)
  of.reserve_exact(signs.size)
  next.reserve_exact(signs.size)
  for sign, key in keys {
    if key is some(name) { entry = firsts.get_or_insert(name, u32(sign)) }
    of.push(entry)
    next.push(u32(sign))
    next.swap(entry, sign)
  }

  Entries { of, next }
}

// Whether this is true of a sign, and of each of its variants.
inline fn Entries.all_variants(self, sign: Size, test: fn(Size) -> Bool) -> Bool {
  var variant = sign
  for _ in 0..@next.size {
    if not test(variant) { return false }
    variant = @next[variant]
    if variant == sign { break }
  }

  true
}
