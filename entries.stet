// Which signs are variants of one entry.
part of signpairs

// An entry is known by its first sign. `next` leads from each of its signs to another, and round
// them all in a ring.
type Entries { of: List<u32>, next: List<u32> }
  claim are_rings(@of, @next)

fn Entries.new(signs: [Sign]) -> Entries {
  claim result.groups(signs)

  // Variants are usually listed together, and then only the first needs a key.
  keys: List<Text?> = parallel.filled_by(signs.size, at => {
    if at > 0 and signs[at].entry == signs[at - 1].entry { return none }
    naming.key(signs[at].entry)
  })

  var of = List<u32>(), next = List<u32>(), firsts = Map<Str, u32>(), entry = u32(0)
  of.reserve_exact(signs.size)
  next.reserve_exact(signs.size)
  for sign, key in keys {
    invariant of.size == sign and are_rings(of, next) and (sign == 0 or entry == of[sign - 1])
    invariant every name, first in firsts {
      first < sign and of[first] == first and name_of(signs[first]) == name
    }

    invariant every at, first in of { firsts.get(name_of(signs[at])) == first }

    if key is some(name) { entry = firsts.get_or_insert(name, u32(sign)) }
    next.push(u32(sign))
    of.push(entry)
    next.swap(entry, sign)
  }

  Entries { of, next }
}

// Whether `other` has a recorded difference from a sign, and from each of its variants. A gap
// doesn't count, since the two could be the same there.
fn Entries.all_differ(self, all: Forms, sign: Size, other: Size) -> Bool {
  require sign < @of.size
  claim result
    == every variant, entry in @of { entry != @of[sign] or all.differences(other, variant) > 0 }

  proof unfold are_rings(@of, @next)
  var variant = sign
  for step in 0..@next.size {
    invariant variant < @of.size and @of[variant] == @of[sign]
    invariant step <= steps_down(sign, variant, @of.size)
    invariant every seen, entry in @of {
      if entry == @of[sign]
          and steps_down(sign, seen, @of.size) < steps_down(sign, variant, @of.size) {
        all.differences(other, seen) > 0
      }
    }

    if not all.differ(other, variant) { return false }
    variant = @next[variant]
    if variant == sign { break }
  }

  true
}

// Two signs are of one entry exactly when their names have the same key.
spec fn Entries.groups(self, signs: [Sign]) -> Bool {
  opaque

  claim if result { @of.size == signs.size }

  @of.size == signs.size and every a in 0..signs.size {
    every b in 0..signs.size {
      (@of[a] == @of[b]) == (name_of(signs[a]) == name_of(signs[b]))
    }
  }
}

spec fn name_of(sign: Sign) -> Text { naming.key(sign.entry) }

// Each sign leads to its entry's previous one, and the first leads to the last.
spec fn are_rings(of: [u32], next: [u32]) -> Bool {
  opaque

  claim if result { next.size == of.size }

  next.size == of.size and every sign in 0..of.size { is_linked(of, sign, next[sign]) }
}

spec fn is_linked(of: [u32], sign: Int, next: Int) -> Bool {
  0 <= sign < of.size
    and 0 <= next < of.size
    and of[sign] <= sign
    and of[of[sign]] == of[sign]
    and of[next] == of[sign]
    and (of[sign] == sign or next < sign)
    and every other in next + 1..if of[sign] == sign { of.size } else { sign } {
      of[other] != of[sign]
    }
}

// How far it is from one sign down to another, going round from the first sign to the last.
spec fn steps_down(from: Int, to: Int, size: Int) -> Int {
  if to <= from { from - to } else { from - to + size }
}
