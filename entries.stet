// Which signs are variants of one entry, and so which can be offered in one exercise.
part of signpairs

// An entry is known by its first sign. `next` leads from each of its signs to another, and round
// them all in a ring.
type Entries { of: List<u32>, next: List<u32> }
  claim are_rings(@of, @next)

fn Entries.new(signs: [Sign]) -> Entries {
  claim result.groups(signs)

  // Variants are usually listed together, and then only the first needs a key.
  keys: List<Text?> = parallel.filled_by(signs.size, at => {
    if at > 0 and signs[at].entry == signs[at - 1].entry { return none }
    naming.key(signs[at].entry)
  })

  var of = List<u32>(), next = List<u32>(), firsts = Map<Str, u32>(), entry = u32(0)
  of.reserve_exact(signs.size)
  next.reserve_exact(signs.size)
  for sign, key in keys {
    invariant of.size == sign and are_rings(of, next) and (sign == 0 or entry == of[sign - 1])
    invariant every name, first in firsts {
      first < sign and of[first] == first and name_of(signs[first]) == name
    }

    invariant every at, first in of { firsts.get(name_of(signs[at])) == first }

    if key is some(name) { entry = firsts.get_or_insert(name, u32(sign)) }
    next.push(u32(sign))
    of.push(entry)
    next.swap(entry, sign)
  }

  Entries { of, next }
}

inline fn Entries.can_offer_with(self, all: Forms, choices: [Size], other: Size) -> Bool {
  claim result == @can_join(all, choices, other)

  for chosen in choices {
    if not @can_offer_together(all, chosen, other) { return false }
  }

  true
}

// It isn't enough that two signs are of different entries. One region's sign for an entry may be
// another region's sign for something else, and a learner from there would be right to choose it.
fn Entries.can_offer_together(self, all: Forms, a: Size, b: Size) -> Bool {
  claim result == (@is_wrong_for(all, a, b) and @is_wrong_for(all, b, a))

  @of[a] != @of[b] and @all_differ(all, b, a) and @all_differ(all, a, b)
}

spec fn Entries.can_join(self, all: Forms, choices: [Size], other: Int) -> Bool {
  every chosen in choices {
    @is_wrong_for(all, chosen, other) and @is_wrong_for(all, other, chosen)
  }
}

// Whether a sign has a recorded difference from every way to sign another's entry.
spec fn Entries.is_wrong_for(self, all: Forms, sign: Int, other: Int) -> Bool {
  opaque

  0 <= sign < @of.size
    and 0 <= other < @of.size
    and @of[sign] != @of[other]
    and every variant in 0..@of.size {
      if @of[variant] == @of[other] { all.differences(sign, variant) > 0 }
    }
}

// Whether `other` has a recorded difference from a sign, and from each of its variants. A gap
// doesn't count, since the two could be the same there.
fn Entries.all_differ(self, all: Forms, sign: Size, other: Size) -> Bool {
  require sign < @of.size
  claim result
    == every variant, entry in @of { entry != @of[sign] or all.differences(other, variant) > 0 }

  proof unfold are_rings(@of, @next)
  var variant = sign
  for step in 0..@next.size {
    invariant variant < @of.size and @of[variant] == @of[sign]
    invariant step <= steps_down(sign, variant, @of.size)
    invariant every seen, entry in @of {
      if entry == @of[sign]
          and steps_down(sign, seen, @of.size) < steps_down(sign, variant, @of.size) {
        all.differences(other, seen) > 0
      }
    }

    if not all.differ(other, variant) { return false }
    variant = @next[variant]
    if variant == sign { break }
  }

  true
}

// Two signs are of one entry exactly when their names have the same key.
spec fn Entries.groups(self, signs: [Sign]) -> Bool {
  opaque

  claim if result { @of.size == signs.size }

  @of.size == signs.size and every a in 0..signs.size {
    every b in 0..signs.size {
      (@of[a] == @of[b]) == (name_of(signs[a]) == name_of(signs[b]))
    }
  }
}

spec fn name_of(sign: Sign) -> Text { naming.key(sign.entry) }

// Each sign leads to its entry's previous one, and the first leads to the last.
spec fn are_rings(of: [u32], next: [u32]) -> Bool {
  opaque

  claim if result { next.size == of.size }

  next.size == of.size and every sign in 0..of.size { is_linked(of, sign, next[sign]) }
}

spec fn is_linked(of: [u32], sign: Int, next: Int) -> Bool {
  0 <= sign < of.size
    and 0 <= next < of.size
    and of[sign] <= sign
    and of[of[sign]] == of[sign]
    and of[next] == of[sign]
    and (of[sign] == sign or next < sign)
    and every other in next + 1..if of[sign] == sign { of.size } else { sign } {
      of[other] != of[sign]
    }
}

// How far it is from one sign down to another, going round from the first sign to the last.
spec fn steps_down(from: Int, to: Int, size: Int) -> Int {
  if to <= from { from - to } else { from - to + size }
}
