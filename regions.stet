// Which signs a lesson for one region uses. Regions match as entries' names do.
part of signpairs

pub type RegionError = blank_region | unknown_region(Text)

RegionError is Shown {
  fn text(self) -> Text {
    match self {
      :blank_region => "the region is blank"
      :unknown_region(name) => "no sign has the region \"{name}\""
    }
  }
}

// Returns whether a lesson for this region uses each sign.
fn used_in(signs: [Sign], region: Str) -> List<Bool> fails RegionError {
  claim succeeds == has_region(signs, region)
  claim if succeeds {
    result.size == signs.size and every at, sign in signs { result[at] == is_used_in(sign, region) }
  }

  wanted = region_key(region) else fail :blank_region

  // Many signs share a few spellings, so each spelling's key is only worked out once.
  var keys = Map<Str, Text?>(), is_used = List<Bool>(), is_known = false
  for at, sign in signs {
    invariant every spelling, key in keys { key == region_key(spelling) }
    invariant is_used.size == at and every i in 0..at { is_used[i] == is_used_in(signs[i], region) }
    invariant is_known == any i in 0..at { is_from(signs[i], region) }

    key = keys.get_or_insert_by(sign.region, () => region_key(sign.region))
    is_used.push(key is none or key == wanted)
    if key == wanted { is_known = true }
  }

  if not is_known { fail :unknown_region(region) }
  is_used
}

// Two regions match exactly when they have the same key. A blank one is no region, and has none.
fn region_key(region: Str) -> Text? {
  claim (result is none) == naming.is_blank(region)
  claim if result is some(key) { key == naming.key(region) }

  if naming.is_blank(region) { none } else { naming.key(region) }
}

// The words that claims use.

spec fn is_from(sign: Sign, region: Str) -> Bool { region_key(sign.region) == region_key(region) }

spec fn is_used_in(sign: Sign, region: Str) -> Bool {
  is_from(sign, region) or region_key(sign.region) is none
}

spec fn has_region(signs: [Sign], region: Str) -> Bool {
  region_key(region) is not none and any sign in signs { is_from(sign, region) }
}
