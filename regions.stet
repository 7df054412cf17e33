// Which signs a lesson for one region uses. Regions match as entries' names do.
part of signpairs

pub type RegionError = blank_region | unknown_region(Text)

RegionError is Shown {
  fn text(self) -> Text {
    match self {
      :blank_region => "the region is blank"
      :unknown_region(name) => "no sign has the region \"{name}\""
    }
  }
}

// Where a sign is used, as seen from the lesson's region.
type Usage = here | everywhere | elsewhere

// Returns whether a lesson for this region uses each sign.
fn used_in(signs: [Sign], region: Str) -> List<Bool> fails RegionError {
  if naming.is_blank(region) { fail :blank_region }
  wanted = naming.key(region)

  // Many signs share a few spellings, so each spelling's key is only worked out once.
  var by_spelling = Map<Str, Usage>(), is_used = List<Bool>(), is_known = false
  for sign in signs {
    usage = by_spelling.get_or_insert_by(sign.region, () => usage_of(sign.region, wanted))
    is_used.push(usage is not :elsewhere)
    if usage is :here { is_known = true }
  }

  if not is_known { fail :unknown_region(region) }
  is_used
}

fn usage_of(region: Str, wanted: Str) -> Usage {
  if naming.is_blank(region) { return :everywhere }
  if naming.key(region) == wanted { :here } else { :elsewhere }
}
