// The signs as a lesson sees them, and which two of them are one change apart.
import ./change
import ./form { Code }
import ./forms { Forms, Shape }

// A feature that's set aside is left unrecorded in every sign, so that it's never a difference.
// `gaps` has just the ones that matter, which are in the other features.
pub type Focus {
  pub readonly topic: Size,
  pub readonly forms: Forms,
  pub readonly gaps: List<Gaps>,
  images: Forms,  // Each sign, as made with the other hand dominant.
}

pub type Gaps = nowhere | only_in(feature: Size) | in_several

// `is_aside` has an item for each feature.
pub fn Focus.new(all: Forms, topic: Size, is_aside: [Bool]) -> Focus {
  shape = all.shape
  var kept = Forms.new(shape), images = Forms.new(shape), image = List<Code>()
  for sign in 0..all.size() {
    codes = without(shape, is_aside, all.codes_of(sign))
    shape.mirror(codes, edit image)
    kept.add(all.phase_count(sign), codes)
    images.add(all.phase_count(sign), image)
  }

  gaps = List.filled_by(all.size(), sign => gaps_of(shape, is_aside, all.codes_of(sign)))
  Focus { topic, forms: kept, gaps, images }
}

fn without(shape: Shape, is_aside: [Bool], codes: [Code]) -> List<Code> {
  List.filled_by(codes.size, place => {
    if is_aside[shape.feature_at(place)] { form.unrecorded } else { codes[place] }
  })
}

fn gaps_of(shape: Shape, is_aside: [Bool], codes: [Code]) -> Gaps {
  var found = Gaps.nowhere
  for place, code in codes {
    if code != form.unrecorded { continue }
    feature = shape.feature_at(place)
    if is_aside[feature] { continue }
    if found is :only_in(earlier) and earlier != feature { return :in_several }
    found = :only_in(feature)
  }

  found
}

// Whether a sign is recorded in full, apart from any feature whose gaps are excused.
pub fn Focus.is_complete(self, sign: Size, excused: Size?) -> Bool {
  match @gaps[sign] {
    :nowhere => true
    :only_in(feature) => excused == feature
    :in_several => false
  }
}

// How the second of two signs is taken.
pub type Way = as_written | mirrored

pub fn Focus.codes_of(self, sign: Size, way: Way) -> [Code] {
  if way is :mirrored { @images.codes_of(sign) } else { @forms.codes_of(sign) }
}

// Returns the way round that two signs are one change apart. It's none if neither is, or if they
// have no recorded difference one way round.
pub fn Focus.way(self, first: Size, second: Size) -> Way? {
  ours = @forms.codes_of(first)
  as_written = change.count(@forms.shape, @topic, ours, @codes_of(second, :as_written))
  mirrored = change.count(@forms.shape, @topic, ours, @codes_of(second, :mirrored))
  match (as_written, mirrored) {
    (some(0), _) | (_, some(0)) | (none, none) => none
    (some(_), none) => :as_written
    (none, some(_)) => :mirrored
    (some(straight), some(turned)) => if turned < straight { :mirrored } else { :as_written }
  }
}
