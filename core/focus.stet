// The signs as a lesson sees them, and which two of them are one change apart.
part proofs/blanking

import ./change
import ./form { Code, differences_in }
import ./forms { Forms, Shape }

// A feature that's set aside is left unrecorded in every sign, so that it's never a difference.
// `gaps` has just the ones that matter, which are in the other features.
pub type Focus {
  pub readonly topic: Size,
  pub readonly forms: Forms,
  pub readonly gaps: List<Gaps>,
  // A sign that the lesson doesn't use is still in `forms`, where it can make a choice unfair.
  pub readonly is_used: List<Bool>,
  images: Forms,  // Each sign, as made with the other hand dominant.
  pub readonly is_aside: ProofOnly<List<Bool>>,
}
  claim @is_aside.size == @forms.shape.feature_count()
    and @topic < @is_aside.size
    and not @is_aside[@topic]
  claim @gaps.size == @forms.size() and @images.size() == @forms.size()
  claim @is_used.size == @forms.size()
  claim every sign in 0..@forms.size() {
    @images.at(sign) == @forms.shape.image(@forms.at(sign))
      and are_gaps_of(@gaps[sign], @forms.shape, @is_aside, @forms.at(sign))
      and is_blanked(@forms.shape, @is_aside, @forms.at(sign))
  }

pub type Gaps = nowhere | only_in(feature: Size) | in_several

// `is_aside` has an item for each feature, and `is_used` has one for each sign.
pub fn Focus.new(all: Forms, topic: Size, is_aside: [Bool], take is_used: List<Bool>) -> Focus {
  proved require is_aside.size == all.shape.feature_count(),
    topic < is_aside.size,
    not is_aside[topic],
    is_used.size == all.size()
  claim result.topic == topic and result.is_aside == is_aside and result.is_of(all)
  claim result.is_used == is_used

  shape = all.shape
  var kept = Forms.new(shape), images = Forms.new(shape), image = List<Code>()
  for sign in 0..all.size() {
    invariant kept.shape == shape
      and images.shape == shape
      and kept.size() == sign
      and images.size() == sign
    invariant every i in 0..sign {
      kept.at(i) == blanked(shape, is_aside, all.at(i)) and images.at(i) == shape.image(kept.at(i))
    }

    codes = without(shape, is_aside, all.codes_of(sign))
    proof forms.sign_is_sound(all, sign)
    proof forms.image_has(shape, codes, form.ended)
    shape.mirror(codes, edit image)
    kept.add(all.phase_count(sign), codes)
    images.add(all.phase_count(sign), image)
  }

  gaps = List.filled_by(all.size(), sign => gaps_of(shape, is_aside, kept.codes_of(sign)))
  Focus { topic, forms: kept, gaps, is_used, images, is_aside: proof_only(is_aside) }
}

fn without(shape: Shape, is_aside: [Bool], codes: [Code]) -> List<Code> {
  claim result == blanked(shape, is_aside, codes)

  List.filled_by(codes.size, place => {
    if is_aside[shape.feature_at(place)] { form.unrecorded } else { codes[place] }
  })
}

fn gaps_of(shape: Shape, is_aside: [Bool], codes: [Code]) -> Gaps {
  claim are_gaps_of(result, shape, is_aside, codes)

  var found = Gaps.nowhere
  for place, code in codes {
    invariant found is not :in_several and are_gaps_of(found, shape, is_aside, codes[..place])

    if code != form.unrecorded { continue }
    feature = shape.feature_at(place)
    if is_aside[feature] { continue }
    if found is :only_in(earlier) and earlier != feature { return :in_several }
    found = :only_in(feature)
  }

  found
}

// Whether a sign is recorded in full, apart from any feature whose gaps are excused.
pub fn Focus.is_complete(self, sign: Size, excused: Size?) -> Bool {
  claim result == @is_recorded(sign, excused)

  match @gaps[sign] {
    :nowhere => true
    :only_in(feature) => excused == feature
    :in_several => false
  }
}

// How the second of two signs is taken.
pub type Way = as_written | mirrored

pub fn Focus.codes_of(self, sign: Size, way: Way) -> [Code] {
  claim result == @at(sign, way)

  if way is :mirrored { @images.codes_of(sign) } else { @forms.codes_of(sign) }
}

// Returns the way round that two signs are one change apart. It's none if neither is, or if they
// have no recorded difference one way round.
pub fn Focus.way(self, first: Size, second: Size) -> Way? {
  claim result == @plain_way(first, second)

  ours = @forms.codes_of(first)
  as_written = change.count(@forms.shape, @topic, ours, @codes_of(second, :as_written))
  mirrored = change.count(@forms.shape, @topic, ours, @codes_of(second, :mirrored))
  match (as_written, mirrored) {
    (some(0), _) | (_, some(0)) | (none, none) => none
    (some(_), none) => :as_written
    (none, some(_)) => :mirrored
    (some(straight), some(turned)) => if turned < straight { :mirrored } else { :as_written }
  }
}

// The words that claims use.

// Whether it has just these signs, without the features that are set aside.
pub spec fn Focus.is_of(self, all: Forms) -> Bool {
  @forms.shape == all.shape and @forms.size() == all.size() and every sign in 0..all.size() {
    @forms.at(sign) == blanked(all.shape, @is_aside, all.at(sign))
  }
}

pub spec fn Focus.uses(self, sign: Int) -> Bool { @is_used.get(sign) == true }

pub spec fn is_set_aside(shape: Shape, is_aside: [Bool], place: Int) -> Bool {
  is_aside.get(shape.feature_of(place)) == true
}

pub spec fn blanked(shape: Shape, is_aside: [Bool], codes: [Code]) -> [Code] {
  range_list(0, codes.size)
    .map(place => if is_set_aside(shape, is_aside, place) { form.unrecorded } else { codes[place] })
}

pub spec fn is_blanked(shape: Shape, is_aside: [Bool], codes: [Code]) -> Bool {
  every place, code in codes {
    if is_set_aside(shape, is_aside, place) { code == form.unrecorded }
  }
}

// Whether a sign has a code for every feature that's neither set aside nor excused.
pub spec fn Focus.is_recorded(self, sign: Int, excused: Size?) -> Bool {
  0 <= sign < @forms.size() and has_no_gap(@forms.shape, @is_aside, @forms.at(sign), excused)
}

pub spec fn has_no_gap(shape: Shape, is_aside: [Bool], codes: [Code], excused: Size?) -> Bool {
  every place, code in codes {
    code != form.unrecorded
      or is_set_aside(shape, is_aside, place)
      or (excused is some(feature) and feature == shape.feature_of(place))
  }
}

spec fn are_gaps_of(gaps: Gaps, shape: Shape, is_aside: [Bool], codes: [Code]) -> Bool {
  match gaps {
    :nowhere => has_no_gap(shape, is_aside, codes, none)
    :only_in(feature) => feature < is_aside.size
      and has_no_gap(shape, is_aside, codes, feature)
      and not has_no_gap(shape, is_aside, codes, none)
    :in_several => every excused: Size? { not has_no_gap(shape, is_aside, codes, excused) }
  }
}

pub spec fn Focus.at(self, sign: Int, way: Way) -> [Code] {
  if way is :mirrored { @forms.shape.image(@forms.at(sign)) } else { @forms.at(sign) }
}

pub spec fn Focus.differences(self, first: Int, second: Int, way: Way) -> Int {
  differences_in(@forms.at(first), @at(second, way))
}

pub spec fn Focus.is_one_change(self, first: Int, second: Int, way: Way) -> Bool {
  change.is_one_change(@forms.shape, @topic, @forms.at(first), @at(second, way))
}

// Two signs have to differ both ways round, and be one change apart at least one way. The second
// is only mirrored if it has to be, or if that's one change with fewer differences.
pub spec fn Focus.plain_way(self, first: Int, second: Int) -> Way? {
  opaque

  if @forms.differences(first, second) == 0 { return none }
  if not @is_one_change(first, second, :mirrored) {
    return if @is_one_change(first, second, :as_written) { :as_written } else { none }
  }

  if @is_one_change(first, second, :as_written)
      and @differences(first, second, :as_written) <= @differences(first, second, :mirrored) {
    :as_written
  } else {
    :mirrored
  }
}
