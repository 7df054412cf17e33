// Finds the signs in a sign language dictionary that learners could confuse.
//
// Describe your features and codes in a `Scheme`, and give it to `Dictionary.new` with a list of
// signs. Every call then refers to a sign by its position in that list.

pub module

part drawing
part encoding
part entries
part exercises
part laws
part lessons
part lookup
part pairs
part regions
part proofs/finishing
part proofs/pairing
part proofs/ranking
part proofs/using

import parallel
import random
import cpu/simd512
import ./core/block { Block }
import ./core/form { Code }
import ./core/fitting { Clues, Fits, ungraded }
import ./core/focus { Focus, Way }
import ./core/forms { Forms }
import ./core/groups { Groups, Partner }
import ./core/lanes { Lane }
import ./core/naming
import ./core/near { Link, Near, Neighborhoods }
import ./core/scheme as coding

pub type Word = coding.Word

pub type Scheme = coding.Scheme
pub type SchemeError = coding.SchemeError
pub type Feature = coding.Feature
pub type FeatureName = coding.FeatureName
pub type Phase = coding.Phase
pub type Hand = coding.Hand
pub type Codes = coding.Codes
pub type Part = forms.Part
pub type Value = coding.Value
pub type Difference = coding.Difference
pub type CodingError = coding.CodingError
pub type CodingProblem = coding.CodingProblem

// One way to sign an entry. Signs with the same entry are each other's variants, even if its name
// was typed with another case, other spaces or hyphens, or invisible characters. Regions match in
// the same way, and a sign whose region is blank is used everywhere.
pub data Sign { entry: Text, region: Text = "", phases: List<Phase> }

pub data SignError { position: Size, entry: Text, problem: SignProblem }
pub type SignProblem = blank_entry | no_phases | miscoded(CodingError)

SignError is Shown {
  fn text(self) -> Text {
    match @problem {
      :blank_entry => "the sign at position {@position} has no entry"
      :no_phases => "{@entry}, at position {@position}, has no phases"
      :miscoded(error) => "{@entry}, at position {@position}, {error}"
    }
  }
}

pub type Dictionary {
  pub readonly signs: List<Sign>,
  scheme: Scheme,
  forms: Forms,
  entries: Entries,
  blocks: List<Block>,  // Every sign, in order.
  neighborhoods: Neighborhoods,
}
  // Its tables are of its own signs.
  claim is_table_of(@forms, @scheme, @signs)
  claim @entries.groups(@signs)
  claim has_every_sign(@blocks, @forms)
  claim @neighborhoods.is_of(@forms, @entries.of)

pub fn Dictionary.new(take scheme: Scheme, take signs: List<Sign>) -> Dictionary fails SignError {
  claim succeeds == every sign in signs { is_acceptable(scheme, sign) }
  claim if succeeds { result.signs == signs and identical(result.scheme, scheme) }

  // Each job has a stretch that runs on one core, so two at a time keep the others busy.
  (entries, encoded) =
    parallel.both_complete(() => Entries.new(signs), () => encode_signs(scheme, signs))
  (neighborhoods, blocks) = parallel.both_complete(
    () => Neighborhoods.new(encoded, entries.of),
    () => blocks_of_all(encoded),
  )

  Dictionary { signs, scheme, forms: encoded, entries, blocks, neighborhoods }
}

fn blocks_of_all(all: Forms) -> List<Block> {
  claim has_every_sign(result, all)

  block.blocks_of(all, List.filled_by(all.size(), sign => u32(sign)))
}

pub fn Dictionary.are_variants(self, first: Size, second: Size) -> Bool {
  require first < @signs.size, second < @signs.size

  claim result == @is_one_entry(first, second)
  claim result == (naming.key(@signs[first].entry) == naming.key(@signs[second].entry))

  @entries.of[first] == @entries.of[second]
}

spec fn Dictionary.is_one_entry(self, a: Int, b: Int) -> Bool {
  0 <= a < @signs.size and 0 <= b < @signs.size and @entries.of[a] == @entries.of[b]
}

pub data Comparison {
  differences: List<Difference>,
  // How many features are unrecorded in one sign or both. Any of them may be a difference too.
  gaps: Size,
  // Whether the second sign was taken with its other hand dominant. If so, the differences give
  // the codes of its mirror image.
  is_mirrored: Bool,
}

// Compares two signs, with whichever dominant hand leaves the fewest differences, and then the
// fewest gaps.
pub fn Dictionary.compare(self, first: Size, second: Size) -> Comparison {
  require first < @signs.size, second < @signs.size

  // This is the count that pairs, neighbors and exercises go by.
  claim result.differences.size == @forms.differences(first, second)
  claim result.gaps == @forms.gaps(first, second)
  claim (result.gaps == 0) == (@forms.is_recorded(first) and @forms.is_recorded(second))

  (ours, theirs) = (@forms.codes_of(first), @forms.codes_of(second))
  proof forms.an_unrecorded_code_always_leaves_a_gap(@forms.shape, ours, theirs)
  var image = List<Code>()
  (counted, is_mirrored) = @forms.shape.align(ours, theirs, edit image)
  differences = coding.differences(@scheme, ours, if is_mirrored { image[..] } else { theirs })
  Comparison { differences, gaps: counted.gaps, is_mirrored }
}
