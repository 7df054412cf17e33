// The plain lesson that the package's have to agree with. It follows README.md's rule on the
// teachers' own words, and calls nothing of the package's.
import random
import signpairs {
  Difference, FeatureName, LessonExercise, MinimalPair, Part, Phase, Sign, Unfinished,
}
import ./plain { Names }

// `names` has the features that remain, and so leaves out those that are set aside.
pub data PlainLesson { signs: List<Sign>, topic: FeatureName, names: Names, region: Text? }

// Regions match as entries' names do, and a sign with no region is used everywhere.
fn PlainLesson.uses(self, sign: Sign) -> Bool {
  region = @region else return true
  words = plain.words_of(sign.region)
  words.is_empty() or words == plain.words_of(region)
}

pub fn PlainLesson.minimal_pairs_of(self, first: Size) -> List<MinimalPair> {
  var pairs = List<MinimalPair>()
  for second, other in @signs {
    if @gaps(@signs[first].phases).is_empty()
        and @gaps(other.phases).is_empty()
        and @one_change(first, second) is some(pair) {
      pairs.push(pair)
    }
  }

  pairs
}

// Teachers print their exercises by seed, so a seed has to keep giving the exercise that it did.
pub fn PlainLesson.exercise(self, answer: Size, seed: u64, max_choices: Int) -> LessonExercise? {
  var rng = random.stream(seed, answer), pairs = @minimal_pairs_of(answer)
  rng.shuffle(edit pairs)

  var choices: List<Size> = [answer], contrasts = List<MinimalPair>()
  for pair in pairs {
    is_fair = choices.all(chosen => {
      not @could_mean(chosen, pair.second) and not @could_mean(pair.second, chosen)
    })

    if is_fair and choices.size < max_choices {
      choices.push(pair.second)
      contrasts.push(pair)
    }
  }

  if contrasts.is_empty() { return none }
  rng.shuffle(edit choices)
  LessonExercise { answer, choices, contrasts }
}

// Every region's variants count, whichever region the lesson is for.
fn PlainLesson.could_mean(self, sign: Size, other: Size) -> Bool {
  plain.could_mean(@signs, @signs[sign].phases, @signs[other].entry, @names)
}

pub fn PlainLesson.to_record(self) -> List<Unfinished> {
  var rows = List<Unfinished>()
  for sign in 0..@signs.size {
    [feature] = @gaps(@signs[sign].phases) else continue
    var count: Size = 0
    for second, other in @signs {
      is_allowed = @gaps(other.phases).all(gap => gap == feature)
      count += Int(is_allowed and @one_change(sign, second) is not none)
    }

    if feature != @topic and count > 0 { rows.push(Unfinished { sign, feature, count }) }
  }

  rows.sorted_by(row => (-row.count, row.sign))
}

// The features that a sign leaves unrecorded somewhere.
fn PlainLesson.gaps(self, phases: [Phase]) -> List<FeatureName> {
  var found = List<FeatureName>()
  for at in 0..phases.size {
    for part in Part.all {
      for name in if part is :face { @names.face } else { @names.hand } {
        if plain.value(phases, at, part, name) is none { found.push_unique(feature_of(part, name)) }
      }
    }
  }

  found
}

fn feature_of(part: Part, name: Str) -> FeatureName {
  if part is :face { :face(name) } else { :hand(name) }
}

// The pair that two signs would make, if their gaps were allowed.
fn PlainLesson.one_change(self, first: Size, second: Size) -> MinimalPair? {
  (a, b) = (@signs[first], @signs[second])
  if not @uses(a) or not @uses(b) or plain.is_one_entry(a.entry, b.entry) { return none }

  ways = [false, true].map(is_mirrored => {
    theirs = if is_mirrored { plain.left_handed(b.phases) } else { b.phases }
    differences = plain.compare_as_written(a.phases, theirs, @names).differences
    MinimalPair { first, second, differences, is_mirrored }
  })

  if ways.any(way => way.differences.is_empty()) { return none }
  changes = ways.filter(way => @is_one_change(way.differences))
  try changes.min_by(way => (way.differences.size, way.is_mirrored))
}

fn PlainLesson.is_one_change(self, differences: [Difference]) -> Bool {
  var changes = Map<Part, (Text, Text)>()
  for each in differences {
    if feature_of(each.part, each.feature) != @topic { return false }
    (:code(from), :code(to)) = (each.first, each.second) else return false
    if changes.get_or_insert(each.part, (from, to)) != (from, to) { return false }
  }

  right = changes.get(:right_hand) else return true
  left = changes.get(:left_hand) else return true
  left == right or left == (plain.mirror_image(right.0), plain.mirror_image(right.1))
}
