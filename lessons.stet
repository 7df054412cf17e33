// Lessons on one feature, which compare signs as if the scheme didn't have some of the others.
part of signpairs

pub type LessonError = unknown_feature(FeatureName) | topic_set_aside(FeatureName)

LessonError is Shown {
  fn text(self) -> Text {
    match self {
      :unknown_feature(:hand(name)) => "the hands have no feature named \"{name}\""
      :unknown_feature(:face(name)) => "the face has no feature named \"{name}\""
      :topic_set_aside(:hand(name) | :face(name)) =>
        "\"{name}\" is the topic, and can't be set aside"
    }
  }
}

// It has its own copy of what it needs, so it can outlive its dictionary. Signs are known by their
// positions there.
pub type Lesson { scheme: Scheme, entries: Entries, focus: Focus, groups: Groups }
  claim @focus.forms.shape == coding.shape(@scheme) and @entries.of.size == @focus.forms.size()
  claim @groups.is_of(@focus) and @groups.excused is none

// Makes a lesson from the signs of every region.
pub fn Dictionary.lesson(self, topic: FeatureName, set_aside: [FeatureName] = []) -> Lesson
    fails LessonError {
  claim succeeds == @can_teach(topic, set_aside)
  claim if succeeds { result.is_of(self) and result.is_on(topic, set_aside) }
  claim if succeeds {
    every sign in 0..@signs.size { result.focus.uses(sign) }
  }

  (number, is_aside) = @lesson_features(topic, set_aside)
  @lesson_with(Focus.new(@forms, number, is_aside, List.filled(@signs.size, true)))
}

// Makes a lesson that uses only one region's signs, and those with no region. Its exercises are
// still fair to a learner from any other.
pub fn Dictionary.lesson_for(
  self,
  region: Str,
  topic: FeatureName,
  set_aside: [FeatureName] = [],
) -> Lesson fails LessonError | RegionError {
  claim succeeds == (@can_teach(topic, set_aside) and has_region(@signs, region))
  claim if succeeds { result.is_of(self) and result.is_on(topic, set_aside) }
  claim if succeeds {
    every at, sign in @signs { result.focus.uses(at) == is_used_in(sign, region) }
  }

  (number, is_aside) = @lesson_features(topic, set_aside)
  @lesson_with(Focus.new(@forms, number, is_aside, used_in(@signs, region)))
}

fn Dictionary.lesson_with(self, take seen: Focus) -> Lesson {
  proved require seen.is_of(@forms)

  Lesson { scheme: @scheme, entries: @entries, groups: Groups.new(seen, none), focus: seen }
}

// Returns the topic's number, and whether each feature is set aside.
fn Dictionary.lesson_features(
  self,
  topic: FeatureName,
  set_aside: [FeatureName],
) -> (Size, List<Bool>) fails LessonError {
  spec count = @forms.shape.feature_count()

  claim succeeds == @can_teach(topic, set_aside)
  claim if succeeds {
    result.0 < count
      and result.1.size == count
      and not result.1[result.0]
      and are_named(@scheme, result.0, result.1, topic, set_aside)
  }

  number = coding.feature_number(@scheme, topic) else fail :unknown_feature(topic)
  var is_aside = List.filled(@forms.shape.feature_count(), false)
  for at, name in set_aside {
    invariant every i in 0..at {
      any each in 0..count { @scheme.is_named(each, set_aside[i]) and each != number }
    }

    invariant not is_aside[number] and every each in 0..is_aside.size {
      is_aside[each] == any i in 0..at { @scheme.is_named(each, set_aside[i]) }
    }

    aside = coding.feature_number(@scheme, name) else fail :unknown_feature(name)
    if aside == number { fail :topic_set_aside(name) }
    is_aside[aside] = true
  }

  (number, is_aside)
}

pub fn Lesson.sign_count(self) -> Size { @focus.forms.size() }

// Two signs of different entries, both recorded in full, whose differences are one change in the
// lesson's topic.
pub data MinimalPair {
  first: Size,
  second: Size,
  differences: List<Difference>,
  is_mirrored: Bool,  // As in a Comparison, though it needn't be the closer way round.
}

// Returns every minimal pair once, in order, with its earlier sign first. This uses all the cores.
// A broad lesson can have many millions, which `minimal_pairs_of` gives a sign at a time.
pub fn Lesson.minimal_pairs(self) -> List<MinimalPair> {
  claim ends_in(result) == @pairs_before(@sign_count())
  claim every pair in result { @has_right_way_and_count(pair) }

  by_first = parallel.filled_by(@sign_count(), first => @minimal_pairs_from(first, first + 1))
  var all = List<MinimalPair>()
  all.reserve_exact(by_first.sum(pairs => pairs.size))
  for first, pairs in take by_first {
    invariant ends_in(all) == @pairs_before(first)
      and every pair in all { @has_right_way_and_count(pair) }

    all.append(pairs)
  }

  all
}

// Returns one sign's minimal pairs in order, with that sign as their `first`.
pub fn Lesson.minimal_pairs_of(self, sign: Size) -> List<MinimalPair> {
  require sign < @sign_count()

  claim ends_in(result) == @plain_pairs(sign, 0)
  claim every pair in result { @has_right_way_and_count(pair) }

  @minimal_pairs_from(sign, 0)
}

fn Lesson.minimal_pairs_from(self, sign: Size, start: Size) -> List<MinimalPair> {
  claim ends_in(result) == @plain_pairs(sign, start)
  claim every pair in result { @has_right_way_and_count(pair) }

  @groups.partners(@focus, @entries.of, sign, start).map(partner => @minimal_pair(sign, partner))
}

fn Lesson.minimal_pair(self, first: Size, partner: Partner) -> MinimalPair {
  claim result.first == first and result.second == partner.sign
  claim if @focus.plain_way(first, partner.sign) == partner.way { @has_right_way_and_count(result) }

  (ours, theirs) = (@focus.forms.codes_of(first), @focus.codes_of(partner.sign, partner.way))
  MinimalPair {
    first,
    second: partner.sign,
    differences: coding.differences(@scheme, ours, theirs),
    is_mirrored: partner.way is :mirrored,
  }
}

// As an Exercise, but each wrong answer is a minimal pair with the answer.
pub data LessonExercise { answer: Size, choices: List<Size>, contrasts: List<MinimalPair> }

// Builds an exercise from a sign's minimal pairs. It has fewer than `max_choices` if the fair ones
// run out, and is none if there aren't any.
pub fn Lesson.exercise(
  self,
  answer: Size,
  seed: u64,
  max_choices: ChoiceCount = 4,
) -> LessonExercise? {
  require answer < @sign_count()

  claim if result is some(exercise) { @is_fair_exercise(exercise, answer, max_choices) }

  // It's only short, or none, when no other minimal pair could be offered.
  claim every other in 0..@sign_count() {
    if @is_minimal_pair(answer, other) {
      not @entries.has_room_for(@focus.forms, result?.choices else [answer], max_choices, other)
    }
  }

  var partners = @groups.partners(@focus, @entries.of, answer)
  proof partners_are_minimal_pairs(self, answer, partners)
  if partners.is_empty() { return none }

  var rng = random.stream(seed, answer)
  rng.shuffle(edit partners)
  var draw = Draw.new(@entries, @focus.forms, answer, max_choices, partners.size)
  var contrasts = List<MinimalPair>()
  for tried, partner in partners {
    invariant draw.is_from(@entries, @focus.forms, max_choices)
    invariant draw.choices == [answer] + contrasts.map(pair => pair.second)
    invariant every i in 0..tried { not draw.can_take(partners[i].sign) }

    if draw.is_full() { break }
    if draw.offer(partner.sign) { contrasts.push(@minimal_pair(answer, partner)) }
  }

  LessonExercise { answer, choices: try draw.finish(edit rng), contrasts }
}

// A sign whose gaps are all in one feature, and how many signs would be its minimal pairs if gaps
// in that feature were allowed.
pub data Unfinished { sign: Size, feature: FeatureName, count: Size }

// Returns the signs that are worth finishing, with the highest count first, and then the earlier
// sign. This uses all the cores.
pub fn Lesson.to_record(self) -> List<Unfinished> {
  claim @are_the_rows(result, @focus.forms.shape.feature_count())
  claim result.sorted((a, b) => (-a.count, a.sign) < (-b.count, b.sign))

  var rows = List<Unfinished>()
  for feature in 0..@focus.forms.shape.feature_count() {
    proof gaps_are_what_a_sign_waits_for(self, feature)
    if feature != @focus.topic and @focus.gaps.has(:only_in(feature)) {
      more = @unfinished_in(feature)
      proof one_feature_more(self, rows, more, feature)
      rows.append(more)
    }
  }

  spec unsorted = rows
  rows.sort_by(row => (-row.count, row.sign))
  proof sorting_keeps_the_rows(self, unsorted, rows, @focus.forms.shape.feature_count())
  rows
}

fn Lesson.unfinished_in(self, feature: Size) -> List<Unfinished> {
  proved require feature != @focus.topic
  claim @are_rows_for(result, feature, @sign_count())

  proof gaps_are_what_a_sign_waits_for(self, feature)
  lenient = Groups.new(@focus, excused: feature)
  counts = parallel.filled_by(@sign_count(), sign => {
    if @focus.gaps[sign] != :only_in(feature) { return 0 }
    lenient.partners(@focus, @entries.of, sign).size
  })

  name = coding.feature_name(@scheme, feature)
  var rows = List<Unfinished>()
  for sign, count in counts {
    invariant @are_rows_for(rows, feature, sign)

    if count > 0 { rows.push(Unfinished { sign, feature: name, count }) }
  }

  rows
}

// The words that claims use.

// Whether the scheme has all these features, and the topic isn't one that's set aside.
spec fn Dictionary.can_teach(self, topic: FeatureName, set_aside: [FeatureName]) -> Bool {
  count = @forms.shape.feature_count()
  (any each in 0..count { @scheme.is_named(each, topic) }) and every name in set_aside {
    any each in 0..count {
      @scheme.is_named(each, name) and not @scheme.is_named(each, topic)
    }
  }
}

spec fn Lesson.is_on(self, topic: FeatureName, set_aside: [FeatureName]) -> Bool {
  are_named(@scheme, @focus.topic, @focus.is_aside, topic, set_aside)
}

// Whether these are the topic that was named, and just the features that were set aside.
spec fn are_named(
  scheme: Scheme,
  number: Int,
  is_aside: [Bool],
  topic: FeatureName,
  set_aside: [FeatureName],
) -> Bool {
  scheme.is_named(number, topic) and every each in 0..is_aside.size {
    is_aside[each] == any name in set_aside { scheme.is_named(each, name) }
  }
}

spec fn Lesson.is_of(self, dictionary: Dictionary) -> Bool {
  identical(@scheme, dictionary.scheme)
    and identical(@entries, dictionary.entries)
    and @focus.is_of(dictionary.forms)
}

spec fn Lesson.sets_aside(self, place: Int) -> Bool {
  focus.is_set_aside(@focus.forms.shape, @focus.is_aside, place)
}

spec fn Lesson.is_minimal_pair(self, first: Int, second: Int) -> Bool {
  groups.are_partners(@focus, @entries.of, none, first, second)
}

// Whether a pair is the way round that counts, and has as many differences as there are that way.
spec fn Lesson.has_right_way_and_count(self, pair: MinimalPair) -> Bool {
  way: Way = if pair.is_mirrored { :mirrored } else { :as_written }
  @focus.plain_way(pair.first, pair.second) == way
    and pair.differences.size == @focus.differences(pair.first, pair.second, way)
}

spec fn ends_in(pairs: [MinimalPair]) -> [(Int, Int)] {
  pairs.map(pair => (pair.first, pair.second))
}

// A sign's minimal pairs with the signs from `start` on, in order.
spec fn Lesson.plain_pairs(self, first: Int, start: Int) -> [(Int, Int)] {
  groups.plain_partners(@focus, @entries.of, none, first, start).map(second => (first, second))
}

// The minimal pairs of each sign before `end` with a later one, in order.
spec fn Lesson.pairs_before(self, end: Int) -> [(Int, Int)] {
  decreases max(end, 0)

  if end <= 0 { [] } else { @pairs_before(end - 1) + @plain_pairs(end - 1, end) }
}

// Fairness goes by the lesson's own table, where a feature that's set aside is no difference.
spec fn Lesson.is_fair_exercise(
  self,
  exercise: LessonExercise,
  answer: Size,
  max_choices: Int,
) -> Bool {
  wrong_answers = exercise.contrasts.map(pair => pair.second)
  exercise.answer == answer
    and @entries.is_fair_draw(@focus.forms, exercise.choices, answer, wrong_answers, max_choices)
    and every pair in exercise.contrasts {
      pair.first == answer
        and @is_minimal_pair(answer, pair.second)
        and @has_right_way_and_count(pair)
    }
}

// Whether these are just the signs that are worth finishing in a feature before `end`, once each.
spec fn Lesson.are_the_rows(self, rows: [Unfinished], end: Int) -> Bool {
  rows.all_distinct(row => row.sign)
    and (every row in rows {
      any feature in 0..end { @is_row(row, feature) }
    })
    and every feature in 0..end {
      every sign in 0..@sign_count() {
        if @is_worth_finishing(sign, feature) {
          any row in rows { row.sign == sign }
        }
      }
    }
}

spec fn Lesson.is_row(self, row: Unfinished, feature: Size) -> Bool {
  @is_worth_finishing(row.sign, feature)
    and @scheme.is_named(feature, row.feature)
    and row.count == @would_pair_with(row.sign, feature)
}

spec fn Lesson.is_worth_finishing(self, sign: Int, feature: Size) -> Bool {
  feature != @focus.topic and @waits_for(sign, feature) and @would_pair_with(sign, feature) > 0
}

// Whether a sign has gaps, and they're all in this feature.
spec fn Lesson.waits_for(self, sign: Int, feature: Size) -> Bool {
  opaque

  @focus.is_recorded(sign, feature) and not @focus.is_recorded(sign, none)
}

spec fn Lesson.would_pair_with(self, sign: Int, feature: Size) -> Int {
  opaque

  groups.plain_partners(@focus, @entries.of, feature, sign, 0).size
}
