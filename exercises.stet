// Contrast exercises, which ask a learner to pick a sign from among its nearest neighbors.
part of signpairs

// It's fair either way: show the answer's entry and offer the choices' signs, or show the answer's
// sign and offer the choices' entries.
pub data Exercise {
  answer: Size,
  // The answer and the wrong answers, in a random order.
  choices: List<Size>,
  // How each wrong answer differs. The answer is each pair's `first`.
  contrasts: List<Pair>,
}

// Builds an exercise whose wrong answers each differ from the answer in one feature. It has fewer
// than `max_choices` if the fair ones run out, and is none if there aren't any.
pub fn Dictionary.exercise(
  self,
  answer: Size,
  seed: u64,
  max_choices: ChoiceCount = 4,
) -> Exercise? {
  require answer < @signs.size

  claim if result is some(exercise) { @is_fair_exercise(exercise, answer, max_choices) }
  claim if result is some(exercise) {
    every pair in exercise.contrasts { @is_mirrored_only_if_needed(pair) }
  }

  // It's only short, or none, when no other pair could be offered.
  claim every other in 0..@signs.size {
    if @is_pair(answer, other) {
      not @entries.has_room_for(@forms, result?.choices else [answer], max_choices, other)
    }
  }

  @exercise_on(answer, _ => true, seed, max_choices)
}

// The same, for some differences only, such as `it => it.feature == "handshape"`. A pair that has
// a single difference both as written and mirrored can be offered for either.
pub fn Dictionary.exercise_on(
  self,
  answer: Size,
  is_wanted: fn(Difference) -> Bool,
  seed: u64,
  max_choices: ChoiceCount = 4,
) -> Exercise? {
  require answer < @signs.size

  claim if result is some(exercise) { @is_fair_exercise(exercise, answer, max_choices) }
  claim if result is some(exercise) {
    every pair in exercise.contrasts { is_wanted(pair.difference) }
  }

  // A contrast is only mirrored if it has to be, or if the difference as written isn't wanted.
  claim if result is some(exercise) {
    every pair in exercise.contrasts {
      @is_mirrored_only_if_needed(pair) or @is_unwanted(is_wanted, answer, pair.second, false)
    }
  }

  // It's only short, or none, when no other pair that's wanted either way round could be offered.
  claim every other in 0..@signs.size {
    if @is_pair(answer, other)
        and @entries.has_room_for(@forms, result?.choices else [answer], max_choices, other) {
      @is_never_wanted(is_wanted, answer, other)
    }
  }

  if not @forms.is_complete(answer) { return none }

  lookup = @neighborhoods.of(@forms, @entries.of, answer, :near)
  found = lookup.near()
  proof links_are_pairs(self, answer, found.links)
  if found.links.is_empty() { return none }

  // Each answer has its own stream, so that one seed can serve a whole set of exercises.
  var rng = random.stream(seed, answer)
  order = shuffled_links(edit rng, found)
  var draw = Draw.new(@entries, @forms, answer, max_choices, order.size), contrasts = List<Pair>()
  contrasts.reserve_exact(min(max_choices - 1, order.size))
  for tried, at in order {
    invariant draw.is_from(@entries, @forms, max_choices)
    invariant draw.choices == [answer] + contrasts.map(pair => pair.second)
    invariant every pair in contrasts {
      pair.first == answer
        and @names_the_only_difference(pair)
        and (@is_mirrored_only_if_needed(pair)
          or @is_unwanted(is_wanted, answer, pair.second, false))
    }

    invariant every i in 0..tried {
      if draw.can_take(found.links[order[i]].other) {
        @is_never_wanted(is_wanted, answer, found.links[order[i]].other)
      }
    }

    if draw.is_full() { break }
    pair = @wanted_pair(answer, found.links[at], is_wanted) else continue
    if draw.offer(pair.second) { contrasts.push(pair) }
  }

  Exercise { answer, choices: try draw.finish(edit rng), contrasts }
}

// Returns the pair the way round that's wanted, and as it's written if both are.
inline fn Dictionary.wanted_pair(
  self,
  answer: Size,
  link: Link,
  is_wanted: fn(Difference) -> Bool,
) -> Pair? {
  claim if link.is_of(@forms, answer) and @is_pair(answer, link.other) {
    if result is some(pair) {
      pair.first == answer
        and pair.second == link.other
        and @names_the_only_difference(pair)
        and is_wanted(pair.difference)
        and (@is_mirrored_only_if_needed(pair)
          or @is_unwanted(is_wanted, answer, link.other, false))
    } else {
      @is_never_wanted(is_wanted, answer, link.other)
    }
  }

  pair = @pair(answer, link)
  if is_wanted(pair.difference) { return pair }
  if not link.is_tied { return none }
  mirrored = @pair(answer, link.mirrored(@forms, answer))
  if is_wanted(mirrored.difference) { mirrored } else { none }
}

// Returns the links' indexes in a random order. This shuffles every sign that the sieve kept, and
// not just the pairs, since a seed has to keep giving the exercise that it always has.
fn shuffled_links(edit rng: random.Rng, found: Near) -> List<u32> {
  proved require found.links.all_distinct(link => link.rank)
  claim every index in result { index < found.links.size }
  claim every at in 0..found.links.size {
    any index in result { index == at }
  }

  not_a_pair = u32(found.links.size)
  var drawn = List.filled(found.kept_count, not_a_pair)
  for at, link in found.links {
    invariant every index in drawn { index <= not_a_pair }
    invariant every i in 0..at {
      found.links[i].rank < drawn.size and drawn[found.links[i].rank] == i
    }

    drawn[link.rank] = u32(at)
  }

  rng.shuffle(edit drawn)

  spec shuffled = drawn

  var count: Size = 0
  for at in 0..drawn.size {
    invariant drawn[..count] == shuffled[..at].filter(each => each != not_a_pair)

    index = drawn[at]
    drawn[count] = index
    count += Int(index != not_a_pair)
  }

  drawn.truncate(count)
  drawn
}

spec fn Dictionary.is_fair_exercise(
  self,
  exercise: Exercise,
  answer: Size,
  max_choices: Int,
) -> Bool {
  wrong_answers = exercise.contrasts.map(pair => pair.second)
  exercise.answer == answer
    and @entries.is_fair_draw(@forms, exercise.choices, answer, wrong_answers, max_choices)
    and every pair in exercise.contrasts {
      pair.first == answer and @names_the_only_difference(pair)
    }
}

// Whether a pair has a single difference this way round, which isn't wanted.
spec fn Dictionary.is_unwanted(
  self,
  is_wanted: fn(Difference) -> Bool,
  answer: Int,
  other: Int,
  is_mirrored: Bool,
) -> Bool {
  any pair: Pair {
    pair.first == answer
      and pair.second == other
      and pair.is_mirrored == is_mirrored
      and @names_the_only_difference(pair)
      and not is_wanted(pair.difference)
  }
}

spec fn Dictionary.is_never_wanted(
  self,
  is_wanted: fn(Difference) -> Bool,
  answer: Int,
  other: Int,
) -> Bool {
  (not @forms.differ_once(answer, other, false) or @is_unwanted(is_wanted, answer, other, false))
    and (not @forms.differ_once(answer, other, true)
      or @is_unwanted(is_wanted, answer, other, true))
}
