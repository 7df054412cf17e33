// Draws an exercise's choices so that only one is right. A dictionary and a lesson each offer their
// own candidates, in a random order, and this decides which are taken.
//
// Teachers print their exercises by seed, so the way that this draws has to stay as it is.
part of signpairs

pub type ChoiceCount = Int where it >= 2

// The choices so far: the answer, and then each wrong answer that was taken. `all` has the signs
// that fairness goes by.
type Draw { entries: read Entries, all: read Forms, max_choices: ChoiceCount, choices: List<Size> }
  // The choices are fair at each step, so a draw can stop at any.
  claim @choices.size <= @max_choices and @entries.are_fair(@all, @choices)

inline fn Draw.new(
  entries: Entries,
  all: Forms,
  answer: Size,
  max_choices: ChoiceCount,
  candidate_count: Size,
) -> Draw {
  claim result.is_from(entries, all, max_choices) and result.choices == [answer]

  var choices = List<Size>()
  choices.reserve_exact(min(max_choices, candidate_count + 1))
  choices.push(answer)
  Draw { entries, all, max_choices, choices }
}

inline fn Draw.is_full(self) -> Bool { @choices.size == @max_choices }

// Takes a sign as a wrong answer if it's fair beside every choice so far, and says whether it did.
inline fn Draw.offer(edit self, sign: Size) -> Bool {
  require not @is_full()
  spec before = old self
  claim @is_from(before.entries, before.all, before.max_choices)
  claim result == before.can_take(sign)
  claim @choices == if result { before.choices + [sign] } else { before.choices }

  // A sign that's been offered needn't be offered again, whichever are taken after it.
  claim not @can_take(sign) and every other: Size { before.can_take(other) or not @can_take(other) }

  for chosen in @choices {
    if not @entries.can_offer_together(@all, chosen, sign) { return false }
  }

  @choices.push(sign)
  true
}

// Returns the choices in a random order, or none if no wrong answer was taken.
inline fn Draw.finish(take self, edit rng: random.Rng) -> List<Size>? {
  claim (result is none) == (@choices.size < 2)
  claim if result is some(choices) {
    is_permutation(choices, @choices)
      and @entries.are_fair(@all, choices)
      and every other: Size { @entries.can_join(@all, choices, other) == @can_take(other) }
  }

  if @choices.size < 2 { return none }
  var choices = take @choices
  rng.shuffle(edit choices)
  choices
}

// It isn't enough that two signs are of different entries. One region's sign for an entry may be
// another region's sign for something else, and a learner from there would be right to choose it.
fn Entries.can_offer_together(self, all: Forms, a: Size, b: Size) -> Bool {
  claim result == (@is_wrong_for(all, a, b) and @is_wrong_for(all, b, a))

  @of[a] != @of[b] and @all_differ(all, b, a) and @all_differ(all, a, b)
}

// The words that claims use.

spec fn Draw.is_from(self, entries: Entries, all: Forms, max_choices: Int) -> Bool {
  identical(@entries, entries) and identical(@all, all) and @max_choices == max_choices
}

spec fn Draw.can_take(self, sign: Int) -> Bool { @entries.can_join(@all, @choices, sign) }

// Whether the choices are just the answer and these wrong answers, in any order, and are fair.
spec fn Entries.is_fair_draw(
  self,
  all: Forms,
  choices: [Size],
  answer: Size,
  wrong_answers: [Size],
  max_choices: Int,
) -> Bool {
  2 <= choices.size <= max_choices
    and choices.has(answer)
    and is_permutation(choices, [answer] + wrong_answers)
    and @are_fair(all, choices)
}

// Whether no choice is repeated, and each is wrong for every other.
spec fn Entries.are_fair(self, all: Forms, choices: [Size]) -> Bool {
  choices.all_distinct(choice => choice) and every a in choices {
    every b in choices { a == b or @is_wrong_for(all, a, b) }
  }
}

// Whether an exercise with these choices could have had one more.
spec fn Entries.has_room_for(
  self,
  all: Forms,
  choices: [Size],
  max_choices: Int,
  other: Int,
) -> Bool {
  choices.size < max_choices and @can_join(all, choices, other)
}

spec fn Entries.can_join(self, all: Forms, choices: [Size], other: Int) -> Bool {
  every chosen in choices {
    @is_wrong_for(all, chosen, other) and @is_wrong_for(all, other, chosen)
  }
}

// Whether a sign has a recorded difference from every way to sign another's entry.
spec fn Entries.is_wrong_for(self, all: Forms, sign: Int, other: Int) -> Bool {
  opaque

  0 <= sign < @of.size
    and 0 <= other < @of.size
    and @of[sign] != @of[other]
    and every variant in 0..@of.size {
      if @of[variant] == @of[other] { all.differences(sign, variant) > 0 }
    }
}
