// Why an exercise stays fair as its choices are drawn and shuffled.
part of signpairs

proof fn one_choice_more(entries: Entries, all: Forms, choices: [Size], sign: Size) {
  require entries.are_fair(all, choices), entries.can_join(all, choices, sign)
  claim entries.are_fair(all, choices + [sign])
  claim not entries.can_join(all, choices + [sign], sign)
  claim every other: Size {
    if entries.can_join(all, choices + [sign], other) { entries.can_join(all, choices, other) }
  }
}

proof fn shuffling_keeps_it_fair(entries: Entries, all: Forms, before: [Size], after: [Size]) {
  require entries.are_fair(all, before), is_permutation(after, before)
  claim entries.are_fair(all, after) and after.size == before.size
  claim every other: Size {
    entries.can_join(all, after, other) == entries.can_join(all, before, other)
  }
}

proof fn partners_are_minimal_pairs(lesson: Lesson, sign: Int, partners: [Partner]) {
  require partners.map(partner => partner.sign)
    == groups.plain_partners(lesson.focus, lesson.entries.of, none, sign, 0)
  claim every partner in partners { lesson.is_minimal_pair(sign, partner.sign) }
  claim every other in 0..lesson.sign_count() {
    if lesson.is_minimal_pair(sign, other) {
      any partner in partners { partner.sign == other }
    }
  }
}
