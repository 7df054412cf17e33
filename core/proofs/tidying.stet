// How a name's words change as it's read, a character at a time.
part of naming

// Whether the next letter would begin a new word.
spec fn is_between_words(name: [Char]) -> Bool {
  pieces = pieces_of(name)
  pieces[pieces.size - 1].is_empty()
}

spec fn with_last_longer(parts: [List<Char>], c: Char) -> List<List<Char>> {
  last = parts.last() else return [[c]]
  parts[..parts.size - 1] + [last + [c]]
}

proof fn splitting_one_more(seen: [Char], c: Char) {
  spec pieces = seen.split_where(each => is_separator(each))
  claim (seen + [c]).split_where(each => is_separator(each))
    == if is_separator(c) { pieces + [[]] } else { with_last_longer(pieces, c) }

  decreases seen.size

  if seen.find_where(each => is_separator(each)) is some(end) {
    prove (seen + [c]).find_where(each => is_separator(each)) == end
    prove (seen + [c])[end + 1..] == seen[end + 1..] + [c]
    splitting_one_more(seen[end + 1..], c)
  }
}

proof fn reading_one_more(name: [Char], c: Char) {
  spec words = words_of(name)
  claim if not is_between_words(name) { not words.is_empty() }
  claim if unicode.is_default_ignorable(c) {
    not is_separator(c)
      and words_of(name + [c]) == words
      and is_between_words(name + [c]) == is_between_words(name)
  } else if is_separator(c) {
    words_of(name + [c]) == words and is_between_words(name + [c])
  } else {
    not is_between_words(name + [c])
      and words_of(name + [c])
        == if is_between_words(name) { words + [[c]] } else { with_last_longer(words, c) }
  }

  unfold words_of(name)
  unfold words_of(name + [c])
  splitting_one_more(name.filter(each => not unicode.is_default_ignorable(each)), c)
}

proof fn spelling_one_more(words: [List<Char>], c: Char) {
  claim spelled_out(words + [[c]])
    == if words.is_empty() { "{c}".bytes } else { spelled_out(words) + " " + "{c}".bytes }
  claim spelled_out(with_last_longer(words, c)) == spelled_out(words) + "{c}".bytes
}

proof fn words_need_a_letter(name: [Char]) {
  claim words_of(name).is_empty()
    == every c in name { is_separator(c) or unicode.is_default_ignorable(c) }
  decreases name.size

  if name.last() is some(c) {
    words_need_a_letter(name[..name.size - 1])
    reading_one_more(name[..name.size - 1], c)
  }
}
