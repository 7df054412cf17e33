// When two entries' names are the same name, typed in different ways.
part proofs/tidying

import unicode

// Two names match exactly when they have the same key.
pub fn key(name: Str) -> Text {
  claim result == unicode.name_key(spelled_out(words_of(name.chars.remaining())))

  // Tidying comes first, since an invisible character could keep a letter from its accent.
  unicode.name_key(tidied(name))
}

pub fn is_blank(name: Str) -> Bool {
  claim result == words_of(name.chars.remaining()).is_empty()

  proof words_need_a_letter(name.chars.remaining())
  name.chars.all(c => is_separator(c) or unicode.is_default_ignorable(c))
}

// A name's words, with one space between them and no invisible characters.
fn tidied(name: Str) -> Text {
  claim result == spelled_out(words_of(name.chars.remaining()))

  var tidy = "", owes_space = false
  tidy.reserve(name.size)
  spec var done: [Char] = []
  for c in name.chars {
    invariant done + _rest.chars.remaining() == name.chars.remaining()
    invariant tidy == spelled_out(words_of(done))
    invariant tidy.is_empty() == words_of(done).is_empty()
    invariant owes_space == (not tidy.is_empty() and is_between_words(done))

    proof reading_one_more(done, c)
    proof spelling_one_more(words_of(done), c)
    spec done = done + [c]
    if is_separator(c) {
      owes_space = not tidy.is_empty()
    } else if not unicode.is_default_ignorable(c) {
      if owes_space { tidy.push(' ') }
      tidy.push_char(c)
      owes_space = false
    }
  }

  tidy
}

fn is_separator(c: Char) -> Bool { c.is_space() or c is '-' | '_' | '\u{2010}'..='\u{2015}' }

// What's left between a name's separators, once its invisible characters are gone.
spec fn words_of(name: [Char]) -> List<List<Char>> {
  opaque

  pieces_of(name).filter(piece => not piece.is_empty())
}

spec fn pieces_of(name: [Char]) -> List<List<Char>> {
  name.filter(c => not unicode.is_default_ignorable(c)).split_where(c => is_separator(c))
}

spec fn spelled_out(words: [List<Char>]) -> [u8] { words.map(word => text_of(word)).join(" ") }

spec fn text_of(word: [Char]) -> List<u8> { word.flat_map(c => "{c}".bytes) }
