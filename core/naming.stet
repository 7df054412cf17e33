// When two entries' names are the same name, typed in different ways.
import unicode

// Two names match exactly when they have the same key.
pub fn key(name: Str) -> Text {
  // Tidying comes first, since an invisible character could keep a letter from its accent.
  unicode.name_key(tidied(name))
}

pub fn is_blank(name: Str) -> Bool {
  for c in name.chars {
    if not is_separator(c) and not unicode.is_default_ignorable(c) { return false }
  }

  true
}

// A name's words, with one space between them and no invisible characters.
fn tidied(name: Str) -> Text {
  var tidy = "", owes_space = false
  tidy.reserve(name.size)
  for c in name.chars {
    if is_separator(c) {
      owes_space = not tidy.is_empty()
    } else if not unicode.is_default_ignorable(c) {
      if owes_space { tidy.push(' ') }
      tidy.push_char(c)
      owes_space = false
    }
  }

  tidy
}

fn is_separator(c: Char) -> Bool { c.is_space() or c is '-' | '_' | '\u{2010}'..='\u{2015}' }
