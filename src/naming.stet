// What a feeder's name may be, and when two names resemble each other, whether they're feeders' or
// blocks'.
import unicode
import ./encoding
import ./spacing

// Two names resemble each other if they have the same key. It ignores case, invisible characters,
// the kind and number of spaces between words, and any at the ends.
pub fn resemblance_key(name: Str) -> Text {
  var visible = ""
  for char in name.chars {
    if not unicode.is_default_ignorable(char) { visible.push_char(char) }
  }

  unicode.name_key(unicode.words(visible).join(" "))
}

// A table's line can start with this, and is then read as a row with just this name.
pub spec fn is_name(name: [u8]) -> Bool {
  opaque
  is_phrase(name) and encoding.is_intact(name) and name[0] != '#'
}

// The text is words with one space between each, and none at its ends.
pub spec fn is_phrase(text: [u8]) -> Bool {
  text.size > 0
    and not text[0].is_space()
    and not text.has('\n')
    and not text.has('\r')
    and text == text.word_list().join(" ")
}

// Says why a table couldn't have this name, if it couldn't.
pub fn objection_to(name: Str) -> Text? {
  if name.starts_with("#") { return "a name can't start with #, as comments do" }
  if name.char_list().any(char => char.is_unsafe_to_print()) {
    return "the name has a control character"
  }

  if name.contains(encoding.lost_character) {
    return "the name has U+FFFD, which stands for a character that was lost"
  }

  none
}

pub proof fn joined_words_are_a_phrase(parts: [[u8]]) {
  require parts.size > 0, every part in parts { spacing.is_word(part) }
  claim parts.join(" ").word_list() == parts and is_phrase(parts.join(" "))

  if parts.size == 1 { return }
  joined_words_are_a_phrase(parts[..parts.size - 1])
  spacing.word_is_added(parts[..parts.size - 1].join(" "), " ", parts[parts.size - 1])
}
