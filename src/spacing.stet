// What the proofs need to know about lines that are built from words. None of this is run.

// No character of the text has been lost.
pub spec fn is_intact(text: [u8]) -> Bool { not text.contains("\u{fffd}") }

pub spec fn is_word(text: [u8]) -> Bool {
  text.size > 0 and every byte in text { not byte.is_space() }
}

pub spec fn is_gap(text: [u8]) -> Bool {
  every byte in text { byte == ' ' or byte == '\t' }
}

// The text is words with one space between each, and none at its ends.
pub spec fn is_phrase(text: [u8]) -> Bool {
  text.size > 0
    and not text[0].is_space()
    and not text.has('\n')
    and not text.has('\r')
    and text == text.word_list().join(" ")
}

pub proof fn leading_gap_is_skipped(gap: [u8], rest: [u8]) {
  require is_gap(gap)
  claim (gap + rest).word_list() == rest.word_list()

  if gap.size == 0 { return }
  leading_gap_is_skipped(gap[1..], rest)
}

pub proof fn word_is_added(text: [u8], gap: [u8], word: [u8]) {
  require is_gap(gap), gap.size > 0, is_word(word)
  claim (text + gap + word).word_list() == text.word_list() + [word]
}

pub proof fn gap_keeps_intact(text: [u8], gap: [u8], rest: [u8]) {
  require is_intact(text), is_gap(gap), gap.size > 0 or text.size == 0, is_intact(rest)
  claim is_intact(text + gap + rest)
}

pub proof fn words_are_intact(text: [u8]) {
  require is_intact(text)
  claim every word in text.word_list() { is_intact(word) }

  start = text.word_start(0)
  if start < text.size { words_are_intact(text[text.word_end(start + 1)..]) }
}

pub proof fn joined_words_are_a_phrase(parts: [[u8]]) {
  require parts.size > 0, every part in parts { is_word(part) }
  claim parts.join(" ").word_list() == parts and is_phrase(parts.join(" "))

  if parts.size == 1 { return }
  joined_words_are_a_phrase(parts[..parts.size - 1])
  word_is_added(parts[..parts.size - 1].join(" "), " ", parts[parts.size - 1])
}
