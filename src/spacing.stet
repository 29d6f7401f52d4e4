// What the proofs need to know about lines that are built from words. None of this is run.

pub spec fn is_word(text: [u8]) -> Bool {
  text.size > 0 and every byte in text { not byte.is_space() }
}

pub spec fn is_gap(text: [u8]) -> Bool {
  every byte in text { byte == ' ' or byte == '\t' }
}

pub proof fn leading_gap_is_skipped(gap: [u8], rest: [u8]) {
  require is_gap(gap)
  claim (gap + rest).word_list() == rest.word_list()

  if gap.size == 0 { return }
  leading_gap_is_skipped(gap[1..], rest)
}

pub proof fn word_is_added(text: [u8], gap: [u8], word: [u8]) {
  require is_gap(gap), gap.size > 0, is_word(word)
  claim (text + gap + word).word_list() == text.word_list() + [word]
}
