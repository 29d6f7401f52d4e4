// Characters that are lost when a text isn't saved as UTF-8.
import ./spacing

// This stands where bytes that weren't UTF-8 have been replaced, as they are in what an editor
// saves.
pub const lost_character = "\u{fffd}"

// No character of the text has been lost.
pub spec fn is_intact(text: [u8]) -> Bool { not text.contains("\u{fffd}") }

pub proof fn gap_keeps_intact(text: [u8], gap: [u8], rest: [u8]) {
  require is_intact(text), spacing.is_gap(gap), gap.size > 0 or text.size == 0, is_intact(rest)
  claim is_intact(text + gap + rest)
}

pub proof fn words_are_intact(text: [u8]) {
  require is_intact(text)
  claim every word in text.word_list() { is_intact(word) }

  start = text.word_start(0)
  if start < text.size { words_are_intact(text[text.word_end(start + 1)..]) }
}
