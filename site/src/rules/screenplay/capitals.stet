// Whether a name or a heading is in capitals, as a script writes them.
import unicode

pub fn is_in_capitals(text: Str) -> Bool {
  not has_small_word(text) and text != unicode.lower(text)
}

pub fn has_small_word(text: Str) -> Bool {
  if text == unicode.upper(text) { return false }

  // Punctuation parts words too, as in LEE-McKAY, but an accent that's typed apart mustn't.
  composed = unicode.nfc(text)
  words = unicode.split_where(composed, c => not (unicode.is_letter(c) or unicode.is_lower(c)))
  not words.all(counts_as_capitals)
}

// A script keeps the small letters of a name such as McKAY or MacLEOD.
fn counts_as_capitals(word: Str) -> Bool {
  if word == unicode.upper(word) { return true }
  (initial, rest) = unicode.split_prefix_where(word, unicode.is_upper)
  (small, capitals) = unicode.split_prefix_where(rest, unicode.is_lower)
  initial.char_count() == 1
    and 1 <= small.char_count() <= 2
    and capitals.char_count() >= 2
    and capitals.char_list().all(unicode.is_upper)
}
