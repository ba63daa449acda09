// Splits text into words, and says when two words are the same but for a slip.
import text_search
import unicode

// The words of any text, in lower case and without accents. "O'Neil" is one word.
pub fn words_in(text: Str) -> List<Text> {
  written_words(text).map(word => word.replace("'", "")).filter(word => not word.is_empty())
}

// The words that are in the possessive, without their endings: "oneil" for "O'Neil's".
pub fn possessors_in(text: Str) -> List<Text> {
  written_words(text).filter_map(word => stem_of(word))
}

// The same words as `words_in` gives, but with none in the possessive.
pub fn plain_words_in(text: Str) -> List<Text> {
  plain = written_words(text).map(word => stem_of(word) else word.replace("'", ""))
  plain.filter(word => not word.is_empty())
}

fn stem_of(possessive: Str) -> Text? {
  // A closing quotation mark may follow.
  stem = (try possessive.trim_suffix("'").strip_suffix("'s")).replace("'", "")
  if stem.is_empty() { none } else { stem }
}

// These keep their apostrophes, made straight, and some may be empty.
fn written_words(text: Str) -> List<Text> {
  folded = text_search.fold(text).replace("’", "'")
  unicode.split_where(folded, c => not unicode.is_word_char(c) and c != '\'').map(part => "{part}")
}

// A different ending usually makes a different person, as with Maria and Mario.
pub fn is_misspelling(a: Str, b: Str) -> Bool {
  is_same_word(a, b) and a.bytes.last() == b.bytes.last()
}

pub fn has_word(words: [Text], word: Str) -> Bool {
  word.size > 1 and words.any(other => is_same_word(word, other))
}

// Short words have to match exactly, or "Chen" would be taken for "Chan".
fn is_same_word(a: Str, b: Str) -> Bool {
  if a == b { return true }

  // One slip can't change both ends, which quickly rules out most pairs.
  min(a.size, b.size) >= 5
    and (a[0] == b[0] or a[a.size - 1] == b[b.size - 1])
    and is_one_slip_apart(a, b)
}

// A slip is one letter that's added, dropped or changed, or two that are swapped.
fn is_one_slip_apart(a: [u8], b: [u8]) -> Bool {
  shortest = min(a.size, b.size)
  var start = 0, end = 0
  while start < shortest and a[start] == b[start] { start += 1 }
  while start + end < shortest and a[a.size - 1 - end] == b[b.size - 1 - end] { end += 1 }

  (left_in_a, left_in_b) = (a.size - start - end, b.size - start - end)
  if left_in_a == 2 and left_in_b == 2 {
    return a[start] == b[start + 1] and a[start + 1] == b[start]
  }

  left_in_a <= 1 and left_in_b <= 1
}
