// Names as they come on checks and bank statements, and how alike two of them are.
import text_search
import unicode

// Titles and the words that many organizations share. They say nothing about who is paying.
const common_words: List<Text> = [
  "mr", "mrs", "ms", "miss", "mx", "dr", "prof", "rev", "sir", "jr", "sr", "the", "and", "of",
  "for", "inc", "llc", "llp", "ltd", "plc", "co", "corp", "company", "family", "foundation", "fund",
  "trust", "charitable", "estate", "giving", "gift", "gifts", "matching", "program",
]

// `key` is the same however the name is capitalized, accented or punctuated. `words` are those that
// tell it from other names. `possessors` has "lee" if the name is "Lee's Bakery".
pub type Name {
  pub readonly text: Text,
  pub readonly key: Text,
  pub readonly words: List<Text>,
  possessors: List<Text>,
}

// Returns none for a blank.
pub fn Name.of(written: Str) -> Name? {
  text = unicode.words(written).join(" ")
  if text.is_empty() { return none }

  Name.from_words(text, words_in(text), possessors_in(text))
}

fn Name.from_words(text: Str, all_words: [Text], possessors: [Text]) -> Name {
  key: Text = if all_words.is_empty() { text } else { all_words.join(" ") }
  Name { text, key, words: all_words.filter(word => not common_words.has(word)), possessors }
}

pub Name is StandIn {
  fn stand_in(self) -> Text { @text }

  fn from_stand_in(take text: Text) -> Name? { Name.of(text) }
}

// The words of any text, in lower case and without accents. "O'Neil" is one word.
pub fn words_in(text: Str) -> List<Text> {
  written_words(text).map(word => word.replace("'", "")).filter(word => not word.is_empty())
}

// The words that are in the possessive, without their endings: "oneil" for "O'Neil's".
pub fn possessors_in(text: Str) -> List<Text> {
  written_words(text).filter_map(word => {
    // A closing quotation mark may follow.
    stem = (try word.trim_suffix("'").strip_suffix("'s")).replace("'", "")
    if stem.is_empty() { none } else { stem }
  })
}

// These keep their apostrophes, made straight, and some may be empty.
fn written_words(text: Str) -> List<Text> {
  folded = text_search.fold(text).replace("’", "'")
  unicode.split_where(folded, c => not unicode.is_word_char(c) and c != '\'').map(part => "{part}")
}

// From the least alike to the most.
pub type Likeness = unlike | shared_word | shared_surname | variant | same

pub fn Name.likeness(self, other: Name) -> Likeness {
  claim (result == :same) == (@key == other.key)

  if @key == other.key { return :same }
  if not @words.any(word => has_word(other.words, word)) { return :unlike }
  if is_variant(@words, other.words) or is_variant(other.words, @words) { return :variant }
  if @has_last_word_in(other.words) or other.has_last_word_in(@words) { return :shared_surname }
  :shared_word
}

// Whether the two are very likely one donor, as "Dr. E. Whitfield" and "Eleanor Whitfield" are.
pub fn Name.is_like(self, other: Name) -> Bool { @likeness(other) is :same | :variant }

// A payer's name is read both as it's written and without its possessives, since "Macy's" is MACYS,
// but "Lee's Bakery" is Lee's.
pub fn Name.likeness_as_payer(self, other: Name) -> Likeness {
  claim if @key == other.key { result == :same }

  as_written = @likeness(other)
  if @possessors.is_empty() { return as_written }
  as_plain = @without_possessives(except: other.words).likeness(other)
  if Int(as_plain) > Int(as_written) { as_plain } else { as_written }
}

// Whether this payer is very likely `other`.
pub fn Name.pays_as(self, other: Name) -> Bool { @likeness_as_payer(other) is :same | :variant }

fn Name.without_possessives(self, except: [Text] = []) -> Name {
  plain = @key.split(' ').list().map(word => {
    @possessors.first_where(it => word == "{it}s" and not except.has(word)) else "{word}"
  })

  Name.from_words(@text, plain, [])
}

fn Name.has_last_word_in(self, words: [Text]) -> Bool {
  has_word(words, @words.last() else return false)
}

// A bank may put the initials last, as in "LEE A".
pub fn Name.has_surname_in(self, words: [Text]) -> Bool {
  has_word(words, @words.last_where(word => word.size > 1) else return false)
}

// Whether some text, such as a memo, has the whole of this name among its words.
pub fn Name.is_spelled_out_in(self, words: [Text]) -> Bool {
  if @words.is_empty() or not @words.all(word => word.size <= 1 or has_word(words, word)) {
    return false
  }

  // "OKAFOR, GRACE A" can do without its last letter, but "Troop 7" can't.
  @has_last_word_in(words)
    or @words.count(word => word.size > 1) > 1
    or @words.all(word => words.has(word))
}

// The same, but a name that has only common words, such as "The Giving Fund", is found too, if they
// come together and in order.
pub fn Name.is_mentioned_in(self, words: [Text]) -> Bool {
  if @words.size > 0 { return @is_spelled_out_in(words) }

  text = " {words.join(" ")} "
  text.contains(" {@key} ") or text.contains(" {@key}s ")
}

pub fn Name.is_anonymous(self) -> Bool {
  names_nobody(@words) or (@possessors.size > 0 and names_nobody(@without_possessives().words))
}

// "The Giving Fund" could be paying for anyone, so it counts as anonymous, but it has a name to
// write to.
pub fn Name.can_be_addressed(self) -> Bool {
  if @words.is_empty() { not words_in(@text).is_empty() } else { not @is_anonymous() }
}

fn names_nobody(words: [Text]) -> Bool {
  words.is_empty() or words.any(word => word is "anonymous" | "anon" | "unknown")
}

// The names without repeats, in the order that they first come.
pub fn without_repeats(names: [Name]) -> List<Name> {
  var seen = Set<Text>(), kept = List<Name>()
  for name in names {
    if seen.has(name.key) { continue }
    seen.add(name.key)
    kept.push(name)
  }

  kept
}

// Every full word of one name is in the other. A surname alone isn't enough, since a whole family
// shares it, so it needs the initial of the other's first name too.
fn is_variant(part: [Text], whole: [Text]) -> Bool {
  spelled_out = part.filter(word => word.size > 1)
  if not spelled_out.all(word => whole.any(other => is_misspelling(word, other))) { return false }
  if spelled_out.size > 1 or part == whole { return true }

  initial = part.first_where(word => word.size == 1) else return false
  first_name = whole.first_where(word => not has_word(spelled_out, word)) else return false
  first_name.starts_with(initial)
}

// A different ending usually makes a different person, as with Maria and Mario.
fn is_misspelling(a: Str, b: Str) -> Bool {
  is_same_word(a, b) and a.bytes.last() == b.bytes.last()
}

fn has_word(words: [Text], word: Str) -> Bool {
  word.size > 1 and words.any(other => is_same_word(word, other))
}

// Short words have to match exactly, or "Chen" would be taken for "Chan".
fn is_same_word(a: Str, b: Str) -> Bool {
  a == b or (min(a.size, b.size) >= 5 and is_one_slip_apart(a, b))
}

// A slip is one letter that's added, dropped or changed, or two that are swapped.
fn is_one_slip_apart(a: [u8], b: [u8]) -> Bool {
  shortest = min(a.size, b.size)
  var start = 0, end = 0
  while start < shortest and a[start] == b[start] { start += 1 }
  while start + end < shortest and a[a.size - 1 - end] == b[b.size - 1 - end] { end += 1 }

  (left_in_a, left_in_b) = (a.size - start - end, b.size - start - end)
  if left_in_a == 2 and left_in_b == 2 {
    return a[start] == b[start + 1] and a[start + 1] == b[start]
  }

  left_in_a <= 1 and left_in_b <= 1
}
