// Names as they come on checks and bank statements, and how alike two of them are.
import text_search
import unicode
import ./spacing

// Titles and the words that many organizations share. They say nothing about who is paying.
const common_words: List<Text> = [
  "mr", "mrs", "ms", "miss", "mx", "dr", "prof", "rev", "sir", "jr", "sr", "the", "and", "of",
  "for", "inc", "llc", "llp", "ltd", "plc", "co", "corp", "company", "family", "foundation", "fund",
  "trust", "charitable", "estate", "giving", "gift", "gifts", "matching", "program",
]

const suffix_words: List<Text> = ["jr", "sr", "ii", "iii", "iv"]

// `key` is the same however the name is capitalized, accented or punctuated. `words` are those of
// `all_words` that tell it from other names, and `memo_words` leaves out a suffix such as "III"
// too, since a memo is read past it. `possessors` has "lee" if the name is "Lee's Bakery".
pub type Name {
  pub readonly text: Text,
  pub readonly key: Text,
  pub readonly words: List<Text>,
  pub readonly memo_words: List<Text>,
  all_words: List<Text>,
  possessors: List<Text>,
}

// Returns none for a blank.
pub fn Name.of(written: Str) -> Name? {
  text = unicode.words(written).join(" ")
  if text.is_empty() { return none }

  Name.from_words(text, words_in(text), possessors_in(text))
}

fn Name.from_words(text: Str, all_words: [Text], possessors: [Text]) -> Name {
  key: Text = if all_words.is_empty() { text } else { all_words.join(" ") }
  words = all_words.filter(word => not common_words.has(word))
  Name { text, key, words, memo_words: without_suffixes(words), all_words, possessors }
}

pub Name is StandIn {
  fn stand_in(self) -> Text { @text }

  fn from_stand_in(take text: Text) -> Name? { Name.of(text) }
}

// The same however the name is spaced.
pub fn Name.letters(self) -> Text { @key.replace(" ", "") }

// The letters of the whole name, in each way that it's likely to be written: as it is, without its
// titles or initials, and with the surname at the other end.
pub fn Name.spellings(self) -> List<Text> {
  claim result.has(@letters())

  var shorter: List<List<Text>> = [@memo_words]
  if @all_words.find_where(it => @memo_words.has(it)) is some(first)
      and @all_words.find_last_where(it => @memo_words.has(it)) is some(last) {
    shorter.push(@all_words[first..=last])
  }

  full = @memo_words.filter(word => word.size > 1)
  if full.size > 1 {
    for at in [0, 1, full.size - 1] { shorter.push(full[at..] + full[..at]) }
  }

  var found: List<Text> = [@letters()]
  for words in shorter {
    // The "Li" of "Mr. Li" is inside too many other words.
    letters = words.join("")
    if letters.size > 2 and not found.has(letters) { found.push(letters) }
  }

  found
}

// The words of any text, in lower case and without accents. "O'Neil" is one word.
pub fn words_in(text: Str) -> List<Text> {
  written_words(text).map(word => word.replace("'", "")).filter(word => not word.is_empty())
}

// The words that are in the possessive, without their endings: "oneil" for "O'Neil's".
fn possessors_in(text: Str) -> List<Text> { written_words(text).filter_map(word => stem_of(word)) }

// The same words as `words_in` gives, but with none in the possessive.
pub fn plain_words_in(text: Str) -> List<Text> {
  plain = written_words(text).map(word => stem_of(word) else word.replace("'", ""))
  plain.filter(word => not word.is_empty())
}

fn stem_of(possessive: Str) -> Text? {
  // A closing quotation mark may follow.
  stem = (try possessive.trim_suffix("'").strip_suffix("'s")).replace("'", "")
  if stem.is_empty() { none } else { stem }
}

// These keep their apostrophes, made straight, and some may be empty.
fn written_words(text: Str) -> List<Text> {
  folded = text_search.fold(text).replace("’", "'")
  unicode.split_where(folded, c => not unicode.is_word_char(c) and c != '\'').map(part => "{part}")
}

// From the least alike to the most.
pub type Likeness = unlike | shared_word | shared_surname | variant | same

pub fn Name.likeness(self, other: Name) -> Likeness {
  claim (result == :same) == (@key == other.key)

  if @key == other.key { return :same }
  closest = @likeness_of_words(other)
  if closest == :variant and @differs_in_a_mark(other) { :shared_surname } else { closest }
}

// Whether these are two people who have one name but for a suffix or a middle initial.
pub fn Name.is_namesake_of(self, other: Name) -> Bool {
  @key != other.key and @likeness_of_words(other) == :variant and @differs_in_a_mark(other)
}

fn Name.likeness_of_words(self, other: Name) -> Likeness {
  claim result != :same

  if not @words.any(word => has_word(other.words, word)) { return :unlike }

  // "III" is among a name's words, but a payer can leave it out.
  closer(overlap(@words, other.words), overlap(@memo_words, other.memo_words))
}

// How alike two names are that have a word in common.
fn overlap(a: [Text], b: [Text]) -> Likeness {
  if is_variant(a, b) or is_variant(b, a) { return :variant }
  if has_last_word_in(a, b) or has_last_word_in(b, a) { :shared_surname } else { :shared_word }
}

fn without_suffixes(words: [Text]) -> List<Text> {
  if words.is_empty() {
    []
  } else {
    words[..1] + words[1..].filter(it => not suffix_words.has(it))
  }
}

fn Name.differs_in_a_mark(self, other: Name) -> Bool {
  (own, theirs) = (@suffixes(), other.suffixes())
  if own.size > 0 and theirs.size > 0 and not own.any(it => theirs.has(it)) { return true }
  @has_middle_initial_not_in(other) and other.has_middle_initial_not_in(self)
}

// A suffix comes after some of the name, so "Sr. Mary Roy" has none.
fn Name.suffixes(self) -> List<Text> {
  first = @all_words.find_where(word => @words.has(word)) else return []
  (@all_words[first + 1..] + @possessors).filter(word => suffix_words.has(word))
}

// A letter may stand for the other's first name, which is the word before its initial. So the M of
// "DE LUCA M" is in "Mia A. De Luca".
fn Name.has_middle_initial_not_in(self, other: Name) -> Bool {
  var left = List<Text>()
  for at, word in other.words {
    is_before_letter = other.words.get(at + 1)?.size == 1
    if word.size == 1 or (is_before_letter and not has_word(@words, word)) { left.push(word) }
  }

  for word in @words.filter(word => not has_word(other.words, word)) {
    stands_for = left.find_where(it => is_initial_of(word, it) or is_initial_of(it, word))
    if stands_for is some(at) {
      _ = left.remove(at)
    } else if @is_middle_initial(word) {
      return true
    }
  }

  false
}

fn is_initial_of(letter: Str, word: Str) -> Bool { letter.size == 1 and word.starts_with(letter) }

// A letter that comes first, or after a comma or an "and", is someone's first initial.
fn Name.is_middle_initial(self, word: Text) -> Bool {
  if word.size > 1 or word[0].is_digit() { return false }

  parts = unicode.split_where(@text.lower_ascii().replace(" and ", "&"), c => c is ',' | '&')
  openings = parts.filter_map(part => words_in(part).first_where(it => not common_words.has(it)))
  @words.count(it => it == word) > openings.count(it => it == word)
}

// Whether the two are very likely one donor, as "Dr. E. Whitfield" and "Eleanor Whitfield" are.
pub fn Name.is_like(self, other: Name) -> Bool { @likeness(other) is :same | :variant }

// Whether this is very likely the donor who goes by all of these.
pub fn Name.is_one_of(self, known_as: [Name]) -> Bool {
  claim result == @is_among(known_as)

  known_as.any(it => @is_like(it))
}

pub spec fn Name.is_among(self, known_as: [Name]) -> Bool {
  known_as.has(self) or any it in known_as { @is_like(it) }
}

// This payer's name with the spaces that `other` has, or none if that changes nothing. Its text
// stays as it was written, so it's for comparing, and not for saving.
pub fn Name.spaced_as(self, other: Name) -> Name? {
  respaced = Name.from_words(@text, try spacing.respace(@all_words, other.all_words), @possessors)

  // The end of "John Roy Jr" isn't the initials of "J. R. Roy Sr".
  if respaced.suffixes() != @suffixes() and @is_namesake_of(other) { none } else { respaced }
}

// This payer's name, spaced as in the first of these that's very likely theirs.
pub fn Name.spaced_as_one_of(self, known: [Name]) -> Name {
  for other in known {
    if @is_like(other) { break }
    if @spaced_as(other) is some(respaced) and respaced.is_like(other) { return respaced }
  }

  self
}

// Whether this payer is very likely `other`, however a bank has spaced the name.
pub fn Name.is_like_in_any_spacing(self, other: Name) -> Bool {
  @likeness_in_any_spacing(other) is :same | :variant
}

fn Name.likeness_in_any_spacing(self, other: Name) -> Likeness {
  claim if @key == other.key { result == :same }

  var closest = @likeness(other)
  if @spaced_as(other) is some(respaced) {
    closest = closer(closest, respaced.likeness(other))

    // "GIVINGFUND" is some of "The Giving Fund", though those words tell it from no other name.
    if respaced.words.is_empty() { closest = closer(closest, :shared_word) }
  }

  // A name such as "J.P.K. Ltd" has no word to share, but "JPK Holdings" has the whole of it.
  has_all = other.words.all(word => word.size <= 1) and other.is_mentioned_in(@all_words)
  if has_all { closer(closest, :shared_word) } else { closest }
}

fn closer(a: Likeness, b: Likeness) -> Likeness {
  if Int(b) > Int(a) { b } else { a }
}

// A payer's name is read both as it's written and without its possessives, since "Macy's" is MACYS,
// but "Lee's Bakery" is Lee's.
pub fn Name.likeness_as_payer(self, other: Name) -> Likeness {
  claim if @key == other.key { result == :same }

  as_written = @likeness_in_any_spacing(other)
  if @possessors.is_empty() { return as_written }
  closer(as_written, @without_possessives(except: other.words).likeness_in_any_spacing(other))
}

// Whether this payer is very likely `other`.
pub fn Name.pays_as(self, other: Name) -> Bool { @likeness_as_payer(other) is :same | :variant }

fn Name.without_possessives(self, except: [Text] = []) -> Name {
  plain = @all_words.map(word => {
    @possessors.first_where(it => word == "{it}s" and not except.has(word)) else word
  })

  Name.from_words(@text, plain, [])
}

// This payer's name without any word that has a digit, as a bank's reference does. It may have no
// words left, so it's for comparing, and not for saving.
pub fn Name.without_references(self) -> Name {
  kept = @all_words.filter(word => not word.bytes.any(byte => byte.is_digit()))
  Name { ..Name.from_words(@text, kept, @possessors), key: kept.join(" ") }
}

fn has_last_word_in(name: [Text], words: [Text]) -> Bool {
  has_word(words, name.last() else return false)
}

// The words of this name that some text has, but split or run together.
pub fn Name.respaced_in(self, words: [Text]) -> List<Text> {
  spacing.runs(words, @all_words).flat_map(run => run.words)
}

// A bank may put the initials last, as in "LEE A".
pub fn Name.has_surname_in(self, words: [Text]) -> Bool {
  surname = @memo_words.last_where(word => word.size > 1) else return false
  has_word(words, surname) or @respaced_in(words).has(surname)
}

pub fn Name.shares_a_surname_with(self, other: Name) -> Bool {
  @has_family_name_in(other.all_words) or other.has_family_name_in(@all_words)
}

// That of "HALE, BOB" is the word before its comma.
fn Name.has_family_name_in(self, words: [Text]) -> Bool {
  if @text.cut(',') is (before, some(_)) and Name.of(before) is some(family) {
    return family.has_surname_in(words)
  }

  @has_surname_in(words)
}

// Whether some text, such as a memo, has the whole of this name among its words.
pub fn Name.is_spelled_out_in(self, words: [Text]) -> Bool {
  last = @memo_words.last() else return false
  respaced = @respaced_in(words)
  if not @memo_words.all(word => word.size <= 1 or has_word(words, word) or respaced.has(word)) {
    return false
  }

  // "OKAFOR, GRACE A" can do without its last letter, but "Troop 7" can't.
  last.size > 1
    or @memo_words.count(word => word.size > 1) > 1
    or @memo_words.all(word => words.has(word) or respaced.has(word))
}

// The same, but a name that has only common words, such as "The Giving Fund", is found too, if they
// come together and in order.
pub fn Name.is_mentioned_in(self, words: [Text]) -> Bool {
  if @memo_words.size > 0 { return @is_spelled_out_in(words) }

  text = " {words.join(" ")}  {@respaced_in(words).join(" ")} "
  text.contains(" {@key} ") or text.contains(" {@key}s ")
}

pub fn Name.is_anonymous(self) -> Bool {
  names_nobody(@words) or (@possessors.size > 0 and names_nobody(@without_possessives().words))
}

// "The Giving Fund" could be paying for anyone, so it counts as anonymous, but it has a name to
// write to.
pub fn Name.can_be_addressed(self) -> Bool {
  if @words.is_empty() { not words_in(@text).is_empty() } else { not @is_anonymous() }
}

fn names_nobody(words: [Text]) -> Bool {
  words.is_empty() or words.any(word => word is "anonymous" | "anon" | "unknown")
}

// The names without repeats, in the order that they first come.
pub fn without_repeats(names: [Name]) -> List<Name> {
  claim every name in names { result.any(it => it.key == name.key) }

  var seen = Set<Text>(), kept = List<Name>()
  for name in names {
    if seen.has(name.key) { continue }
    seen.add(name.key)
    kept.push(name)
  }

  kept
}

// Every full word of one name is in the other. A surname alone isn't enough, since a whole family
// shares it, so it needs the initial of the other's first name too.
fn is_variant(part: [Text], whole: [Text]) -> Bool {
  spelled_out = part.filter(word => word.size > 1)
  if not spelled_out.all(word => whole.any(other => is_misspelling(word, other))) { return false }
  if spelled_out.size > 1 or part == whole { return true }

  initial = part.first_where(word => word.size == 1) else return false
  first_name = whole.first_where(word => not has_word(spelled_out, word)) else return false
  first_name.starts_with(initial)
}

// A different ending usually makes a different person, as with Maria and Mario.
fn is_misspelling(a: Str, b: Str) -> Bool {
  is_same_word(a, b) and a.bytes.last() == b.bytes.last()
}

fn has_word(words: [Text], word: Str) -> Bool {
  word.size > 1 and words.any(other => is_same_word(word, other))
}

// Short words have to match exactly, or "Chen" would be taken for "Chan".
fn is_same_word(a: Str, b: Str) -> Bool {
  if a == b { return true }

  // One slip can't change both ends, which quickly rules out most pairs.
  min(a.size, b.size) >= 5
    and (a[0] == b[0] or a[a.size - 1] == b[b.size - 1])
    and is_one_slip_apart(a, b)
}

// A slip is one letter that's added, dropped or changed, or two that are swapped.
fn is_one_slip_apart(a: [u8], b: [u8]) -> Bool {
  shortest = min(a.size, b.size)
  var start = 0, end = 0
  while start < shortest and a[start] == b[start] { start += 1 }
  while start + end < shortest and a[a.size - 1 - end] == b[b.size - 1 - end] { end += 1 }

  (left_in_a, left_in_b) = (a.size - start - end, b.size - start - end)
  if left_in_a == 2 and left_in_b == 2 {
    return a[start] == b[start + 1] and a[start + 1] == b[start]
  }

  left_in_a <= 1 and left_in_b <= 1
}
