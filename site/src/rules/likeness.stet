// How alike two names are. To ask "is this the same person?", go by where the names came from:
//
// - Both are the officer's, as on pledges, ties and links: `a.is_like(b)`.
// - One is from a statement or a report: `payer.pays_as(known)`.
// - The answer merges or drops one of them, as in a list to thank: a guess could lose someone, so
//   compare each `key`, or ask `MainNames.have_one_main_name` in ties.stet.
// - One is somewhere in a memo: see mentions.stet.
//
// Nothing in this file knows of Ties. To count someone's noted names too, get them from
// `ties.all_names`, and ask of each. names.tests has a table of how the answers differ.
part of names

// Whether the two are very likely one donor, as "Dr. E. Whitfield" and "Eleanor Whitfield" are.
pub fn Name.is_like(self, other: Name) -> Bool { @likeness(other) is :same | :variant }

// Whether this `is_like` any of the names that one donor goes by.
pub fn Name.is_like_one_of(self, known_as: [Name]) -> Bool {
  claim result == @is_among(known_as)

  known_as.any(it => @is_like(it))
}

// The same, for a claim.
pub spec fn Name.is_among(self, known_as: [Name]) -> Bool {
  known_as.has(self) or any it in known_as { @is_like(it) }
}

// Whether this payer `is_like` the other, once it's spaced as that is and read past a possessive.
// So "J O NEIL" pays as John O'Neil, and "Ann Lee's Fund" as Ann Lee. The payer has to come first.
pub fn Name.pays_as(self, other: Name) -> Bool { @likeness_as_payer(other) is :same | :variant }

// Like `pays_as`, but it doesn't read past a possessive. It's for asking whether someone is on a
// list of people already, where Ann Lee's Fund isn't Ann Lee herself.
pub fn Name.is_like_in_any_spacing(self, other: Name) -> Bool {
  @likeness_in_any_spacing(other) is :same | :variant
}

// From the least alike to the most.
pub type Likeness = unlike | shared_word | shared_surname | variant | same

pub fn Name.likeness(self, other: Name) -> Likeness {
  claim (result == :same) == (@key == other.key)

  if @key == other.key { return :same }
  closest = @likeness_of_words(other)
  if closest == :variant and @differs_in_a_mark(other) { :shared_surname } else { closest }
}

// Whether these are two people who have one name but for a suffix or a middle initial.
pub fn Name.is_namesake_of(self, other: Name) -> Bool {
  @key != other.key and @likeness_of_words(other) == :variant and @differs_in_a_mark(other)
}

fn Name.likeness_of_words(self, other: Name) -> Likeness {
  claim result != :same

  if not @words.any(word => has_word(other.words, word)) { return :unlike }

  // "III" is among a name's words, but a payer can leave it out.
  closer(overlap(@words, other.words), overlap(@memo_words, other.memo_words))
}

// How alike two names are that have a word in common.
fn overlap(a: [Text], b: [Text]) -> Likeness {
  if is_variant(a, b) or is_variant(b, a) { return :variant }
  if has_last_word_in(a, b) or has_last_word_in(b, a) { :shared_surname } else { :shared_word }
}

// Every full word of one name is in the other. A surname alone isn't enough, since a whole family
// shares it, so it needs the initial of the other's first name too.
fn is_variant(part: [Text], whole: [Text]) -> Bool {
  spelled_out = part.filter(word => word.size > 1)
  if not spelled_out.all(word => whole.any(other => is_misspelling(word, other))) { return false }
  if spelled_out.size > 1 or part == whole { return true }

  initial = part.first_where(word => word.size == 1) else return false
  first_name = whole.first_where(word => not has_word(spelled_out, word)) else return false
  first_name.starts_with(initial)
}

fn has_last_word_in(name: [Text], words: [Text]) -> Bool {
  has_word(words, name.last() else return false)
}

fn Name.differs_in_a_mark(self, other: Name) -> Bool {
  (own, theirs) = (@suffixes(), other.suffixes())
  if own.size > 0 and theirs.size > 0 and not own.any(it => theirs.has(it)) { return true }
  @has_middle_initial_not_in(other) and other.has_middle_initial_not_in(self)
}

// A suffix comes after some of the name, so "Sr. Mary Roy" has none.
fn Name.suffixes(self) -> List<Text> {
  first = @all_words.find_where(word => @words.has(word)) else return []
  (@all_words[first + 1..] + @possessors).filter(word => suffix_words.has(word))
}

// A letter may stand for the other's first name, which is the word before its initial. So the M of
// "DE LUCA M" is in "Mia A. De Luca".
fn Name.has_middle_initial_not_in(self, other: Name) -> Bool {
  var left = List<Text>()
  for at, word in other.words {
    is_before_letter = other.words.get(at + 1)?.size == 1
    if word.size == 1 or (is_before_letter and not has_word(@words, word)) { left.push(word) }
  }

  for word in @words.filter(word => not has_word(other.words, word)) {
    stands_for = left.find_where(it => is_initial_of(word, it) or is_initial_of(it, word))
    if stands_for is some(at) {
      _ = left.remove(at)
    } else if @is_middle_initial(word) {
      return true
    }
  }

  false
}

fn is_initial_of(letter: Str, word: Str) -> Bool { letter.size == 1 and word.starts_with(letter) }

// A letter that comes first, or after a comma or an "and", is someone's first initial.
fn Name.is_middle_initial(self, word: Text) -> Bool {
  if word.size > 1 or word[0].is_digit() { return false }

  parts = unicode.split_where(@text.lower_ascii().replace(" and ", "&"), c => c is ',' | '&')
  openings = parts.filter_map(part => words_in(part).first_where(it => not common_words.has(it)))
  @words.count(it => it == word) > openings.count(it => it == word)
}

// This payer's name with the spaces that `other` has, or none if that changes nothing. Its text
// stays as it was written, so it's for comparing, and not for saving.
pub fn Name.spaced_as(self, other: Name) -> Name? {
  respaced = Name.from_words(@text, try spacing.respace(@all_words, other.all_words), @possessors)

  // The end of "John Roy Jr" isn't the initials of "J. R. Roy Sr".
  if respaced.suffixes() != @suffixes() and @is_namesake_of(other) { none } else { respaced }
}

// This payer's name, spaced as in the first of these that's very likely theirs.
pub fn Name.spaced_as_one_of(self, known: [Name]) -> Name {
  for other in known {
    if @is_like(other) { break }
    if @spaced_as(other) is some(respaced) and respaced.is_like(other) { return respaced }
  }

  self
}

fn Name.likeness_in_any_spacing(self, other: Name) -> Likeness {
  claim if @key == other.key { result == :same }

  var closest = @likeness(other)
  if @spaced_as(other) is some(respaced) {
    closest = closer(closest, respaced.likeness(other))

    // "GIVINGFUND" is some of "The Giving Fund", though those words tell it from no other name.
    if respaced.words.is_empty() { closest = closer(closest, :shared_word) }
  }

  // A name such as "J.P.K. Ltd" has no word to share, but "JPK Holdings" has the whole of it.
  has_all = other.words.all(word => word.size <= 1) and other.is_mentioned_in(@all_words)
  if has_all { closer(closest, :shared_word) } else { closest }
}

fn closer(a: Likeness, b: Likeness) -> Likeness {
  if Int(b) > Int(a) { b } else { a }
}

// A payer's name is read both as it's written and without its possessives, since "Macy's" is MACYS,
// but "Lee's Bakery" is Lee's.
pub fn Name.likeness_as_payer(self, other: Name) -> Likeness {
  claim if @key == other.key { result == :same }

  as_written = @likeness_in_any_spacing(other)
  if @possessors.is_empty() { return as_written }
  closer(as_written, @without_possessives(except: other.words).likeness_in_any_spacing(other))
}

pub fn Name.shares_a_surname_with(self, other: Name) -> Bool {
  @has_family_name_in(other.all_words) or other.has_family_name_in(@all_words)
}

// That of "HALE, BOB" is the word before its comma.
fn Name.has_family_name_in(self, words: [Text]) -> Bool {
  if @text.cut(',') is (before, some(_)) and Name.of(before) is some(family) {
    return family.has_surname_in(words)
  }

  @has_surname_in(words)
}
