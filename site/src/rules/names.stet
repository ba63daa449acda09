// Names as they come on checks and bank statements. likeness.stet compares two of them, and
// mentions.stet finds one in a memo.
import unicode
import ./spacing
import ./words { has_word, is_misspelling, possessors_in, words_in }

part likeness, mentions

// Titles and the words that many organizations share. They say nothing about who is paying.
const common_words: List<Text> = [
  "mr", "mrs", "ms", "miss", "mx", "dr", "prof", "rev", "sir", "jr", "sr", "the", "and", "of",
  "for", "inc", "llc", "llp", "ltd", "plc", "co", "corp", "company", "family", "foundation", "fund",
  "trust", "charitable", "estate", "giving", "gift", "gifts", "matching", "program",
]

const suffix_words: List<Text> = ["jr", "sr", "ii", "iii", "iv"]

// `key` is the same however the name is capitalized, accented or punctuated. `words` are those of
// `all_words` that tell it from other names, and `memo_words` leaves out a suffix such as "III"
// too, since a memo is read past it. `possessors` has "lee" if the name is "Lee's Bakery".
pub type Name {
  pub readonly text: Text,
  pub readonly key: Text,
  pub readonly words: List<Text>,
  pub readonly memo_words: List<Text>,
  all_words: List<Text>,
  possessors: List<Text>,
}

// Returns none for a blank.
pub fn Name.of(written: Str) -> Name? {
  text = unicode.words(written).join(" ")
  if text.is_empty() { return none }

  Name.from_words(text, words_in(text), possessors_in(text))
}

fn Name.from_words(text: Str, all_words: [Text], possessors: [Text]) -> Name {
  key: Text = if all_words.is_empty() { text } else { all_words.join(" ") }
  words = all_words.filter(word => not common_words.has(word))
  Name { text, key, words, memo_words: without_suffixes(words), all_words, possessors }
}

fn without_suffixes(words: [Text]) -> List<Text> {
  if words.is_empty() {
    []
  } else {
    words[..1] + words[1..].filter(it => not suffix_words.has(it))
  }
}

pub Name is StandIn {
  fn stand_in(self) -> Text { @text }

  fn from_stand_in(take text: Text) -> Name? { Name.of(text) }
}

// The same however the name is spaced.
pub fn Name.letters(self) -> Text { @key.replace(" ", "") }

fn Name.without_possessives(self, except: [Text] = []) -> Name {
  plain = @all_words.map(word => {
    @possessors.first_where(it => word == "{it}s" and not except.has(word)) else word
  })

  Name.from_words(@text, plain, [])
}

// This payer's name without any word that has a digit, as a bank's reference does. It may have no
// words left, so it's for comparing, and not for saving.
pub fn Name.without_references(self) -> Name {
  kept = @all_words.filter(word => not word.bytes.any(byte => byte.is_digit()))
  Name { ..Name.from_words(@text, kept, @possessors), key: kept.join(" ") }
}

pub fn Name.is_anonymous(self) -> Bool {
  names_nobody(@words) or (@possessors.size > 0 and names_nobody(@without_possessives().words))
}

// "The Giving Fund" could be paying for anyone, so it counts as anonymous, but it has a name to
// write to.
pub fn Name.can_be_addressed(self) -> Bool {
  if @words.is_empty() { not words_in(@text).is_empty() } else { not @is_anonymous() }
}

fn names_nobody(words: [Text]) -> Bool {
  words.is_empty() or words.any(word => word is "anonymous" | "anon" | "unknown")
}

// The names without repeats, in the order that they first come.
pub fn without_repeats(names: [Name]) -> List<Name> {
  claim every name in names { result.any(it => it.key == name.key) }

  var seen = Set<Text>(), kept = List<Name>()
  for name in names {
    if seen.has(name.key) { continue }
    seen.add(name.key)
    kept.push(name)
  }

  kept
}
