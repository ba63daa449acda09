// Finds a name in other text, such as a memo. To ask whether the text names someone, start with
// `is_mentioned_in`. It reads past a suffix or a middle initial, so it doesn't tell father from
// son.
part of names

// The words of this name that some text has, but split or run together.
pub fn Name.respaced_in(self, words: [Text]) -> List<Text> {
  spacing.runs(words, @all_words).flat_map(run => run.words)
}

// A bank may put the initials last, as in "LEE A".
pub fn Name.has_surname_in(self, words: [Text]) -> Bool {
  surname = @memo_words.last_where(word => word.size > 1) else return false
  has_word(words, surname) or @respaced_in(words).has(surname)
}

// Whether some text, such as a memo, has the whole of this name among its words.
pub fn Name.is_spelled_out_in(self, words: [Text]) -> Bool {
  last = @memo_words.last() else return false
  respaced = @respaced_in(words)
  if not @memo_words.all(word => word.size <= 1 or has_word(words, word) or respaced.has(word)) {
    return false
  }

  // "OKAFOR, GRACE A" can do without its last letter, but "Troop 7" can't.
  last.size > 1
    or @memo_words.count(word => word.size > 1) > 1
    or @memo_words.all(word => words.has(word) or respaced.has(word))
}

// The same, but a name that has only common words, such as "The Giving Fund", is found too, if they
// come together and in order.
pub fn Name.is_mentioned_in(self, words: [Text]) -> Bool {
  if @memo_words.size > 0 { return @is_spelled_out_in(words) }

  text = " {words.join(" ")}  {@respaced_in(words).join(" ")} "
  text.contains(" {@key} ") or text.contains(" {@key}s ")
}

// The letters of the whole name, in each way that it's likely to be written: as it is, without its
// titles or initials, and with the surname at the other end.
pub fn Name.spellings(self) -> List<Text> {
  claim result.has(@letters())

  var shorter: List<List<Text>> = [@memo_words]
  if @all_words.find_where(it => @memo_words.has(it)) is some(first)
      and @all_words.find_last_where(it => @memo_words.has(it)) is some(last) {
    shorter.push(@all_words[first..=last])
  }

  full = @memo_words.filter(word => word.size > 1)
  if full.size > 1 {
    for at in [0, 1, full.size - 1] { shorter.push(full[at..] + full[..at]) }
  }

  var found: List<Text> = [@letters()]
  for words in shorter {
    // The "Li" of "Mr. Li" is inside too many other words.
    letters = words.join("")
    if letters.size > 2 and not found.has(letters) { found.push(letters) }
  }

  found
}
