// Finds where a bank has split a name's words, or run them together.

// The words of some text from `start` up to `end` have just the letters of `words`, which are
// neighbors in a name.
pub data Run { start: Size, end: Size, words: List<Text> }

// Each run that the text spaces otherwise than the name does. They may overlap.
pub fn runs(text: [Text], name: [Text]) -> List<Run> {
  var found = List<Run>()
  for start, word in text {
    if word.is_empty() { continue }
    letter = word[0]
    for from, own in name {
      // This is asked of every donor for every waiting receipt, and nearly all end here.
      if own.is_empty() or own[0] != letter { continue }
      if not word.starts_with(own) and not own.starts_with(word) { continue }
      (in_text, in_name) = longest_run(text[start..], name[from..])
      (end, words) = (start + in_text, name[from..from + in_name])
      if text[start..end] != words { found.push(Run { start, end, words }) }
    }
  }

  found
}

// The most words from the start of each that have the same letters, and end together.
fn longest_run(a: [Text], b: [Text]) -> (Size, Size) {
  var longest: (Size, Size) = (0, 0)
  var word_a: Size = 0, word_b: Size = 0, letter_a = 0, letter_b = 0
  while word_a < a.size and word_b < b.size {
    letter = a[word_a].bytes.get(letter_a) else break
    if b[word_b].bytes.get(letter_b) != letter { break }
    letter_a += 1
    letter_b += 1
    if letter_a == a[word_a].size { (word_a, letter_a) = (word_a + 1, 0) }
    if letter_b == b[word_b].size { (word_b, letter_b) = (word_b + 1, 0) }
    if letter_a == 0 and letter_b == 0 { longest = (word_a, word_b) }
  }

  longest
}

// The text as the name would space it, or none if it's spaced that way already. Of two runs that
// overlap the longer wins, so "J O NEIL" is "J ONEIL" to Jo O'Neil, and not "JO NEIL".
pub fn respace(text: [Text], name: [Text]) -> List<Text>? {
  found = runs(text, name)
  if found.is_empty() { return none }

  var chosen = List<Run>()
  for run in found.sorted_by(it => -it.words.join("").size) {
    if chosen.all(it => it.end <= run.start or run.end <= it.start) { chosen.push(run) }
  }

  var words = List<Text>(), done: Size = 0
  for run in chosen.sorted_by(it => it.start) {
    words += text[done..run.start] + run.words
    done = run.end
  }

  words + text[done..]
}
