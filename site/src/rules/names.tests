import ./helpers { name }

fn likeness(a: Str, b: Str) -> Likeness { name(a).likeness(name(b)) }

test "capitals, accents, spaces and punctuation don't make another name" {
  expect likeness("José O'Neil", "  JOSE   ONEIL. ") == :same
  expect name("  José \t O'Neil ").text == "José O'Neil"
  expect Name.of(" \t") is none
}

test "titles, initials, order and one slip make a variant" {
  written = each(
    "Dr. Eleanor Whitfield",
    "E. Whitfield",
    "WHITFIELD, ELEANOR M",
    "Eleanor Whitfeild",
    "Eleanor Whitfild",
    "James & Eleanor Whitfield",
  )
  expect likeness(written, "Eleanor Whitfield") == :variant
}

test "a relative or a family's foundation only shares the surname" {
  expect likeness("James Whitfield", "Eleanor Whitfield") == :shared_surname
  expect likeness("J. Whitfield", "Eleanor Whitfield") == :shared_surname
  expect likeness("The Whitfield Family Foundation", "Eleanor Whitfield") == :shared_surname
  expect likeness("Eleanor Park", "Eleanor Whitfield") == :shared_word
}

test "common words, initials and short look-alikes aren't a likeness" {
  expect likeness("Park Family Foundation", "Whitfield Family Foundation") == :unlike
  expect likeness("E. Park", "E. Whitfield") == :unlike
  expect likeness("Mei Chen", "Li Chan") == :unlike
}

test "a name is found in a memo" {
  memo = words_in("Recommended by Grace Okafor/pledge")
  expect name("Mrs. Grace A. Okafor").is_spelled_out_in(memo)
  expect not name("Ben Okafor").is_spelled_out_in(memo) and name("Ben Okafor").has_surname_in(memo)
  expect not name("The Fund").is_spelled_out_in(memo)
}

test "a name's last letter can be left out only if two full words remain" {
  expect name("OKAFOR, GRACE A").is_spelled_out_in(words_in("for Grace Okafor"))
  expect name("Troop 7").is_spelled_out_in(words_in("for Troop 7"))
  expect not name("Troop 7").is_spelled_out_in(words_in("for Troop 9"))
}

test "a payer with no name of their own is anonymous" {
  expect name("Anonymous donor").is_anonymous() and name("???").is_anonymous()
  expect not name("李明").is_anonymous() and not name("Ann Onymous").is_anonymous()
}

test "likeness is the same from either side" (a: Text, b: Text) {
  if Name.of(a) is some(first) and Name.of(b) is some(second) {
    expect first.likeness(second) == second.likeness(first)
    expect Name.of(first.text) == first
  }
}

test "relatives with similar first names aren't taken for one person" {
  expect likeness("Maria Lopez", "Mario Lopez") == :shared_surname
  expect likeness("James Whitfield", "Eleanor J. Whitfield") == :shared_surname
  expect likeness("J. Whitfield", "Eleanor J. Whitfield") == :shared_surname
  expect likeness("WHITFIELD E J", "Eleanor Whitfield") == :variant
  expect likeness("Olga Ivanova", "Pavel Ivanov") == :shared_surname
}
