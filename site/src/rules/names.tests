import ./helpers { name, tie }
import ./ties { MainNames }

fn likeness(a: Str, b: Str) -> Likeness { name(a).likeness(name(b)) }

test "capitals, accents, spaces and punctuation don't make another name" {
  expect likeness("José O'Neil", "  JOSE   ONEIL. ") == :same
  expect name("  José \t O'Neil ").text == "José O'Neil"
  expect Name.of(" \t") is none
}

test "titles, initials, order and one slip make a variant" {
  written = each(
    "Dr. Eleanor Whitfield",
    "E. Whitfield",
    "WHITFIELD, ELEANOR M",
    "Eleanor Whitfeild",
    "Eleanor Whitfild",
    "James & Eleanor Whitfield",
  )
  expect likeness(written, "Eleanor Whitfield") == :variant
}

test "a relative or a family's foundation only shares the surname" {
  expect likeness("James Whitfield", "Eleanor Whitfield") == :shared_surname
  expect likeness("J. Whitfield", "Eleanor Whitfield") == :shared_surname
  expect likeness("The Whitfield Family Foundation", "Eleanor Whitfield") == :shared_surname
  expect likeness("Eleanor Park", "Eleanor Whitfield") == :shared_word
}

test "common words, initials and short look-alikes aren't a likeness" {
  expect likeness("Park Family Foundation", "Whitfield Family Foundation") == :unlike
  expect likeness("E. Park", "E. Whitfield") == :unlike
  expect likeness("Mei Chen", "Li Chan") == :unlike
}

test "a name is found in a memo" {
  memo = words_in("Recommended by Grace Okafor/pledge")
  expect name("Mrs. Grace A. Okafor").is_spelled_out_in(memo)
  expect not name("Ben Okafor").is_spelled_out_in(memo) and name("Ben Okafor").has_surname_in(memo)
  expect not name("The Fund").is_spelled_out_in(memo)
}

test "a name's last letter can be left out only if two full words remain" {
  expect name("OKAFOR, GRACE A").is_spelled_out_in(words_in("for Grace Okafor"))
  expect name("Troop 7").is_spelled_out_in(words_in("for Troop 7"))
  expect not name("Troop 7").is_spelled_out_in(words_in("for Troop 9"))
}

test "a payer with no name of their own is anonymous" {
  expect name("Anonymous donor").is_anonymous() and name("???").is_anonymous()
  expect not name("李明").is_anonymous() and not name("Ann Onymous").is_anonymous()
}

test "likeness is the same from either side" (a: Text, b: Text) {
  if Name.of(a) is some(first) and Name.of(b) is some(second) {
    expect first.likeness(second) == second.likeness(first)
    expect Name.of(first.text) == first
  }
}

test "relatives with similar first names aren't taken for one person" {
  expect likeness("Maria Lopez", "Mario Lopez") == :shared_surname
  expect likeness("James Whitfield", "Eleanor J. Whitfield") == :shared_surname
  expect likeness("J. Whitfield", "Eleanor J. Whitfield") == :shared_surname
  expect likeness("WHITFIELD E J", "Eleanor Whitfield") == :variant
  expect likeness("Olga Ivanova", "Pavel Ivanov") == :shared_surname
}

// Which of the ways of asking take these two for one person.
fn who_agrees(written: Str, known: Str) -> Text {
  (a, b) = (name(written), name(known))
  known_ties = [tie("Nan Moss", :other_name, "Ann Lee"), tie("Mrs. John Roy", :spouse, "John Roy")]
  answers = [
    ("like", a.is_like(b)),
    ("spacing", a.is_like_in_any_spacing(b)),
    ("pays", a.pays_as(b)),
    ("payer", ties.are_one_payer(known_ties, a, b)),
    ("main", MainNames.of(known_ties).have_one_main_name(a, b)),
  ]

  answers.filter(it => it.1).map(it => it.0).join(" ")
}

test who_agrees {
  "ANN LEE.", "Ann Lee"       => "like spacing pays payer main"
  "A. Lee", "Ann Lee"         => "like spacing pays payer"
  "Mrs. John Roy", "John Roy" => "like spacing pays"
  "J O NEIL", "John O'Neil"   => "spacing pays payer"
  "Ann Lee's Fund", "Ann Lee" => "pays payer"
  "Ann Lee", "Ann Lee's Fund" => "payer"
  "Nan Moss", "Ann Lee"       => "payer main"
  "Amy Lee", "Ann Lee"        => ""
}
