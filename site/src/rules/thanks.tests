import ./helpers { check_from, name, paying, terms, tie, to_match }

fn known_ties() -> List<Tie> {
  [tie("Tom Reyes", :spouse, "Ann Lee"), tie("Bluebird Foundation", :foundation, "Ann Lee")]
}

fn usual(payer: Str, verdict: Verdict, ledger: Ledger) -> List<Text> {
  usual_names(check_from(payer, 50), verdict, ledger, known_ties()).map(it => it.text)
}

test "the donor, the payer and a spouse are each thanked once" {
  var ledger = Ledger()
  linked = paying([(ledger.add_pledge(terms("Ann Lee", 100)), 50)])
  expect usual("Bluebird Foundation", linked, ledger)
    == ["Ann Lee", "Bluebird Foundation", "Tom Reyes"]
  expect usual("LEE, A.", linked, ledger) == ["Ann Lee", "Tom Reyes"]
  expect usual("Tom Reyes", linked, ledger) == ["Ann Lee", "Tom Reyes"]
  expect usual("Bluebird Foundation", Verdict {}, ledger)
    == ["Ann Lee", "Bluebird Foundation", "Tom Reyes"]
  expect usual("Anonymous", Verdict {}, ledger) == []
}

test "one receipt that's shared by three people is still one receipt" {
  var ledger = Ledger()
  linked = paying([(ledger.add_pledge(terms("Ann Lee", 100)), 50)])
  id = ledger.add_receipt(check_from("Bluebird Foundation", 50))
  ledger.decide(id, Verdict {
    ..linked,
    to_thank: ["Tom Reyes", "Ann Lee", "Bluebird Foundation"].map(name),
  })

  roles = people(ledger, MainNames.of([]), false).map(it => (it.name.text, it.gifts[0].role))
  expect roles
    == [("Ann Lee", :kept_promise), ("Bluebird Foundation", :gave), ("Tom Reyes", :shared)]
  expect unthanked(ledger, MainNames.of([])) == Summary { receipts: 1, worth: 50 }
    and ledger.raised() == 100
}

test "someone who has been thanked isn't listed again when the verdict is given afresh" {
  var ledger = Ledger()
  id = ledger.add_receipt(check_from("Ann Lee", 50))
  ledger.decide(id, Verdict { to_thank: [name("Ann Lee")] })
  ledger.set_thanked(id, name("Ann Lee"), true)
  ledger.reopen(id)
  ledger.decide(id, Verdict { to_thank: [name("ANN LEE"), name("Tom Reyes")] })
  expect people(ledger, MainNames.of([]), false).map(it => it.name.text) == ["Tom Reyes"]
  expect people(ledger, MainNames.of([]), true).map(it => it.name.text) == ["ANN LEE"]
}

test "a payer whose name has only common words is thanked" {
  expect usual("The Giving Fund", Verdict {}, Ledger()) == ["The Giving Fund"]
}

test "a spouse whose name is nearly the donor's is thanked too" {
  married = [tie("Frances Lee", :spouse, "Francis Lee")]
  expect usual_names(check_from("Francis Lee", 50), Verdict {}, Ledger(), married)
    == [name("Francis Lee"), name("Frances Lee")]
}

const awkward_names: List<Text> = [
  "Francis Lee", "Frances Lee", "Mr. Lee", "Mrs. Lee", "Mr. John Roy", "Mrs. John Roy",
  "John Roy Jr", "The Giving Fund", "Bo Park",
]

test "two who are known to be tied are each thanked for their own part, however alike their names" {
  (donor, payer) = (each(awkward_names), each(awkward_names))
  if donor == payer { return }

  var ledger = Ledger()
  linked = paying([(ledger.add_pledge(terms(donor, 100)), 50)])
  (own, theirs) = (check_from(donor, 50), check_from(payer, 50))
  for (arrived, verdict, kind, expected) in [
    (own, Verdict {}, ties.Kind.spouse, (Role.gave, Role.shared)),
    (own, linked, ties.Kind.spouse, (Role.gave, Role.shared)),
    (theirs, linked, ties.Kind.spouse, (Role.kept_promise, Role.gave)),
    (theirs, linked, ties.Kind.relative, (Role.kept_promise, Role.gave)),
  ] {
    var decided = copy ledger
    to_thank = usual_names(arrived, verdict, ledger, [tie(payer, kind, donor)])
    decided.decide(decided.add_receipt(arrived), Verdict { ..verdict, to_thank })
    roles = Map.of(people(decided, MainNames.of([]), false), it => (it.name.text, it.gifts[0].role))
    expect roles.size == 2 and roles.get(donor) == expected.0 and roles.get(payer) == expected.1
  }
}

test "nobody without a name is thanked, whatever their part" {
  nameless = each("Anonymous", "ANON", "Unknown donor")
  var ledger = Ledger()
  own = ledger.add_pledge(terms(nameless, 100))
  matched = ledger.add_pledge(to_match("Acme", 100, nameless))
  new_match = Verdict { matches: [receipt.Match { employee: name(nameless), amount: 50 }] }
  for verdict in [paying([(own, 50)]), paying([(matched, 50)]), new_match, Verdict {}] {
    for kind in ties.Kind.all {
      known = [tie("Acme", kind, nameless)]
      expect usual_names(check_from("Acme", 50), verdict, ledger, known) == [name("Acme")]
    }
  }
}
