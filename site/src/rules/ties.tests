import ./helpers { name, tie }

const cast: List<Text> = [
  "Ann Lee",
  "Tom Reyes",
  "Bluebird Foundation",
  "Acme",
  "Gus Pike",
  "Di Fox",
]

type Who = Int where 0 <= it <= 5
type Drawn = List<(Who, Kind, Who)> where it.size <= 5

fn ties_of(drawn: [(Who, Kind, Who)]) -> List<Tie> {
  between_two = drawn.filter(it => it.0 != it.2)
  between_two.map(((payer, kind, donor)) => tie(cast[payer], kind, cast[donor]))
}

fn connection(known: [Tie], payer: Str, donor: Str) -> Connection? {
  connections(known, name(donor)).first_where(it => it.name.text == payer)
}

// An employer may match a spouse's gift, but a spouse doesn't pay for the employer's promise.
test "employers aside, one might pay for another just when the other might pay for them" (
  drawn: Drawn,
) {
  known = ties_of(drawn).filter(it => it.kind != :employer)
  for a in cast {
    for b in cast {
      expect (connection(known, a, b) is none) == (connection(known, b, a) is none)
    }
  }
}

test "another name for someone is connected with everyone that they are" (drawn: Drawn, who: Who) {
  known = ties_of(drawn) + [tie("Nan Moss", :other_name, cast[who])]
  for other in cast.filter(it => it != cast[who]) {
    as_payer = connection(known, cast[who], other)
    expect (connection(known, "Nan Moss", other) is none) == (as_payer is none)
    expect (connection(known, other, "Nan Moss") is none)
      == (connection(known, other, cast[who]) is none)
  }

  expect Set.of(employees(known, name("Nan Moss"))) == Set.of(employees(known, name(cast[who])))
  expect Set.of(owners(known, name("Nan Moss"))) == Set.of(owners(known, name(cast[who])))
}

test "two have one main name just when notes of other names lead from one to the other" (
  drawn: Drawn,
) {
  known = ties_of(drawn)
  main = MainNames.of(known)
  for a in cast.map(name) {
    for b in cast.map(name) {
      expect main.have_one_main_name(a, b) == all_names(known, a).has(b)
    }
  }
}

test "sharing an initial, or going by Anonymous, doesn't give two people one main name" {
  main = MainNames.of([
    tie("A. Lee", :other_name, "Ann Lee"),
    tie("Bo Park", :other_name, "Anonymous"),
    tie("Cy Wu", :other_name, "Anonymous"),
  ])

  expect ["A. Lee", "Amy Lee", "Bo Park", "Cy Wu"].map(it => main.name_for(name(it)).text)
    == ["Ann Lee", "Amy Lee", "Bo Park", "Cy Wu"]
}
