// Finds a promise, or someone to match, that the clues didn't lead to.
import text_search
import widgets/combobox
import ../desk
import ../rules/draft { Purpose }
import ../rules/names { Name }
import ../store
import ./show

const most_promises = 12

data Choice { purpose: Purpose, title: Text, detail: Text }

pub view SearchForOther() {
  var typed = ""

  fn pick(choice: Choice) {
    @typed = ""
    desk.pick(choice.purpose)
  }

  <combobox.Combobox
    aria-label="Find another promise or match"
    placeholder="Something else? Find a promise or a match by name"
    text={@typed}
    options={promises(@typed) + matches(@typed)}
    on.input={@typed = value}
    on.pick={pick(value)}
  >
    view row(choice) {
      <span>{choice.title}</span> <small class="muted">{choice.detail}</small>
    }
  </combobox.Combobox>
}

fn promises(typed: Str) -> List<Choice> {
  var found = desk.open_pledges.all.filter(
    it => text_search.contains(it.pledge.terms.donor.text, typed.trim())
  )
  found.truncate(most_promises)
  found.map(it => Choice {
    purpose: :pledge(it.id),
    title: "{it.pledge.terms.donor.text}’s promise",
    detail: "{show.sum(it.pledge.outstanding())} owed of {show.sum(it.pledge.terms.amount)}",
  })
}

// An employer may match someone who isn't in the book yet.
fn matches(typed: Str) -> List<Choice> {
  written = Name.of(typed) else return []
  known = store.names_with(typed).filter_map(text => Name.of(text))
  people = if known.is_empty() { [written] } else { known }
  people.map(name => Choice {
    purpose: :match_for(name),
    title: "A match for {name.text}",
    detail: "new money",
  })
}
