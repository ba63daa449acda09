// The people to thank. No sum is shown for a person, since a shared gift would be in several.
import avatar { Avatar }
import icons { Icon }
import locale
import ../rules/thanks { Gift, Person }
import ../store
import ./download { DownloadButton }
import ./letter { LetterDialog }
import ./show

pub view ThanksScreen() {
  var shows_thanked = false

  live people = if @shows_thanked {
    thanks.people(store.ledger, store.main_names, true)
  } else {
    store.to_thank
  }

  <section class="screen" tabindex="-1">
    <header>
      <hgroup><h2>"Whom to thank"</h2><p id="thanks-summary">{summary()}</p></hgroup>
      <div class="segmented" role="group" aria-label="Show">
        <button aria-pressed={not @shows_thanked} on.click={@shows_thanked = false}>
          "To thank"
        </button>
        <button aria-pressed={@shows_thanked} on.click={@shows_thanked = true}>"Thanked"</button>
      </div>
      <DownloadButton disabled={@people.is_empty()} on.click={download_people(@shows_thanked)}/>
    </header>
    <div class="people" key={@shows_thanked}>
      for person in @people key person.name.key {
        <Card person={person} is_thanked={@shows_thanked}/>
      }
    </div>
    if @people.is_empty() {
      <p class="nothing">
        if @shows_thanked {
          "Nobody has been thanked yet."
        } else {
          "Each verdict puts its people here."
        }
      </p>
    }
  </section>
}

fn summary() -> Text {
  left = thanks.unthanked(store.ledger, store.main_names)
  if left.receipts == 0 { return "Nobody is waiting to be thanked." }

  people = store.to_thank.size.with_noun("person", "people")
  receipts = left.receipts.with_noun("receipt", "receipts")
  "{people} to thank for {receipts} worth {show.sum(left.worth)}. A shared gift counts once."
}

view Card(person: Person, is_thanked: Bool) {
  var is_writing = false
  live name = person.name.text

  <article class="sheet">
    <header><Avatar name={@name}/><h3>{@name}</h3></header>
    <ul>
      for gift in person.gifts {
        <li>
          <span>{deed(gift)}</span>
          <small>
            {show.date(gift.receipt.date)}
            if not gift.others.is_empty() { " · shared with {others(gift)}" }
          </small>
        </li>
      }
    </ul>
    <footer>
      if is_thanked {
        <button
          class="small ghost"
          aria-label="Put back {@name}"
          on.click={set_thanked(person, false)}
        >
          "Put back on the list"
        </button>
      } else {
        <button class="small" aria-label="Write to {@name}" on.click={@is_writing = true}>
          <Icon name={icons.mail}/>"Write"
        </button>
        <button
          class="small"
          aria-label="Mark {@name} as thanked"
          on.click={set_thanked(person, true)}
        >
          <Icon name={icons.check}/>"Mark as thanked"
        </button>
      }
    </footer>
    if @is_writing {
      <LetterDialog
        key={person.gifts.size}
        title="Thanks to {@name}"
        wording={note(person)}
        done_label="Mark as thanked"
        on.done={set_thanked(person, true)}
        on.close={@is_writing = false}
      />
    }
  </article>
}

fn set_thanked(person: Person, is_thanked: Bool) {
  done = if is_thanked {
    "Thanked {person.name.text}"
  } else {
    "{person.name.text} is back on the list"
  }

  store.change(done, book => {
    for gift in person.gifts { book.set_thanked(gift.id, person.name, is_thanked) }
  })
}

fn others(gift: Gift) -> Text { locale.list(gift.others.map(it => it.text)) }

fn deed(gift: Gift) -> Text {
  (sum, payer) = (show.sum(gift.receipt.amount), gift.receipt.payer.text)
  match gift.role {
    :gave => "Sent {sum}"
    :kept_promise => "Promise paid out of {sum} from {payer}"
    :was_matched => "Gift matched out of {sum} from {payer}"
    :shared => "Had a hand in {sum} from {payer}"
  }
}

fn note(person: Person) -> Text {
  lines = person.gifts.map(gift => thanks_for(gift)).join(" ")
  "Dear {person.name.text},\n\n{lines}\n\nIt means a great deal to our appeal, “{store.appeal.title}”."
}

// Only the payer is told the amount, which may include other people's gifts.
fn thanks_for(gift: Gift) -> Text {
  (day, payer) = (locale.date(gift.receipt.date), gift.receipt.payer.text)
  match gift.role {
    :gave => "Thank you for the {show.sum(gift.receipt.amount)} that reached us on {day}."
    :kept_promise => "Thank you for the payment on your pledge, which reached us on {day}."
    :was_matched => "Thanks to you, a matching gift from {payer} reached us on {day}."
    :shared => "Thank you for your part in the gift from {payer}, which reached us on {day}."
  }
}

fn download_people(is_thanked: Bool) {
  rows = thanks.lines(store.ledger, store.main_names, is_thanked).map(line => {
    gift = line.gift
    amount = if line.amount is some(it) { "{it}" } else { "" }
    cells: List<Text> = [line.name.text, deed(gift), "{gift.receipt.date}", others(gift), amount]
    cells
  })

  headings: List<Text> = ["Name", "For", "Date", "Shared with", "Amount (once per receipt)"]
  download.save_sheet(if is_thanked { "thanked" } else { "to-thank" }, headings, rows)
}
