// The known relationships, by which a receipt in one name is traced to a promise in another.
import icons { Icon }
import ../rules/names { Name }
import ../rules/ties { Kind, Tie }
import ../store
import ./fields { NameField }

pub view TiesScreen() {
  <section class="screen" tabindex="-1">
    <header>
      <hgroup>
        <h2>"Who pays for whom"</h2>
        <p>
          "A receipt in either name is shown beside the other’s promises, and holds back their reminders."
        </p>
      </hgroup>
    </header>
    <TieForm/>
    <ul>
      for tie in store.ties.sorted_by(it => it.donor.key) key tie { <Row tie={tie}/> }
    </ul>
    if store.ties.is_empty() {
      <p class="nothing">"Add the spouses, foundations and employers that you know of."</p>
    }
  </section>
}

view Row(tie: Tie) {
  <li>
    <Icon name={icon_for(tie.kind)}/>
    <span><b>{tie.payer.text}</b>" is "<b>{tie.donor.text}</b>"’s {tie.kind.label}"</span>
    <button
      class="ghost icon small"
      aria-label="Forget that {tie.sentence()}"
      on.click={forget(tie)}
    >
      <Icon name={icons.x}/>
    </button>
  </li>
}

fn forget(tie: Tie) {
  store.change("Forgot that {tie.sentence()}", book => book.ties.retain(it => it != tie))
}

fn icon_for(kind: Kind) -> icons.Drawing {
  match kind {
    :spouse => icons.heart
    :relative => icons.users
    :foundation | :advised_fund => icons.landmark
    :business | :employer => icons.briefcase
    :other_name => icons.pen_line
  }
}

view TieForm() {
  var payer = ""
  var donor = ""
  var kind = Kind.spouse
  var problem = ""

  fn submit() {
    tie = Tie {
      payer: Name.of(@payer) else return complain("Fill in both names."),
      kind: @kind,
      donor: Name.of(@donor) else return complain("Fill in both names."),
    }

    if tie.payer.key == tie.donor.key { return complain("Those are the same name.") }
    if store.ties.any(it => it.repeats(tie)) { return complain("That’s known already.") }
    if store.change(tie.sentence(), book => book.add_tie(tie)) {
      (@payer, @donor, @problem) = ("", "", "")
    }
  }

  fn complain(text: Str) { @problem = text }

  <form class="sheet" aria-label="Add a tie" on.submit={submit()}>
    <div class="sentence">
      <NameField label="This payer" text={edit @payer}/>
      <label>
        "is the"
        <select value={edit @kind}>
          for choice in Kind.all { <option value={choice.name}>{choice.label}</option> }
        </select>
      </label>
      <NameField label="of this donor" text={edit @donor}/>
      <button class="primary"><Icon name={icons.plus}/>"Add"</button>
    </div>
    if not @problem.is_empty() { <p class="danger" role="alert">{@problem}</p> }
  </form>
}
