// The parts of a verdict that are about people: whom to thank, and how the payer knows the donor.
import widgets/combobox
import ../desk
import ../rules/names { Name }
import ../rules/ties { Kind }
import ../rules/work { Work }
import ../store

pub view ThankField(work: Work) {
  var typed = ""

  <div class="thank">
    <label for="thank">"Thank"</label>
    <combobox.MultiSelect
      id="thank"
      allows_custom={true}
      no_options=""
      placeholder="Add…"
      chosen={work.verdict(store.ledger, store.ties).to_thank.map(name => option(name.text))}
      options={store.names_with(@typed).map(text => option(text))}
      on.search={@typed = value}
      on.change={desk.set_thanks(value.filter_map(it => Name.of(it.value)))}
    />
  </div>
}

fn option(text: Str) -> combobox.Option { combobox.Option { value: text, label: text } }

pub view RememberTies(work: Work) {
  for donor in work.strangers(store.ledger, store.ties) key donor.key {
    kind: Kind? = work.kinds_by_donor.get(donor.key)
    <label class="remember">
      <span>"{work.receipt.payer.text} is {donor.text}’s"</span>
      <select value={kind} on.change={desk.set_kind(donor, value)}>
        <option value="">"(not known)"</option>
        for choice in Kind.all { <option value={choice.name}>{choice.label}</option> }
      </select>
    </label>
  }
}
