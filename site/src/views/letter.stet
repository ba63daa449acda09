// A letter to change as the officer likes, and copy into their own mail.
import widgets/dialog

// A click outside does nothing, so that a stray one can't lose what they've written.
pub view LetterDialog(title: Str, wording: Str, done_label: Str, on.done, on.close) {
  var text = "{wording}"
  var notice = ""

  action copy_text() {
    skip if running

    is_copied = await Clipboard.write(@text)
    @notice = if is_copied {
      "Copied."
    } else {
      "This browser wouldn’t copy it. Select the text instead."
    }
  }

  <dialog.AlertDialog aria-label={title} on.close={on.close()}>
    <form on.submit={on.done()}>
      <h2>{title}</h2>
      <textarea
        aria-label="Letter"
        class="letter"
        rows="10"
        value={edit @text}
        on.input={@notice = ""}
      ></textarea>
      <footer>
        <span class="muted" role="status">{@notice}</span>
        <button type="button" class="ghost" on.click={on.close()}>"Close"</button>
        <button type="button" autofocus on.click={copy_text()}>"Copy"</button>
        <button class="primary">{done_label}</button>
      </footer>
    </form>
  </dialog.AlertDialog>
}
