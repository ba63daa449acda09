// The whole book as a file, since a browser's storage is the only other copy.
import browser
import json
import uploads
import widgets/dialog
import ../desk
import ../rules/book { Book }
import ../sample
import ../store

pub fn download() {
  Files.download(File([json.encode(store.book)], "appeal-{store.today}.json"))
}

// Shown wherever the open appeal is about to be replaced.
pub view ReplacementWarning() {
  <p class="alert warning">
    <span>
      "This replaces “{store.appeal.title}”. "
      <button type="button" class="link" on.click={download()}>"Download a backup first"</button>
    </span>
  </p>
}

pub view RestoreDialog(on.close) {
  var is_invalid = false

  action restore(file: File) {
    restart if running

    text = await Files.read_text(file) else ""
    restored = json.try_decode<Book>(text)
    @is_invalid = restored is none
    if restored is some(found) { open(found) }
  }

  fn open(replacement: Book) {
    if desk.replace_appeal("Opened “{replacement.appeal.title}”", replacement) { on.close() }
  }

  <dialog.Dialog aria-label="Restore" on.close={on.close()}>
    <form>
      <h2>"Restore a backup"</h2>
      <ReplacementWarning/>
      if @is_invalid {
        <p class="alert danger" role="alert">
          "That isn’t a backup from this page, or its sums don’t hold. Nothing was changed."
        </p>
      }
      <footer>
        <button type="button" class="ghost" on.click={on.close()}>"Cancel"</button>
        <button type="button" on.click={open(sample.build(store.today))}>"Open the sample"</button>
        <uploads.FileButton
          class="primary"
          accept=".json"
          multiple={false}
          on.files={if value.first() is some(file) { restore(file) }}
        >
          "Choose a backup"
        </uploads.FileButton>
      </footer>
    </form>
  </dialog.Dialog>
}
