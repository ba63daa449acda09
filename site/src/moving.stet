// Moves an appeal that an older page saved in `:local`, where a killed browser can lose a minute of
// changes, to `:unsent`, where it can't.
import page { StorageArea }

// In characters. The new place has a longer name, and Stet keeps a note beside it.
const room_to_move = 100

// Returns the area that has the appeal. That's `:local` only if the browser can't store any more,
// and then the next visit tries again.
//
// If a kill undoes the move, it's made again here, and Stet then puts the newer work back over it.
// That may need the old copy's room, so this has to run as the page opens.
pub fn move_to_safety(key: Str) -> StorageArea {
  older = Storage.get(:local, key) else return :unsent
  if not copy_unless_there(key, older) {
    // The two areas share their room, so a large appeal has to leave one to fit in the other.
    if not has_room_to_move(key) { return :local }
    _ = Storage.set(:local, key, none)
    if not copy_unless_there(key, older) {
      _ = Storage.set(:local, key, older)
      return :local
    }
  }

  _ = Storage.set(:local, key, none)
  :unsent
}

// Whatever is in the new place already is newer, so it stays. Returns false if nothing is there.
fn copy_unless_there(key: Str, older: Str) -> Bool {
  Storage.set_if_unchanged(:unsent, key, none, older) or Storage.get(:unsent, key) is not none
}

fn has_room_to_move(key: Str) -> Bool {
  fits = Storage.set(:local, "{key}.room", " ".repeat(room_to_move))
  _ = Storage.set(:local, "{key}.room", none)
  fits
}
