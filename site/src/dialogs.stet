// The dialog that's open, of those that more than one screen can open.
import ./rules/queue { Waiting }
import ./rules/sheet

pub type Dialog =
  | receipt(original: Waiting?)
  | itemize(Waiting)
  | import_sheet(sheet.Kind)
  | new_appeal
  | edit_appeal
  | restore
  | help

pub var current: Dialog? = none

pub fn open(dialog: Dialog) { @current = dialog }

pub fn close() { @current = none }
