// Saves a list as a file that a spreadsheet can open.
import browser
import csv
import icons { Icon }
import ../store

pub view DownloadButton(on.click, ...button) {
  <button on.click={on.click()} ...><Icon name={icons.download}/>"Download"</button>
}

pub fn save_sheet(name: Str, headings: List<Text>, rows: [List<Text>]) {
  var sheet = csv.Writer.for_people(',')
  sheet.write_row(headings)
  for row in rows { sheet.write_row(row) }

  // Excel needs the byte-order mark to show accents.
  Files.download(File(["\u{feff}{sheet.take_text()}"], "{name}-{store.today}.csv"))
}
