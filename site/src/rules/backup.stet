// A backup's text. It's read by the same rules as what the browser saves, but isn't always the same
// text, since `Workbook.as_backup` leaves out each household's arrival.
import json
import ./workbook { Workbook }

pub fn text_of(book: Workbook) -> Text {
  claim book_in(result) == book

  json.encode(book)
}

// It's none if the text isn't a workbook, or breaks a limit or a claim of one.
pub fn book_in(text: Str) -> Workbook? { json.try_decode<Workbook>(text) }
