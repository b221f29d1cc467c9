// A backup is the text that the browser saves, so it's read by the same rules.
import json
import ./workbook { Workbook }

pub fn text_of(book: Workbook) -> Text {
  claim book_in(result) == book

  json.encode(book)
}

// It's none if the text isn't a workbook, or breaks a limit or a claim of one.
pub fn book_in(text: Str) -> Workbook? { json.try_decode<Workbook>(text) }
