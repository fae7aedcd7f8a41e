// The layout of the fleet's CSV files, which have a header and then rows.
import csv

// Passes on each row, once the header has been seen to have the columns of a `Row`.
pub fn each_row<Row: csv.Csv + Owned, E>(
  text: Str,
  options: csv.RecordOptions,
  handle: fn(csv.Reader) fails E,
) {
  var rows = csv.named_reader(text, ',')

  // A reader only looks for the columns as it decodes a row, and there may be none.
  _ = csv.decode<Row>(text[..first_row(text).1], ',', options)
  while rows.next() { handle(rows) }
}

// Where the first line that isn't empty begins, and where it ends, after any line ending.
fn first_row(text: Str) -> (Size, Size) {
  start = text.skip(text.size - text.trim_prefix("\u{FEFF}").size, line_ending)
  (start, if text[start..].find('\n') is some(length) { start + length + 1 } else { text.size })
}

const line_ending = ascii_set("\r\n")
