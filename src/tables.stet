// The layout of the fleet's CSV files: a header and then rows, each on one line.
import csv

// A note of two lines can't be told from two ditto marks, which swallow the rows between them.
pub data LineBreak { line: Int }

pub LineBreak is Shown {
  fn text(self) -> Text { "line {@line}: a cell has a line break in it" }
}

const line_ending = ascii_set("\r\n")

// Passes on each row, once the header has been seen to have the columns of a `Row`.
pub fn each_row<Row: csv.Csv + Owned, E>(
  text: Str,
  options: csv.RecordOptions,
  handle: fn(csv.Reader) fails E,
) {
  var header = csv.reader(text, ',')
  _ = header.next()
  check_one_line(header)
  var rows = csv.named_reader(text, ',')

  // A reader only looks for the columns as it decodes a row, and there may be none.
  _ = csv.decode<Row>(text[..first_row(text).1], ',', options)
  while next_row(edit rows, text) { handle(rows) }
}

fn next_row(edit rows: csv.Reader, text: Str) -> Bool {
  has_row = rows.next() catch e {
    // Ditto marks in different columns leave a row of the wrong length, which only a reader with no
    // header will show.
    if e.kind is :wrong_cell_count {
      var plain = csv.reader(text, ',')
      while plain.line < e.line and plain.next() { check_one_line(plain) }
    }

    fail e
  }

  if has_row { check_one_line(rows) }
  has_row
}

fn check_one_line(rows: csv.Reader) {
  if rows.row.any(cell => cell.find_in(line_ending) is not none) {
    fail LineBreak { line: rows.line }
  }
}

// Where the first line that isn't empty begins, and where it ends, after any line ending.
fn first_row(text: Str) -> (Size, Size) {
  start = text.skip(text.size - text.trim_prefix("\u{FEFF}").size, line_ending)
  (start, if text[start..].find('\n') is some(length) { start + length + 1 } else { text.size })
}
