// The layout of the fleet's CSV files: a header and then rows, each on one line.
import csv

// A note of two lines can't be told from two ditto marks, which swallow the rows between them.
pub data LineBreak { line: Int }

pub LineBreak is Shown {
  fn text(self) -> Text { "line {@line}: a cell has a line break in it" }
}

const line_ending = ascii_set("\r\n")
const padding = ascii_set(" \t")

// Passes on each row, once the header has been seen to have the columns of a `Row`.
pub fn each_row<Row: csv.Csv + Owned, E>(
  text: Str,
  options: csv.RecordOptions,
  handle: fn(csv.Reader) fails E,
) {
  var header = csv.reader(text, ',')
  _ = header.next()
  check_one_line(header)
  columns = csv.column_names<Row>()
  edited = without_unread_repeats(text, header.row, columns)
  readable: Str = edited else text
  var rows = csv.named_reader(readable, ',')

  // A reader only looks for the columns as it decodes a row, and there may be none.
  _ = csv.decode<Row>(readable[..first_row(readable).1], ',', options)
  has_quotes = text.has('"')  // Only a quoted cell can have a line break.
  while next_row(edit rows, readable) {
    if has_quotes { check_one_line(rows) }
    handle(rows)
  }

  // Nor does it refuse names that differ just in the spaces around them, until it decodes a row.
  if columns.any(column => header.row.count(name => name.trim_chars(padding) == column) > 1) {
    fail csv.ParseError { line: header.line, kind: :duplicate_column }
  }
}

// A reader refuses any repeated name but an empty one. So this returns the text with no name for
// the repeats that aren't read, or none if it has no such repeat.
fn without_unread_repeats(text: Str, names: [Text], columns: [Text]) -> Text? {
  var seen = Set<Text>(), kept = List<Text>()
  for name in names {
    kept.push(if seen.add(name) or columns.has(name.trim_chars(padding)) { name } else { "" })
  }

  if kept == names { return none }
  var header = csv.Writer.for_programs(',')
  header.write_row(kept)
  (start, end) = first_row(text)
  text[..start] + header.take_text() + text[end..]
}

fn next_row(edit rows: csv.Reader, text: Str) -> Bool {
  rows.next() catch e {
    // Ditto marks in different columns leave a row of the wrong length, which only a reader with no
    // header will show.
    if e.kind is :wrong_cell_count {
      var plain = csv.reader(text, ',')
      while plain.line < e.line and (plain.next() catch _ { false }) { check_one_line(plain) }
    }

    fail e
  }
}

fn check_one_line(rows: csv.Reader) {
  if rows.row.any(cell => cell.find_in(line_ending) is not none) {
    fail LineBreak { line: rows.line }
  }
}

// Where the first line that isn't empty begins, and where it ends, after any line ending.
fn first_row(text: Str) -> (Size, Size) {
  start = text.skip(text.size - text.trim_prefix("\u{FEFF}").size, line_ending)
  (start, if text[start..].find('\n') is some(length) { start + length + 1 } else { text.size })
}
