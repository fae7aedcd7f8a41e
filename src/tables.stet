// The layout of the fleet's CSV files: a header and then rows, each on one line.
import csv

// What a kind of file may have that another may not.
pub data Layout {
  optional_columns: [Str] = [],
  skips_blank_rows: Bool = false,  // A spreadsheet saves a blank row as just its commas.
}

// A note of two lines can't be told from two ditto marks, which swallow the rows between them.
pub data LineBreak { line: Int }

pub LineBreak is Shown {
  fn text(self) -> Text { "line {@line}: a cell has a line break in it" }
}

const line_ending = ascii_set("\r\n")
const padding = ascii_set(" \t")

// Passes on each row as a `Record`, with the reader that's at that row. The file is refused for the
// first of the numbered checks that it fails.
pub fn each_row<Record: csv.Csv + Owned, E>(
  text: Str,
  layout: Layout,
  handle: fn(Record, csv.Reader) fails E,
) {
  options = csv.RecordOptions { allow_missing: layout.optional_columns, trim_cells: true }

  // 1. The header is valid CSV, on one line.
  header = Header.read(text, csv.column_names<Record>())

  // 2. It doesn't repeat a column that's read, or lack one.
  header.check_columns<Record>(options)

  edited = header.edited_file(text)
  var rows = csv.named_reader(edited else text, ',')
  has_quotes = text.has('"')  // Only a quoted cell can have a line break, and looking is slow.

  // 3. Each row in turn is valid CSV, on one line, with a cell for each column.
  while (rows.next() catch e { fail_on_row(text, e) }) {
    if has_quotes { check_one_line(rows.row, rows.line) }
    if layout.skips_blank_rows and rows.row.all(cell => cell.is_empty()) { continue }

    // 4. Its cells are a valid record, and the caller accepts it.
    handle(rows.decode<Record>(options), rows)
  }

  // 5. No column that's read is repeated with other spaces around its name. Decoding a row finds
  // that in its own words, so this is left for a file with no rows.
  if header.has_spaced_repeat {
    fail csv.ParseError { line: header.line, kind: :duplicate_column }
  }
}

// Returns the row's cell in a column that its record has, as it was written.
pub fn cell(row: csv.Reader, column: Str) -> Str {
  at = row.names.find_where(name => name.trim_chars(padding) == column)
    else panic("the header has every column of the record")
  row.row[at]
}

type Header {
  line: Size,
  text: Text,  // The file up to the header's end, as it's given to a reader.
  end: Size,   // Where the rest begins, in the file as it was written.
  has_spaced_repeat: Bool,
}

fn Header.read(file: Str, columns: [Text]) -> Header {
  var reader = csv.reader(file, ',')
  _ = reader.next()
  check_one_line(reader.row, reader.line)

  // It's the first line that isn't empty, after any byte-order mark.
  start = file.skip(file.size - file.trim_prefix("\u{FEFF}").size, line_ending)
  end = if file[start..].find('\n') is some(length) { start + length + 1 } else { file.size }

  names = without_unread_repeats(reader.row, columns)
  Header {
    line: reader.line,
    text: if names == reader.row { file[..end] } else { file[..start] + as_line(names) },
    end,
    has_spaced_repeat: columns.any(column => {
      names.count(name => name.trim_chars(padding) == column) > 1
    }),
  }
}

// A reader refuses any repeated name but an empty one, so a repeat that isn't read loses its name.
fn without_unread_repeats(names: [Text], columns: [Text]) -> List<Text> {
  var seen = Set<Text>(), kept = List<Text>()
  for name in names {
    kept.push(if seen.add(name) or columns.has(name.trim_chars(padding)) { name } else { "" })
  }

  kept
}

fn as_line(cells: [Text]) -> Text {
  var writer = csv.Writer.for_programs(',')
  writer.write_row(cells)
  writer.take_text()
}

// A reader doesn't look for the columns until it decodes a row, and there may be none. `decode`
// does, and its reason also lists the names that it didn't know.
fn Header.check_columns<Record: csv.Csv + Owned>(self, options: csv.RecordOptions) {
  _ = csv.decode<Record>(@text, ',', options)
}

// Returns the file with this header, or none if that's how it was written, which saves a copy.
fn Header.edited_file(self, file: Str) -> Text? {
  if @text == file[..@end] { none } else { @text + file[@end..] }
}

// Ditto marks in different columns also leave a row of the wrong length, but the line break is the
// better reason.
fn fail_on_row(file: Str, mistake: csv.ParseError) -> never {
  if mistake.kind is :wrong_cell_count and cells_at(file, mistake.line) is some(cells) {
    check_one_line(cells, mistake.line)
  }

  fail mistake
}

// Returns the row that begins on this line, however long it is, or none if it isn't valid CSV.
fn cells_at(file: Str, line: Size) -> List<Text>? {
  var rest = file
  for _ in 1..line { rest = try rest.cut('\n').1 }

  // Unlike `csv.reader`, this doesn't skip a line that's just a byte-order mark.
  var reader = csv.reader_with_blank_lines(rest, ',')
  _ = reader.next() catch _ { return none }
  reader.row
}

fn check_one_line(cells: [Text], line: Int) {
  if cells.any(cell => cell.find_in(line_ending) is not none) { fail LineBreak { line } }
}
