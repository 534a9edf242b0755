// Reads a CSV file by its column names, as a spreadsheet saves it.
import csv
import unicode
import ./names { has_line_break }

// The columns of one kind of file, such as a roll.
pub trait SheetColumn: Plain + Equal {
  type Error: Owned

  // The column's name in the header.
  title(self) -> Str

  // Gives a fault as that kind of file's own error.
  error_for(line: Size, fault: Fault<Self>) -> Self.Error
}

// What can be wrong with any kind of file.
pub type Fault<Column> =
  | not_csv(csv.ErrorKind)
  | no_column(Column)
  | joined_rows  // A cell has a line break, as it does when ditto marks join rows.

pub fn describe<Column: SheetColumn>(fault: Fault<Column>) -> Text {
  match fault {
    :not_csv(kind) => "{kind.message()}"
    :no_column(column) => "there is no column named {column.title()}"
    :joined_rows => "a row must be one line, so remove line breaks and ditto marks"
  }
}

// A file, as far as its current row.
//
// A row ends with its line. CSV takes all that's between two quotes for one cell, so ditto marks on
// different lines would otherwise join their rows, and silently lose one.
//
// csv.named_line_reader isn't used, since it refuses a blank row that is shorter or longer than the
// header.
pub type Sheet<Column: SheetColumn> {
  rest: Str,
  reader: csv.LineReader,
  header_size: Size? = none,  // It's none until the header has been read.
  positions: List<(Column, Size)> = [],
}

// Checks that the header has these columns, and reads each row below it that isn't blank. A row
// that `is_skipped` may have any number of cells, and the others must have as many as the header.
pub fn for_each_row<Column: SheetColumn>(
  text: Str,
  columns: [Column],
  read_row: fn(Sheet<Column>) fails Column.Error,
  is_skipped: fn(Sheet<Column>) -> Bool fails Column.Error = skips_none,
) fails Column.Error {
  var sheet = Sheet<Column>.new(text, columns)
  while sheet.next() {
    if is_skipped(sheet) { continue }
    if sheet.cells().size != sheet.header_size { fail sheet.refusal(:not_csv(:wrong_cell_count)) }
    read_row(sheet)
  }
}

pub fn skips_none<Column: SheetColumn>(_sheet: Sheet<Column>) -> Bool { false }

// One cell of the current row, trimmed.
pub fn Sheet.cell(self, column: Column) -> Str { @cells()[@position_of(column)].trim() }

// The line that the current row is on.
pub fn Sheet.line(self) -> Size { @reader.line }

// Whether any cell of the current row reads as this column's name.
pub fn Sheet.has_title(self, column: Column) -> Bool {
  title = column.title()
  @cells().any(cell => is_title(cell, title))
}

// Whether the current row has this column's name just where the header does.
pub fn Sheet.repeats_title(self, column: Column) -> Bool {
  @cells().get(@position_of(column)) is some(cell) and is_title(cell, column.title())
}

// This is asked of every cell in a large file, and most are too short to be worth trimming.
fn is_title(cell: Str, title: Str) -> Bool {
  if cell.size < title.size { return false }
  unicode.trim_where(cell, c => c.is_space() or c == '\u{feff}').equals_no_case_ascii(title)
}

// The current row, just as it was written.
fn Sheet.cells(self) -> [Text] { @reader.row }

fn Sheet.position_of(self, column: Column) -> Size {
  @positions.first_where(found => found.0 == column)?.1
    else panic("the header was checked for this column")
}

// Reads the header, which is the current row until `next` is called.
fn Sheet.new(text: Str, columns: [Column]) -> Sheet<Column> fails Column.Error {
  var sheet = Sheet<Column> { rest: text, reader: csv.line_reader(',') }
  sheet.reader.max_row_bytes = Size.largest()  // The whole text is in memory already.
  if not sheet.next() { fail Column.error_for(1, :no_column(columns[0])) }

  titles = sheet.cells().map(title => title.trim().lower_ascii())
  filled = titles.filter(title => not title.is_empty())
  if Set.of(filled).size < filled.size { fail sheet.refusal(:not_csv(:duplicate_column)) }

  sheet.header_size = titles.size
  for column in columns {
    position = titles.find(column.title()) else fail sheet.refusal(:no_column(column))
    sheet.positions.push((column, position))
  }

  sheet
}

// Moves to the next row that isn't blank, or returns false if there is none.
fn Sheet.next(edit self) -> Bool fails Column.Error {
  while not @rest.is_empty() {
    if @read_line() and not @cells().all(cell => cell.is_blank()) { return true }
  }

  false
}

// Returns false if the line is empty, and so isn't a row.
fn Sheet.read_line(edit self) -> Bool fails Column.Error {
  written = if @rest.find('\n') is some(end) { @rest[..end + 1] } else { @rest }
  @rest = @rest[written.size..]

  // Where files were joined, a byte-order mark may come before a header's opening quote.
  line = if written.starts_with("\u{feff}\"") { written.trim_prefix("\u{feff}") } else { written }
  var outcome = @reader.add_line(line)
  if @reader.is_mid_row() {
    if has_line_break(written) { fail @refusal(:joined_rows) }
    outcome = @reader.end()
  }

  match outcome {
    :need_input => false
    :row if written.trim_suffix("\r\n").has('\r') => fail @refusal(:joined_rows)
    :row => true
    :invalid(_) if @has_extra_cell(written) => fail @refusal(:not_csv(:wrong_cell_count))
    :invalid(kind) => fail @refusal(:not_csv(kind))
  }
}

// Whether a line that isn't CSV has too many cells even before its fault. If so, that's what to
// mend, and not a stray quote in a cell that shouldn't be there.
//
// The sheet's own reader can't tell. It has no limit on cells, since a blank or skipped row may be
// longer than the header. So the line is parsed again with one, just before the file is refused.
fn Sheet.has_extra_cell(self, written: Str) -> Bool {
  header_size = @header_size else return false
  var again = csv.reader(written, ',')
  again.max_cells = header_size
  _ = again.next() catch e { return e.kind is :too_many_cells }
  false
}

fn Sheet.refusal(self, fault: Fault<Column>) -> Column.Error { Column.error_for(@line(), fault) }
