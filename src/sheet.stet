// Reads a CSV file by its column names, as a spreadsheet saves it.
import csv

// csv.named_reader isn't used, since it stops at a blank row that is shorter or longer than the
// header.
pub type Sheet { text: Str, reader: csv.Reader, rows_read: Int = 0, names: List<Text> = [] }

// Reads the header, which is the current row until `next` is called.
pub fn Sheet.new(text: Str) -> Sheet {
  var sheet = Sheet { text, reader: csv.reader(text, ',') }
  if not sheet.next_filled() { return Sheet { text: "", reader: csv.reader("", ',') } }

  sheet.names = sheet.cells().map(name => name.trim().lower_ascii())
  filled = sheet.names.filter(name => not name.is_empty())
  if Set.of(filled).size < filled.size {
    fail csv.ParseError { line: sheet.line(), kind: :duplicate_column }
  }

  sheet
}

// Moves to the next row that isn't blank, or returns false if there is none.
pub fn Sheet.next(edit self) -> Bool {
  has_row = @next_filled() catch e { fail @extra_cell_fault() else e }
  if has_row and @cells().size != @names.size {
    fail csv.ParseError { line: @line(), kind: :wrong_cell_count }
  }

  has_row
}

fn Sheet.next_filled(edit self) -> Bool {
  while @reader.next() {
    @rows_read += 1
    if not @cells().all(cell => cell.is_blank()) { return true }
  }

  false
}

// A stray quote in an extra cell may only be noticed many lines later. This reads the row that
// failed again, to see whether it had too many cells by then.
fn Sheet.extra_cell_fault(self) -> csv.ParseError? {
  var again = csv.reader(@text, ',')
  {
    for _ in 0..@rows_read { _ = again.next() }
    again.max_cells = @names.size
    _ = again.next()
  } catch e {
    if e.kind is :too_many_cells { return csv.ParseError { ..e, kind: :wrong_cell_count } }
  }

  none
}

pub fn Sheet.has_column(self, name: Str) -> Bool { @names.has(name) }

// The line on which the current row starts.
pub fn Sheet.line(self) -> Size { @reader.line }

// The current row, just as it was written.
pub fn Sheet.cells(self) -> [Text] { @reader.row }

// One cell of the current row, trimmed.
pub fn Sheet.cell(self, name: Str) -> Str {
  @reader.row[@names.find(name) else panic("the header was checked for this column")].trim()
}

// CSV takes all that's between two stray quotes for one cell, which would silently lose a row.
// Unlike an address of several lines, such a cell has the rest of one row and the start of another.
pub fn Sheet.is_joined_row(self) -> Bool {
  for at, cell in @cells() {
    last_line = cell.cut_last('\n').1 else continue
    first_line = cell.cut('\n').0
    if first_line.count(",") == @names.size - 1 - at and last_line.count(",") == at { return true }
  }

  false
}
