// Reads a CSV file by its column names, as a spreadsheet saves it.
import csv
import unicode

// A row ends with its line. CSV takes all that's between two quotes for one cell, so ditto marks on
// different lines would otherwise join their rows, and silently lose one.
//
// csv.named_line_reader isn't used, since it refuses a blank row that is shorter or longer than the
// header.
pub type Sheet { rest: Str, reader: csv.LineReader, names: List<Text> = [] }

pub data SheetError { line: Size, reason: SheetReason }
pub type SheetReason = not_csv(csv.ErrorKind) | line_break

pub fn has_line_break(text: Str) -> Bool { text.has('\n') or text.has('\r') }

// Reads the header, which is the current row until `next` is called.
pub fn Sheet.new(text: Str) -> Sheet {
  var sheet = Sheet { rest: text, reader: csv.line_reader(',') }
  sheet.reader.max_row_bytes = Size.largest()  // The whole text is in memory already.
  if not sheet.next_filled() { return Sheet { rest: "", reader: csv.line_reader(',') } }

  sheet.names = sheet.cells().map(name => name.trim().lower_ascii())
  filled = sheet.names.filter(name => not name.is_empty())
  if Set.of(filled).size < filled.size { fail sheet.refusal(:not_csv(:duplicate_column)) }

  sheet
}

// Moves to the next row that isn't blank, or returns false if there is none.
pub fn Sheet.next(edit self) -> Bool {
  has_row = @next_filled()
  if has_row { @check_cell_count() }
  has_row
}

pub fn Sheet.check_cell_count(self) {
  if @cells().size != @names.size { fail @refusal(:not_csv(:wrong_cell_count)) }
}

// Like `next`, but the row may have any number of cells.
pub fn Sheet.next_filled(edit self) -> Bool {
  while not @rest.is_empty() {
    if @read_line() and not @cells().all(cell => cell.is_blank()) { return true }
  }

  false
}

// Returns false if the line is empty, and so isn't a row.
fn Sheet.read_line(edit self) -> Bool {
  written = if @rest.find('\n') is some(end) { @rest[..end + 1] } else { @rest }
  @rest = @rest[written.size..]

  // Where files were joined, a byte-order mark may come before a header's opening quote.
  line = if written.starts_with("\u{feff}\"") { written.trim_prefix("\u{feff}") } else { written }
  var outcome = @reader.add_line(line)
  if @reader.is_mid_row() {
    if has_line_break(written) { fail @refusal(:line_break) }
    outcome = @reader.end()
  }

  match outcome {
    :need_input => false
    :row if written.trim_suffix("\r\n").has('\r') => fail @refusal(:line_break)
    :row => true
    :invalid(_) if @has_extra_cell(written) => fail @refusal(:not_csv(:wrong_cell_count))
    :invalid(kind) => fail @refusal(:not_csv(kind))
  }
}

// Whether a line that isn't CSV has too many cells even before its fault.
fn Sheet.has_extra_cell(self, written: Str) -> Bool {
  if @names.is_empty() { return false }
  var again = csv.reader(written, ',')
  again.max_cells = @names.size
  _ = again.next() catch e { return e.kind is :too_many_cells }
  false
}

fn Sheet.refusal(self, reason: SheetReason) -> SheetError { SheetError { line: @line(), reason } }

pub fn Sheet.has_column(self, name: Str) -> Bool { @names.has(name) }

// Whether any cell of the current row reads as this column's name.
pub fn Sheet.has_title(self, name: Str) -> Bool { @cells().any(cell => is_title(cell, name)) }

// Whether the current row has this column's name just where the header does.
pub fn Sheet.repeats_title(self, name: Str) -> Bool {
  @cells().get(@position_of(name)) is some(cell) and is_title(cell, name)
}

fn is_title(cell: Str, name: Str) -> Bool {
  unicode.trim_where(cell, c => c.is_space() or c == '\u{feff}').equals_no_case_ascii(name)
}

// The line that the current row is on. In a file with no rows, the header is missing from line 1.
pub fn Sheet.line(self) -> Size { max(@reader.line, 1) }

// The current row, just as it was written.
fn Sheet.cells(self) -> [Text] { @reader.row }

// One cell of the current row, trimmed.
pub fn Sheet.cell(self, name: Str) -> Str { @cells()[@position_of(name)].trim() }

fn Sheet.position_of(self, name: Str) -> Size {
  @names.find(name) else panic("the header was checked for this column")
}
