// Reads a CSV file by its column names, as a spreadsheet saves it.
import csv

// csv.named_reader isn't used, since it stops at a blank row that is shorter or longer than the
// header.
pub type Sheet { reader: csv.Reader, names: List<Text> }

// Reads the header, which is the current row until `next` is called.
pub fn Sheet.new(text: Str) -> Sheet {
  var reader = csv.reader(text, ',')
  if not next_filled(edit reader) { return Sheet { reader: csv.reader("", ','), names: [] } }

  names = reader.row.map(name => name.trim().lower_ascii())
  filled = names.filter(name => not name.is_empty())
  if Set.of(filled).size < filled.size {
    fail csv.ParseError { line: reader.line, kind: :duplicate_column }
  }

  Sheet { reader, names }
}

// Moves to the next row that isn't blank, or returns false if there is none.
pub fn Sheet.next(edit self) -> Bool {
  if not next_filled(edit @reader) { return false }
  if @reader.row.size != @names.size {
    fail csv.ParseError { line: @reader.line, kind: :wrong_cell_count }
  }

  true
}

fn next_filled(edit reader: csv.Reader) -> Bool {
  while reader.next() {
    if not reader.row.all(cell => cell.is_blank()) { return true }
  }

  false
}

pub fn Sheet.has_column(self, name: Str) -> Bool { @names.has(name) }

// The line on which the current row starts.
pub fn Sheet.line(self) -> Size { @reader.line }

// The current row, just as it was written.
pub fn Sheet.cells(self) -> [Text] { @reader.row }

// One cell of the current row, trimmed.
pub fn Sheet.cell(self, name: Str) -> Str {
  @reader.row[@names.find(name) else panic("the header was checked for this column")].trim()
}
