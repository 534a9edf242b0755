// Reads a monitor's CSV file, which has the columns date, main_mm and backup_mm. A file for many
// stations also has the column station.
import csv
import time { Date }
import ./gauges { Readings, Report }
import ./names { NameKey, name_key, trimmed }
import ./sheet { Sheet, SheetError }
import ./units { Mm }

// A station's rows give its readings, unless one has a fault. Its name is then as on that row.
pub type Station = readable(Readings) | faulty(name: Text, fault: ReadingsError)

pub type Stations = Map<NameKey, Station>

pub data ReadingsError { line: Size, reason: Reason }

pub type Reason =
  | not_csv(csv.ErrorKind)
  | no_column(Column)
  | joined_rows  // A cell has a line break, as it does when ditto marks join rows.
  | headers_differ
  | blank_station
  | bad_date
  | bad_number(Column)
  | conflict(Date)

pub type Column = date | main_mm | backup_mm | station

ReadingsError is Shown {
  fn text(self) -> Text {
    why: Text = match @reason {
      :not_csv(kind) => "{kind.message()}"
      :no_column(column) => "there is no column named {column.name}"
      :joined_rows => "a row must be one line, so remove line breaks and ditto marks"
      :headers_differ => "the headers differ, so give these rows the same columns as the first ones"
      :blank_station => "station can't be blank"
      :bad_date => "date must be a day of the calendar, written as YYYY-MM-DD"
      :bad_number(column) => "{column.name} must be a number with at most two decimal places, or NA"
      :conflict(date) => "{date} already has different readings"
    }

    "line {@line}: {why}"
  }
}

pub fn parse_readings(text: Str) -> Readings {
  var readings = Readings()
  for_each_row(text, [:date, :main_mm, :backup_mm], sheet => add_row(edit readings, sheet))
  readings
}

// A fault in a row's date or readings is its station's alone. Any other refuses the file, since it
// may have cost any station a row.
pub fn parse_stations(text: Str) -> Stations {
  var stations = Stations()
  for_each_row(text, Column.all, sheet => {
    name = sheet.cell(Column.station.name)
    if name.is_blank() { fail refusal(sheet, :blank_station) }
    stations.get_or_insert(name_key(name), :readable(Readings())).add(name, sheet)
  })

  stations
}

fn Station.add(edit self, name: Str, sheet: Sheet) {
  if edit self is :readable(readings) {
    add_row(edit readings, sheet) catch fault { self = :faulty(name: trimmed(name), fault) }
  }
}

fn for_each_row(text: Str, columns: [Column], read_row: fn(Sheet) fails ReadingsError) {
  {
    var sheet = Sheet(text)
    for column in columns {
      if not sheet.has_column(column.name) { fail refusal(sheet, :no_column(column)) }
    }

    while sheet.next_filled() {
      if columns.has(:station) and is_header(sheet) {
        // The rows below it are read by the first header, so another order could swap their gauges.
        if columns.all(column => sheet.repeats_title(column.name)) { continue }
        fail refusal(sheet, :headers_differ)
      }

      sheet.check_cell_count()
      read_row(sheet)
    }
  } catch SheetError(e) {
    fail ReadingsError {
      line: e.line,
      reason: match e.reason {
        :not_csv(kind) => :not_csv(kind)
        :line_break => :joined_rows
      },
    }
  }
}

// Stations' files may be joined end to end, each with its own header.
fn is_header(sheet: Sheet) -> Bool {
  sheet.has_title(Column.main_mm.name) or sheet.repeats_title(Column.date.name)
}

fn add_row(edit readings: Readings, sheet: Sheet) {
  date = Date.parse(sheet.cell(Column.date.name)) else fail refusal(sheet, :bad_date)
  report = Report { main: reading(sheet, :main_mm), backup: reading(sheet, :backup_mm) }

  // Keeping either row would let the order of the file decide the payout.
  if readings.get_or_insert(date, report) != report { fail refusal(sheet, :conflict(date)) }
}

const lost_signs = ascii_set("-*?")

fn means_lost(word: Str) -> Bool {
  word.bytes.all(byte => lost_signs.has(byte))
    or word is "na" | "n/a" | "#n/a" | "nan" | "null" | "nd" | "nr"
    or word is "m" | "missing" | "no data" | "err" | "error"
}

fn reading(sheet: Sheet, column: Column) -> Mm? {
  written = sheet.cell(column.name)
  if Mm.read(written) is some(depth) { return depth }

  word = written.lower_ascii().replace(".", "")
  if word is "nil" | "t" | "tr" | "trace" { return 0 }
  if means_lost(word) { return none }

  // Anything else may be a measurement, such as the letter O for 0. It's refused, since skipping it
  // would hand a measured day to the other gauge.
  fail refusal(sheet, :bad_number(column))
}

fn refusal(sheet: Sheet, take reason: Reason) -> ReadingsError {
  ReadingsError { line: sheet.line(), reason }
}
