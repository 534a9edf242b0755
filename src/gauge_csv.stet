// Reads a monitor's CSV file, which has the columns date, main_mm and backup_mm. A file for many
// stations also has the column station.
import csv
import time { Date }
import ./gauges { Readings, Report }
import ./names { NameKey, name_key, trimmed }
import ./sheet { Fault, Sheet, SheetColumn, describe, for_each_row }
import ./units { Mm }

// A station's rows give its readings, unless one has a fault. Its name is then as on that row.
pub type Station = readable(Readings) | faulty(name: Text, fault: ReadingsError)

pub type Stations = Map<NameKey, Station>

pub data ReadingsError { line: Size, reason: Reason }

// The first three cases are Fault's. They're repeated here since callers match them directly.
pub type Reason =
  | not_csv(csv.ErrorKind)
  | no_column(Column)
  | joined_rows
  | headers_differ
  | blank_station
  | bad_date
  | bad_number(Column)
  | conflict(Date)

pub type Column = date | main_mm | backup_mm | station

Column is SheetColumn {
  fn title(self) -> Str { @name }

  fn error_for(line: Size, fault: Fault<Column>) -> ReadingsError {
    ReadingsError {
      line,
      reason: match fault {
        :not_csv(kind) => :not_csv(kind)
        :no_column(column) => :no_column(column)
        :joined_rows => :joined_rows
      },
    }
  }
}

ReadingsError is Shown {
  fn text(self) -> Text {
    why: Text = match @reason {
      :not_csv(kind) => describe<Column>(:not_csv(kind))
      :no_column(column) => describe<Column>(:no_column(column))
      :joined_rows => describe<Column>(:joined_rows)
      :headers_differ => "the headers differ, so give these rows the same columns as the first ones"
      :blank_station => "station can't be blank"
      :bad_date => "date must be a day of the calendar, written as YYYY-MM-DD"
      :bad_number(column) => "{column.name} must be a number with at most two decimal places, or NA"
      :conflict(date) => "{date} already has different readings"
    }

    "line {@line}: {why}"
  }
}

pub fn parse_readings(text: Str) -> Readings {
  var readings = Readings()
  for_each_row<Column>(text, [:date, :main_mm, :backup_mm], sheet => add_row(edit readings, sheet))
  readings
}

// A fault in a row's date or readings is its station's alone. Any other refuses the file, since it
// may have cost any station a row.
pub fn parse_stations(text: Str) -> Stations {
  var stations = Stations()
  for_each_row(
    text,
    Column.all,
    sheet => add_station_row(edit stations, sheet),
    is_skipped: is_repeated_header,
  )
  stations
}

// Stations' files may be joined end to end, each with its own header. All their rows are read by
// the first one, so this fails for a header in another order, which could swap a station's gauges.
fn is_repeated_header(sheet: Sheet<Column>) -> Bool {
  is_header = sheet.has_title(:main_mm) or sheet.repeats_title(:date)
  if is_header and not Column.all.all(column => sheet.repeats_title(column)) {
    fail refusal(sheet, :headers_differ)
  }

  is_header
}

fn add_station_row(edit stations: Stations, sheet: Sheet<Column>) {
  name = sheet.cell(:station)
  if name.is_blank() { fail refusal(sheet, :blank_station) }
  stations.get_or_insert(name_key(name), :readable(Readings())).add(name, sheet)
}

fn Station.add(edit self, name: Str, sheet: Sheet<Column>) {
  if edit self is :readable(readings) {
    add_row(edit readings, sheet) catch fault { self = :faulty(name: trimmed(name), fault) }
  }
}

fn add_row(edit readings: Readings, sheet: Sheet<Column>) {
  date = Date.parse(sheet.cell(:date)) else fail refusal(sheet, :bad_date)
  report = Report { main: reading(sheet, :main_mm), backup: reading(sheet, :backup_mm) }

  // Keeping either row would let the order of the file decide the payout.
  if readings.get_or_insert(date, report) != report { fail refusal(sheet, :conflict(date)) }
}

const lost_signs = ascii_set("-*?")

fn means_lost(word: Str) -> Bool {
  word.bytes.all(byte => lost_signs.has(byte))
    or word is "na" | "n/a" | "#n/a" | "nan" | "null" | "nd" | "nr"
    or word is "m" | "missing" | "no data" | "err" | "error"
}

fn reading(sheet: Sheet<Column>, column: Column) -> Mm? {
  written = sheet.cell(column)
  if Mm.read(written) is some(depth) { return depth }

  word = written.lower_ascii().replace(".", "")
  if word is "nil" | "t" | "tr" | "trace" { return 0 }
  if means_lost(word) { return none }

  // Anything else may be a measurement, such as the letter O for 0. It's refused, since skipping it
  // would hand a measured day to the other gauge.
  fail refusal(sheet, :bad_number(column))
}

fn refusal(sheet: Sheet<Column>, take reason: Reason) -> ReadingsError {
  ReadingsError { line: sheet.line(), reason }
}
