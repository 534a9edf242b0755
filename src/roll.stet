// The insured farms, and the CSV file that lists them.
import csv
import ./names { Name, NameKey, name_key, trimmed }
import ./sheet { Sheet, SheetError }
import ./units { Amount, Area, Hectares, Rupees }

// `paid` is what the farm has already had this season.
pub data Farm { name: Name, station: Name, area_ha: Area, paid: Amount = 0 }

// A farm that was listed twice would be paid twice.
pub type Roll = List<Farm> where has_no_repeat(it), "must list each farm once"

fn has_no_repeat(farms: [Farm]) -> Bool {
  Set.of(farms.map(farm => name_key(farm.name))).size == farms.size
}

pub data RollError { line: Size, reason: RollReason }

pub type RollReason =
  | not_csv(csv.ErrorKind)
  | no_column(RollColumn)
  | joined_rows  // A cell has a line break, as it does when ditto marks join rows.
  | blank_name(RollColumn)
  | repeated_farm(first_line: Size)
  | bad_area
  | bad_paid

pub type RollColumn = farm | station | area_ha | paid

RollError is Shown {
  fn text(self) -> Text {
    why: Text = match @reason {
      :not_csv(kind) => "{kind.message()}"
      :no_column(column) => "there is no column named {column.name}"
      :joined_rows => "a row must be one line, so remove line breaks and ditto marks"
      :blank_name(column) => "{column.name} can't be blank"
      :repeated_farm(first_line) => "this farm is already on line {first_line}"
      :bad_area => "area_ha must be above 0 and at most 100000000, with at most four decimal places"
      :bad_paid => "paid must be blank, or a number from 0 up with at most two decimal places"
    }

    "line {@line}: {why}"
  }
}

pub fn parse_roll(text: Str) -> Roll {
  read_farms(text) catch SheetError(e) {
    fail RollError {
      line: e.line,
      reason: match e.reason {
        :not_csv(kind) => :not_csv(kind)
        :line_break => :joined_rows
      },
    }
  }
}

fn read_farms(text: Str) -> Roll {
  var sheet = Sheet(text)
  for column in RollColumn.all {
    if not sheet.has_column(column.name) { fail refusal(sheet, :no_column(column)) }
  }

  var farms = List<Farm>(), lines = Map<NameKey, Size>()
  while sheet.next() {
    farm = Farm {
      name: name_in(sheet, :farm),
      station: name_in(sheet, :station),
      area_ha: area_in(sheet.cell(RollColumn.area_ha.name)) else fail refusal(sheet, :bad_area),
      paid: paid_in(sheet.cell(RollColumn.paid.name)) else fail refusal(sheet, :bad_paid),
    }

    first_line = lines.get_or_insert(name_key(farm.name), sheet.line())
    if first_line != sheet.line() { fail refusal(sheet, :repeated_farm(first_line)) }
    farms.push(farm)
  }

  farms
}

fn name_in(sheet: Sheet, column: RollColumn) -> Name {
  Name.of(trimmed(sheet.cell(column.name))) else fail refusal(sheet, :blank_name(column))
}

fn area_in(cell: Str) -> Area? { Area.of(try Hectares.read(cell)) }

fn paid_in(cell: Str) -> Amount? {
  if cell.is_blank() { 0 } else { Amount.of(try Rupees.read(cell)) }
}

fn refusal(sheet: Sheet, take reason: RollReason) -> RollError {
  RollError { line: sheet.line(), reason }
}
