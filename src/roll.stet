// The insured farms, and the CSV file that lists them.
import csv
import ./names { Name, NameKey, name_key, trimmed }
import ./sheet { Fault, Sheet, SheetColumn, describe, for_each_row }
import ./units { Amount, Area, Hectares, Rupees }

// `paid` is what the farm has already had this season.
pub data Farm { name: Name, station: Name, area_ha: Area, paid: Amount = 0 }

// A farm that was listed twice would be paid twice.
pub type Roll = List<Farm> where has_no_repeat(it), "must list each farm once"

fn has_no_repeat(farms: [Farm]) -> Bool {
  Set.of(farms.map(farm => name_key(farm.name))).size == farms.size
}

pub data RollError { line: Size, reason: RollReason }

// The first three cases are Fault's. They're repeated here since callers match them directly.
pub type RollReason =
  | not_csv(csv.ErrorKind)
  | no_column(RollColumn)
  | joined_rows
  | blank_name(RollColumn)
  | repeated_farm(first_line: Size)
  | bad_area
  | bad_paid

pub type RollColumn = farm | station | area_ha | paid

RollColumn is SheetColumn {
  fn title(self) -> Str { @name }

  fn error_for(line: Size, fault: Fault<RollColumn>) -> RollError {
    RollError {
      line,
      reason: match fault {
        :not_csv(kind) => :not_csv(kind)
        :no_column(column) => :no_column(column)
        :joined_rows => :joined_rows
      },
    }
  }
}

RollError is Shown {
  fn text(self) -> Text {
    why: Text = match @reason {
      :not_csv(kind) => describe<RollColumn>(:not_csv(kind))
      :no_column(column) => describe<RollColumn>(:no_column(column))
      :joined_rows => describe<RollColumn>(:joined_rows)
      :blank_name(column) => "{column.name} can't be blank"
      :repeated_farm(first_line) => "this farm is already on line {first_line}"
      :bad_area => "area_ha must be above 0 and at most 100000000, with at most four decimal places"
      :bad_paid => "paid must be blank, or a number from 0 up with at most two decimal places"
    }

    "line {@line}: {why}"
  }
}

pub fn parse_roll(text: Str) -> Roll {
  var farms = List<Farm>(), lines = Map<NameKey, Size>()
  for_each_row(text, RollColumn.all, sheet => {
    farm = Farm {
      name: name_in(sheet, :farm),
      station: name_in(sheet, :station),
      area_ha: area_in(sheet.cell(:area_ha)) else fail refusal(sheet, :bad_area),
      paid: paid_in(sheet.cell(:paid)) else fail refusal(sheet, :bad_paid),
    }

    first_line = lines.get_or_insert(name_key(farm.name), sheet.line())
    if first_line != sheet.line() { fail refusal(sheet, :repeated_farm(first_line)) }
    farms.push(farm)
  })

  farms
}

fn name_in(sheet: Sheet<RollColumn>, column: RollColumn) -> Name {
  Name.of(trimmed(sheet.cell(column))) else fail refusal(sheet, :blank_name(column))
}

fn area_in(cell: Str) -> Area? { Area.of(try Hectares.read(cell)) }

fn paid_in(cell: Str) -> Amount? {
  if cell.is_blank() { 0 } else { Amount.of(try Rupees.read(cell)) }
}

fn refusal(sheet: Sheet<RollColumn>, take reason: RollReason) -> RollError {
  RollError { line: sheet.line(), reason }
}
