// The files in examples/, and the changes to them that several tests make.

pub const example_policy: Str = embed "../examples/groundnut.json"
pub const example_readings: Str = embed "../examples/readings.csv"
pub const example_statement: Str = embed "../examples/statement.txt"

// The example's readings, with one for their only missing day.
pub const mended_readings: Text = example_readings.replace("07-30,-999,", "07-30,0,")

// The rows of these readings, each with this station as its first cell.
pub fn rows_at(station: Str, readings: Str) -> List<Text> {
  readings.lines()[1..].map(row => "{station},{row}")
}

pub fn stations_file(rows: [Text]) -> Text { "station,date,main_mm,backup_mm\n{rows.join("\n")}\n" }
