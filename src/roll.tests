import ./remarks { Remark, with_remark, with_remarks }

fn rows(text: Str) -> Roll { parse_roll("farm,station,area_ha,paid\n{text}") }

fn complaint(text: Str) -> Text {
  _ = parse_roll(text) catch e { return "{e}" }
  "accepted"
}

// Rows and columns.

test "columns may come in any order, with spaces, other columns and blank rows" {
  expect parse_roll(
    "\u{feff}Paid, Station ,village,farm,area_ha\r\n,Kadiri,x,F2,1.50\r\n,,,\r\n 7.5 , gooty ,, F1 ,2"
  )
    == [
      Farm { name: "F2", station: "Kadiri", area_ha: 1.5, paid: 0 },
      Farm { name: "F1", station: "gooty", area_ha: 2, paid: 7.5 },
    ]
}

test "each of the four columns is needed" {
  column = each(RollColumn.all)
  expect complaint("farm,station,area_ha,paid\n".replace(column.name, "other"))
    == "line 1: there is no column named {column.name}"
}

test "a roll may have no farms" { expect rows(each("", ",,,\n")).is_empty() }

test "a row may be of any length" { expect rows("{"F".repeat(2_000_000)},A,1,").size == 1 }

test "a file that's cut off inside a quote is refused for that" {
  expect complaint("\"farm") == "line 1: a quote isn't closed"
}

test "a refusal says where the fault is, and what to mend" {
  (row, why) = each(
    (" ,A,1,", "farm can't be blank"),
    ("F2,\u{a0},1,", "station can't be blank"),
    (" f1 ,B,2,", "this farm is already on line 2"),
    ("F2,A,0,", "area_ha must be above 0 and at most 100000000, with at most four decimal places"),
    ("F2,A,1,-1", "paid must be blank, or a number from 0 up with at most two decimal places"),
    ("F2,A,1", "a row has a different number of cells than the header"),
    ("F2,A,1,6,281.25", "a row has a different number of cells than the header"),
    ("F2,\",1,\nF3,\",1,", "a row must be one line, so remove line breaks and ditto marks"),
  )
  expect complaint("farm,station,area_ha,paid\nF1,A,1,\n,,,\n{row}") == "line 4: {why}"
}

// What a farm may be.

test "an area is refused just where --area would refuse it" {
  expect rows("F1,A,0.0001,\nF2,A,100000000,").map(farm => farm.area_ha) == [0.0001, 100_000_000]
  area = each("", "0", "-1", "0.00001", "100000000.0001", "1 ha")
  expect rows("F1,A,{area},") fails RollError { line: 2, reason: :bad_area }
}

test "paid is an exact amount that isn't negative" {
  expect rows("F1,A,1,0\nF2,A,1,1.500").map(farm => farm.paid) == [0, 1.5]
  paid = each("-1", "-0.01", "1.005", "NA", "-", "Rs 5", `"6,281.25"`, "99999999999999999999")
  expect rows("F1,A,1,{paid}") fails RollError { line: 2, reason: :bad_paid }
}

test "a roll that's built in code can't repeat a farm either" {
  farm = Farm { name: "F1", station: "A", area_ha: 1 }
  expect Roll.of([farm, Farm { ..farm, name: "F2" }]) is not none
  expect Roll.of([farm, Farm { ..farm, name: " f1" }]) is none
}

test "a farm that's built in code can't have a line break in its name or station" {
  expect Name.of(each("Rao\nK", "Rao\rK", "Rao K\n")) is none
}

// A row is one line.

test "a line break in any cell refuses a roll, even in the header or a blank row" {
  var lines: List<Text> = ["farm,station,area_ha,paid,note", "F1,A,1,,", ",,,,", "F2,A,1,5,ok"]
  (row, column) = (each(0..4), each(0..5))
  var cells = lines[row].split(',').map(cell => Text(cell))
  cells[column] = "\"{cells[column]}{each("\n", "\r\n", "\r")}\""
  lines[row] = cells.join(",")
  expect complaint(lines.join("\n")) == "{RollError { line: row + 1, reason: :joined_rows }}"
}

// Where a remark may go among the four columns.
type Position = Int where 0 <= it <= 4

test "a roll that's accepted has every farm" (at: Position, remarks: [Remark; 4]) {
  var lines: List<Text> = [with_remark(["farm", "station", "area_ha", "paid"], at, remarks[0])]
  var written = List<Farm>()
  for number in 1..remarks.size {
    lines.push(with_remark(["F{number}", "A", "{number}", "5"], at, remarks[number]))
    written.push(Farm { name: "F{number}", station: "A", area_ha: Hectares(number), paid: 5 })
  }

  farms = parse_roll(lines.join(each("\n", "\r\n"))) catch _ {
    expect remarks.any(remark => not remark.is_whole)
    return
  }

  expect farms == written
}

test "each line of a roll is read just as it would be alone" (
  places: [Position; 3],
  remarks: [[Remark; 3]; 3],
) {
  header = with_remarks(["farm", "station", "area_ha", "paid"], places, [:blank; 3])
  var body = ""
  for at, own in remarks {
    body += "{with_remarks(["F{at}", "A", "{at + 1}", ""], places, own)}\n"
  }

  var farms = List<Farm>()
  for at, line in body.lines() {
    alone = parse_roll("{header}\n{line}\n") catch e {
      expect complaint("{header}\n{body}") == "{RollError { ..e, line: at + 2 }}"
      return
    }

    expect alone.size == 1
    farms.push(alone[0])
  }

  expect parse_roll("{header}\n{body}") == farms
}
