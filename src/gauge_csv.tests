import ./helpers { june }
import ./remarks { Remark, with_remark, with_remarks }

fn rows(text: Str) -> Readings { parse_readings("date,main_mm,backup_mm\n{text}") }

fn complaint(text: Str) -> Text {
  _ = parse_readings(text) catch e { return "{e}" }
  "accepted"
}

// Rows and columns.

test "rows and columns may come in any order, with spaces and other columns" {
  expect parse_readings(
    "\u{feff}Backup_mm, Date ,station,main_mm\r\n3, 2026-06-02 ,A, 1.25\r\n,2026-06-01,A,-999\r\n"
  )
    == Map.of_pairs([
      (june(1), Report { main: -999, backup: none }),
      (june(2), Report { main: 1.25, backup: 3 }),
    ])
}

test "a date may repeat only with the same readings" {
  expect rows("2026-06-01,1,\n2026-06-01,1.0,NA").size == 1
  expect rows("2026-06-01,1,\n2026-06-01,2,") fails ReadingsError { line: 3, reason: :conflict(_) }
}

test "a row whose cells are all blank is skipped, wherever it is and however many it has" {
  var lines: List<Text> = ["date,main_mm,backup_mm", "2026-06-01,1,2", "2026-06-02,3,4"]
  plain = parse_readings(lines.join("\n"))
  lines.insert(each(0..=3), each(",,", " , ,\t", ",", ",,,,,", " ", `"",""`))
  expect parse_readings(lines.join("\n")) == plain
}

test "a skipped row keeps its line, and a row with any cell filled isn't skipped" {
  expect rows(",,\n,,0") fails ReadingsError { line: 3, reason: :bad_date }
  expect rows(",,\n,,,0") fails ReadingsError { line: 3, reason: :not_csv(:wrong_cell_count) }
  expect parse_readings(",,\n,,\n") fails ReadingsError { line: 1, reason: :no_column(:date) }
}

test "a malformed file is refused at its line" {
  expect rows("2026-06-31,1,1") fails ReadingsError { line: 2, reason: :bad_date }
  expect rows("2026-06-01,1,1\n2026-06-02,1") fails ReadingsError { line: 3, reason: :not_csv(_) }
  expect parse_readings("date,main_mm\n") fails ReadingsError {
    line: 1,
    reason: :no_column(:backup_mm),
  }

  expect parse_readings("") fails ReadingsError { line: 1, reason: :no_column(:date) }
}

test "a refusal says where the fault is, and what to mend" {
  header = "date,main_mm,backup_mm"
  expect complaint("date,main_mm\n") == "line 1: there is no column named backup_mm"
  expect complaint("{header}\n1/6/2026,1,1")
    == "line 2: date must be a day of the calendar, written as YYYY-MM-DD"
  expect complaint("{header}\n2026-06-01,1,1O")
    == "line 2: backup_mm must be a number with at most two decimal places, or NA"
  expect complaint("{header}\n2026-06-01,1")
    == "line 2: a row has a different number of cells than the header"
}

test "an extra cell is reported at its own line, even if it opens a quote" {
  expect rows(",,,,\n2026-06-01,1,1,\"\n2026-06-02,1,1\n\"x") fails ReadingsError {
    line: 3,
    reason: :joined_rows,
  }

  expect rows("2026-06-01,1,1,\"") fails ReadingsError {
    line: 2,
    reason: :not_csv(:wrong_cell_count),
  }

  expect rows("2026-06-01,1,\"1") fails ReadingsError { line: 2, reason: :not_csv(:unclosed_quote) }
}

test "a column can't be given twice, since either might be the gauge's" {
  expect complaint("date,main_mm,backup_mm,Main_mm\n2026-06-01,0,0,50")
    == "line 1: two columns have the same name"
}

// What a reading may be.

fn main_cell(written: Str) -> Mm? { rows("2026-06-01,{written},7")[june(1)].main }

test "nil and a trace are readings of zero" {
  expect main_cell(each("0", "0.0", "0.000", "NIL", "T", "tr", "Trace")) == 0
}

test "a blank or a mark such as NA is no reading" {
  expect main_cell(each("", " ", "NA", "n/a", "-", "NaN", "ERR")) is none
}

const lost_words: List<Text> = [
  "NA", "N/A", "#N/A", "NaN", "null", "ND", "NR", "M", "missing", "no data", "ERR", "error",
]

test "each mark that README.md gives for a lost reading is one" {
  expect main_cell(each(lost_words + ["N.A.", "--", "***", "?", ".", "-."])) is none
}

test "a number that can't be read exactly is refused" {
  expect main_cell(
    each("1O", "12mm", "\"12,5\"", "2.499", "१२", "99999999999999999999")
  ) fails ReadingsError { line: 2, reason: :bad_number(:main_mm) }
}

test "a mark outside ASCII is refused, since it may be a number in another script" {
  expect main_cell(each("—", "शून्य")) fails ReadingsError { line: 2, reason: :bad_number(:main_mm) }
}

test "a measurement in letters isn't taken for a lost reading" {
  expect main_cell(each("Tr.", "Nil.")) == 0
  expect main_cell(each("O", "lO", "zero", "no rain", "-do-")) fails ReadingsError {
    line: 2,
    reason: :bad_number(:main_mm),
  }
}

type Printable = u8 where ' ' <= it <= '~'

test "nothing else takes a day from its gauge" (typed: List<Printable>) {
  written = typed.map(byte => "{Char(byte)}").join("")
  found = main_cell("\"{written.replace("\"", "\"\"")}\"") catch _ { return }
  if found is none {
    word = written.trim().replace(".", "")
    expect word.trim_chars(ascii_set("-*?")).is_empty()
      or lost_words.any(lost => lost.equals_no_case_ascii(word))
  }
}

// A row is one line.

test "ditto marks can't swallow a row" {
  text = """
    date,station,main_mm,backup_mm
    2026-06-01,Anantapur,0,0
    2026-06-02,",0,0
    2026-06-03,",90,90
    """

  expect complaint(text) == "line 3: a row must be one line, so remove line breaks and ditto marks"
}

test "a stray quote in the header can't swallow a row" {
  expect parse_readings("date,main_mm,backup_mm,\"\n2026-06-01,1,10,8\"") fails ReadingsError {
    line: 1,
    reason: :joined_rows,
  }
}

// Where a remark may go among the three columns.
type Position = Int where 0 <= it <= 3

test "a file that's accepted gives each day its own row" (at: Position, remarks: [Remark; 4]) {
  var lines: List<Text> = [with_remark(["date", "main_mm", "backup_mm"], at, remarks[0])]
  var written = Readings()
  for day in 1..remarks.size {
    lines.push(with_remark(["{june(day)}", "{day}", "{10 * day}"], at, remarks[day]))
    written[june(day)] = Report { main: Mm(day), backup: Mm(10 * day) }
  }

  readings = parse_readings(lines.join(each("\n", "\r\n"))) catch _ {
    expect remarks.any(remark => not remark.is_whole)
    return
  }

  expect readings == written
}

test "each line of readings is read just as it would be alone" (
  places: [Position; 3],
  remarks: [[Remark; 3]; 3],
) {
  header = with_remarks(["date", "main_mm", "backup_mm"], places, [:blank; 3])
  var body = ""
  for at, own in remarks {
    body += "{with_remarks(["{june(at)}", "{at}", "7"], places, own)}\n"
  }

  var readings = Readings()
  for at, line in body.lines() {
    alone = parse_readings("{header}\n{line}\n") catch e {
      expect complaint("{header}\n{body}") == "{ReadingsError { ..e, line: at + 2 }}"
      return
    }

    expect alone.size == 1
    for date, report in alone { readings[date] = report }
  }

  expect parse_readings("{header}\n{body}") == readings
}

// Many stations.

fn station_rows(text: Str) -> Stations { parse_stations("station,date,main_mm,backup_mm\n{text}") }

test "only a file for many stations needs the column station" {
  expect parse_stations("date,main_mm,backup_mm\n") fails ReadingsError {
    line: 1,
    reason: :no_column(:station),
  }

  expect parse_readings("station,date,main_mm,backup_mm\n,2026-06-01,1,") == rows("2026-06-01,1,")
}

test "each station has its own rows, however its name is spelled" {
  expect station_rows("Gooty,2026-06-01,1,\nKadiri,2026-06-01,2,\n,,,\n GOOTY ,2026-06-02,3,")
    == Map.of_pairs([
      (name_key("gooty"), Station.readable(rows("2026-06-01,1,\n2026-06-02,3,"))),
      (name_key("kadiri"), Station.readable(rows("2026-06-01,2,"))),
    ])
}

test "a station keeps its first fault, and the others are still read" {
  (row, reason): (Str, Reason) = each(
    ("2026-06-31,1,1", :bad_date),
    (",,", :bad_date),
    ("2026-06-02,1O,1", :bad_number(:main_mm)),
    ("2026-06-02,1,2.499", :bad_number(:backup_mm)),
    ("2026-06-01,2,1", :conflict(june(1))),
  )
  stations =
    station_rows("a,2026-06-01,1,1\n A ,{row}\nB,2026-06-01,5,5\na,x,1,1\na,2026-06-03,1,1")
  expect stations[name_key("A")] == :faulty(name: "A", fault: ReadingsError { line: 3, reason })
  expect stations[name_key("B")] == :readable(rows("2026-06-01,5,5"))
}

test "any other fault refuses the file, even at a station that is already faulty" {
  (row, reason): (Str, Reason) = each(
    (" ,2026-06-01,1,1", :blank_station),
    (",x,1O,1", :blank_station),
    ("A,2026-06-01,1", :not_csv(:wrong_cell_count)),
    ("\",2026-06-01,1,1\n\",2026-06-02,1,1", :joined_rows),
    ("B,\",1,1\nC,\",1,1", :joined_rows),
    ("B,2026-06-01,1,\"\nC,1/6/2026,1,\"", :joined_rows),
  )
  _ = station_rows("A,x,1,1\n{row}") catch e {
    expect e == ReadingsError { line: 3, reason }
    return
  }

  panic("the file was accepted")
}

type Few = Int where 1 <= it <= 3
data StationRow { station: Few, day: Few, reading: Few }

test "a station is read just as a file of its own rows would be" (written: List<StationRow>) {
  line_of = written.map(row => "{june(row.day)},{["0", "NA", "1O"][row.reading - 1]},7")
  var text = ""
  for at, row in written { text += "{row.station},{line_of[at]}\n" }

  stations = station_rows(text)
  expect stations.size == Set.of(written.map(row => row.station)).size
  for station in written.map(row => row.station) {
    // The other stations' rows are left blank, which keeps the line numbers.
    var own = ""
    for at, row in written {
      own += if row.station == station { "{line_of[at]}\n" } else { "\n" }
    }

    alone = Station.readable(rows(own)) catch fault { Station.faulty(name: "{station}", fault) }
    expect stations[name_key("{station}")] == alone
  }
}

// Files that are joined end to end.

type HeaderStyle = plain | capitals | spaced | quoted

// How a monitor saves a file: its columns are the usual ones and a note, with two of them swapped.
type Place = Int where 0 <= it <= 4
data Layout { swapped: (Place, Place), style: HeaderStyle, has_byte_order_mark: Bool }

fn Layout.line(self, take cells: List<Text>) -> Text {
  cells.swap(@swapped.0, @swapped.1)
  "{cells.join(",")}\n"
}

const titles: List<Text> = ["station", "date", "main_mm", "backup_mm", "note"]

fn Layout.file(self, station: Str) -> Text {
  header = @line(titles.map(title => match @style {
    :plain => "{title}"
    :capitals => title.upper_ascii()
    :spaced => " {title}\t"
    :quoted => "\"{title}\""
  }))

  mark = if @has_byte_order_mark { "\u{feff}" } else { "" }
  mark + header + @line([station, "2026-06-01", "1", "2", "3"])
}

test "joined files give each station its own gauges, or are refused at the join" (
  first: Layout,
  second: Layout,
) {
  joined = first.file("A") + second.file("B")
  if first.line(titles) == second.line(titles) {
    own = Station.readable(rows("2026-06-01,1,2"))
    expect parse_stations(joined) == Map.of_pairs([(name_key("A"), own), (name_key("B"), own)])
  } else {
    expect parse_stations(joined) fails ReadingsError { line: 3, .. }
  }
}

test "a later header is judged by its four columns, however many cells it has" {
  start = "station,date,main_mm,backup_mm,note\nA,2026-06-01,1,2,\n"
  for others in ["", ",remark", ",note,observer"] {
    expect parse_stations("{start}station,date,main_mm,backup_mm{others}") == parse_stations(start)
  }

  for header in ["date,main_mm,backup_mm", "station,date,main_mm", ",Date,,,", "main_mm"] {
    expect parse_stations(start + header) fails ReadingsError { line: 3, reason: :headers_differ }
  }
}

test "main_mm in an ignored column makes a header only in a file for many stations" {
  text = "station,date,main_mm,backup_mm,note\nA,2026-06-01,1,2,Main_mm\u{a0}"
  expect parse_stations(text) fails ReadingsError { line: 2, reason: :headers_differ }
  expect parse_readings(text) == rows("2026-06-01,1,2")
}
