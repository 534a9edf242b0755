// What a monitor or a clerk may write in a column of their own, in readings or a roll.

// `is_whole` says whether it's a whole cell on one line.
pub table Remark | written: Str                            | is_whole: Bool {
  blank          | ""                                      | true
  plain          | "Anantapur"                             | true
  dated          | "\"checked,2026-05-30,by hand\""        | true
  address        | "\"12, Main Road, Kadiri\""             | true
  escaped        | "\"\"\"\""                              | true
  split_dated    | "\"blocked, cleared\non 2026-05-30\""   | false
  split_address  | "\"12, Main Road,\nKadiri, Anantapur\"" | false
  ditto          | "\""                                    | false
  opening        | "\"funnel"                              | false
  closing        | "8\""                                   | false
}

// A row of these cells, with each remark put in at its place.
pub fn with_remarks(take cells: List<Text>, places: [Int], remarks: [Remark]) -> Text {
  for at, remark in remarks { cells.insert(places[at], remark.written) }
  cells.join(",")
}

pub fn with_remark(take cells: List<Text>, at: Int, remark: Remark) -> Text {
  with_remarks(cells, [at], [remark])
}
