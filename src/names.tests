import random
import ./gauge_csv { parse_stations }
import ./roll { RollError, parse_roll }
import ./samples { one_of }

const spaces: List<Text> = [" ", "  ", "\t", "\u{a0}", "\u{2009}", "\u{3000}", " \u{200b} "]
const unseen: List<Text> = ["", "", "\u{200b}", "\u{2060}", "\u{feff}"]

// No two of these are the same name, however alike they look.
table Plain   | written: Str {
  two_words   | "rao k"
  one_word    | "raok"
  three_words | "ra o k"
  cyrillic    | "r\u{430}o k"
  telugu      | "రామ్నగర్"
  non_joiner  | "రామ్\u{200c}నగర్"
}

// The name as someone might type or paste it.
fn Plain.typed(self, edit rng: random.Rng) -> Text {
  var typed = ""
  for c in "{one_of(edit rng, ["", " "])}{@written}{one_of(edit rng, ["", " "])}".chars {
    typed += one_of(edit rng, unseen)
    typed += one_of(edit rng, if c == ' ' { spaces } else { ["{c}", "{c}".upper_ascii()] })
  }

  typed + one_of(edit rng, unseen)
}

test "two spellings are one farm or station just when they spell one name" (
  name: Plain,
  other: Plain,
  seed: u32,
) {
  var rng = random.new(seed)
  first = name.typed(edit rng)
  second = other.typed(edit rng)

  rows = "{first},2026-06-01,1,1\n{second},2026-06-02,1,1"
  stations = parse_stations("station,date,main_mm,backup_mm\n{rows}")
  expect stations.size == if name == other { 1 } else { 2 }

  listed = "farm,station,area_ha,paid\n{first},A,1,\n{second},A,1,"
  if name == other {
    expect parse_roll(listed) fails RollError { line: 3, reason: :repeated_farm(2) }
  } else {
    expect parse_roll(listed).map(farm => farm.name) == [unicode.trim(first), unicode.trim(second)]
  }
}
