// The names of farms and stations, and when two spellings are the same name.
import unicode
import ./sheet { has_line_break }

// A line break would stop a register from being read as the next roll.
pub type Name = Text
  where not it.is_blank(), "can't be blank", not has_line_break(it), "can't have a line break"

// All the spellings of a name have one key. Only `name_key` makes one, so no lookup can skip it.
pub type NameKey { folded: Text }

pub NameKey is Equal

pub fn name_key(name: Str) -> NameKey { NameKey { folded: trimmed(name).lower_ascii() } }

// This also removes no-break spaces, which a spreadsheet doesn't show.
pub fn trimmed(name: Str) -> Str { unicode.trim(name) }

expect name_key(" gooty\t") == name_key("GOOTY\u{a0}")
expect name_key("Rao K") != name_key("RaoK")
expect name_key("É") != name_key("é")
