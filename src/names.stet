// The names of farms and stations, and when two spellings are the same name.
import unicode

// A line break would stop a register from being read as the next roll.
pub type Name = Text
  where not it.is_blank(), "can't be blank", not has_line_break(it), "can't have a line break"

pub fn has_line_break(text: Str) -> Bool { text.has('\n') or text.has('\r') }

// All the spellings of a name have one key. Only `name_key` makes one, so no lookup can skip it.
pub type NameKey { folded: Text }

pub NameKey is Equal

pub fn name_key(name: Str) -> NameKey {
  var folded = "", follows_space = false
  folded.reserve(name.size)
  for c in name.chars {
    if c.is_space() {
      follows_space = true
    } else if not is_ignored(c) {
      if follows_space and not folded.is_empty() { folded.push(' ') }
      folded.push_char(c.lower_ascii())
      follows_space = false
    }
  }

  NameKey { folded }
}

// The joiners U+200C and U+200D aren't among these, since they change how a word is written.
fn is_ignored(c: Char) -> Bool { c is '\u{200b}' | '\u{2060}' | '\u{feff}' }

// This also removes no-break spaces, which a spreadsheet doesn't show.
pub fn trimmed(name: Str) -> Str { unicode.trim(name) }

expect name_key(" gooty\t") == name_key("GOOTY\u{a0}")
expect name_key("Rao K") != name_key("RaoK")
expect Name.of("\u{200b} \u{2060}\u{a0}\u{feff}") is none
expect name_key("É") != name_key("é")
