// Decides when two item names, or two references, are the same.
import unicode

// Returns true if there's nothing but spaces and invisible characters.
pub fn is_blank(name: Str) -> Bool {
  name.chars.all(char => char.is_space() or unicode.is_default_ignorable(char))
}

// Gives each name one spelling, so that later code can compare names exactly.
pub type Spellings { first_by_key: Map<Text, Text> = Map() }

pub fn Spellings.new() -> Spellings { Spellings {} }

// Returns the name as it was first written, less the spaces around it. A blank one is empty.
pub fn Spellings.as_first_written(edit self, name: Str) -> Text {
  if is_blank(name) { return "" }
  @first_by_key.get_or_insert_by(key(name), () => unicode.trim(name))
}

// Returns the name as it was first written, or none if it hasn't been. Asking doesn't count as
// writing it, so a name that's ignored can't decide how a later one is printed.
pub fn Spellings.find(self, name: Str) -> Text? {
  if is_blank(name) { return none }
  @first_by_key.get(key(name))
}

// Returns the name as it's matched. Invisible characters go first, since one can split a run of
// spaces, or a letter from its accent.
pub fn key(name: Str) -> Text {
  var visible = ""
  for char in name.chars {
    if not unicode.is_default_ignorable(char) { visible.push_char(char) }
  }

  unicode.nfc(unicode.words(visible).join(" "))
}
