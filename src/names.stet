// Names, and when two spellings are the same one.
import unicode

// The name of a person or a company, or the label of a line.
pub type Name = Text where it.chars.any(is_visible), "can't be blank"

fn is_visible(char: Char) -> Bool {
  unicode.char_width(char) > 0 and not char.is_space() and not unicode.is_default_ignorable(char)
}

pub fn is_same_name(a: Name, b: Name) -> Bool { unicode.name_key(a) == unicode.name_key(b) }

// `key` is a `unicode.name_key`, which ignores case and the spaces at either end.
pub spec fn if_named(name: Str, key: Str, cents: Int) -> Int {
  if unicode.name_key(name) == key { cents } else { 0 }
}
