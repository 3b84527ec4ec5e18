// Compares paddocks' names as a farmer would, reading them in the report.
import unicode

// The report puts these where a paddock's name would go.
pub const total = "Total"
pub const no_paddock = "-"

// A table leaves out the other characters, or shows them all as U+FFFD.
fn is_legible(char: Char) -> Bool {
  not (unicode.is_default_ignorable(char) or char.is_unsafe_to_print() or char == '\u{fffd}')
}

// Two names have the same key if they differ only in case, in the kind or number of their spaces,
// or in characters that can't be read. A name that looks blank has an empty key.
pub fn key(name: Str) -> Text {
  var legible = ""
  for char in name.chars {
    if is_legible(char) { legible.push_char(char) }
  }

  unicode.name_key(unicode.words(legible).join(" "))
}

pub fn is_reserved(name: Str) -> Bool { key(name) == key(total) or key(name) == key(no_paddock) }
