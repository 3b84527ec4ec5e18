// Compares names as a farmer would, reading them in the report.
import unicode

// The report puts these where a paddock's name would go.
pub const total = "Total"
pub const no_paddock = "-"

fn is_tab_or_line_break(char: Char) -> Bool { char.is_space() and char.is_unsafe_to_print() }

// Trims a name, and makes each run of tabs and line breaks in it one space.
pub fn tidy(name: Str) -> Text {
  parts = unicode.split_where(unicode.trim(name), is_tab_or_line_break)
  parts.filter(part => not part.is_empty()).join(" ")
}

// A table leaves out the other characters, or shows them all as U+FFFD.
fn is_legible(char: Char) -> Bool {
  not (unicode.is_default_ignorable(char) or char.is_unsafe_to_print() or char == '\u{fffd}')
}

// Two names have the same key if they differ only in case, in the kind or number of their spaces,
// tabs and line breaks, or in characters that can't be read. A name that looks blank has an empty
// key.
pub fn key(name: Str) -> Text {
  var legible = ""
  for char in name.chars {
    if char.is_space() or is_legible(char) { legible.push_char(char) }
  }

  unicode.name_key(unicode.words(legible).join(" "))
}

const keys_of_totals: List<Text> = ["total", "totals", "subtotal", "grand total", "sum"]

// Whether a spreadsheet's row of totals would have this name.
pub fn marks_totals(name: Str) -> Bool { keys_of_totals.has(key(name).trim_suffix(":")) }
