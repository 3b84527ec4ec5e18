// Helpers that several modules' tests share.
import time { Date }
import unicode

// A day in March 2027.
pub fn march(day: Int) -> Date { Date.of(2027, 3, day) else panic("that's a date") }

// Each bit of `capitals` says whether one character becomes a capital. They repeat after 16.
pub fn capitalize(text: Str, capitals: u16) -> Text {
  var typed = ""
  for at, char in text.char_list() {
    is_capital = ((capitals >> (at % 16)) & 1) == 1
    typed.push_char(if is_capital { unicode.upper_char(char) } else { char })
  }

  typed
}
