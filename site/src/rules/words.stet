// Splitting typed text into words and symbols.
import unicode

// Splits "-Total**2" into "-", "total", "**" and "2". An accent comes out the same however it was
// typed.
pub fn split(text: Str) -> List<Text> {
  var spaced = "", was_symbol = false
  for letter in unicode.nfc(unicode.lower(text)).chars {
    if is_symbol_char(letter) != was_symbol { spaced.add(" ") }
    was_symbol = is_symbol_char(letter)
    if is_gap(letter) { spaced.add(" ") } else { spaced.push_char(letter) }
  }

  spaced.words().list().map(word => "{word}")
}

// The text's words and symbols, with one space between each and the next.
pub fn tidy(text: Str) -> Text { split(text).join(" ") }

fn is_symbol_char(letter: Char) -> Bool {
  letter != '_' and unicode.is_punctuation_or_symbol(letter)
}

// Text that's pasted from a document may have spaces that aren't ASCII's, or that can't be seen.
fn is_gap(letter: Char) -> Bool {
  letter.is_space() or not unicode.is_printable(letter) or unicode.trim("{letter}").is_empty()
}

pub fn is_symbol(word: Str) -> Bool { word.char_list().any(is_symbol_char) }

expect split(" -Total**2\u{a0}plus my_sum ") == ["-", "total", "**", "2", "plus", "my_sum"]
expect split("größer ≥") == ["größer", "≥"]
expect tidy(" Y  Times*z ") == "y times * z"
