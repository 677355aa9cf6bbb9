// Students' names, which also name their files and begin their lines in the report.
import unicode

const max_length = 40

pub fn rule() -> LogLine {
  "a name is 1 to {max_length} letters, digits, spaces, hyphens, apostrophes or periods, beginning with a letter"
}

pub fn is_valid(name: Str) -> Bool {
  var length = 0, is_after_letter = false
  for char in unicode.nfc(name).chars {
    // Some letters and accents are invisible, and would let one name pass for another.
    if unicode.is_default_ignorable(char) { return false }
    if is_after_letter and is_accent(char) { continue }

    is_after_letter = unicode.is_letter(char)
    if not is_after_letter and (length == 0 or not may_follow_a_letter(char)) { return false }
    length += 1
  }

  1 <= length <= max_length
}

fn is_accent(char: Char) -> Bool { unicode.category(char) is :nonspacing_mark | :spacing_mark }

fn may_follow_a_letter(char: Char) -> Bool {
  unicode.is_digit(char) or char is ' ' | '-' | '\'' | '’' | '.'
}

// Names with the same key are the same student's.
pub fn key(name: Str) -> Text { unicode.name_key(name) }
