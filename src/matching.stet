// When two names are the same, in either file.
import unicode

const dot_above = '\u{307}'

// Names match if they have the same key. It ignores their case. Turkish pairs I with ı and İ with
// i, where other languages pair I with i, so those four count as one letter.
pub fn name_key(name: Str) -> Text {
  folded = unicode.name_key(name)
  if folded.is_ascii() { return folded }
  var key = "", is_on_i = false
  for char in unicode.nfd(folded).chars {
    if unicode.category(char) is not :nonspacing_mark { is_on_i = char is 'i' | 'ı' }
    if is_on_i and char == dot_above { continue }
    key.push_char(if char == 'ı' { 'i' } else { char })
  }

  key
}
