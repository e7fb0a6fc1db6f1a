// When two names are the same, in either file.
import unicode

const dot_above = '\u{307}'

// Names match if they have the same key. It ignores their case. Turkish pairs I with ı and İ with
// i, where other languages pair I with i, so those four count as one letter.
fn name_key(name: Str) -> Text {
  folded = unicode.name_key(name)
  if folded.is_ascii() { return folded }
  var key = "", is_on_i = false
  for char in unicode.nfd(folded).chars {
    if unicode.category(char) is not :nonspacing_mark { is_on_i = char is 'i' | 'ı' }
    if is_on_i and char == dot_above { continue }
    key.push_char(if char == 'ı' { 'i' } else { char })
  }

  key
}

pub spec fn key(name: Str) -> [u8] { name_key(name) }

// Numbers the families, the teachers or the buildings from 0, in the order that they're first seen.
pub type Names { numbers: Map<Text, Size> }

// True if each name's number is its position in the list.
pub spec fn Names.are_for(self, names: [Text]) -> Bool {
  @numbers.size == names.size
    and (every at, name in names { @numbers.get(name_key(name)) == at })
    and every known, number in @numbers { number < names.size and key(names[number]) == known }
}

pub fn Names.new() -> Names { Names { numbers: Map() } }

// The names have to be distinct for each one's number to be its position.
pub fn Names.of(names: [Text]) -> Names {
  var numbered = Names.new()
  for name in names { _ = numbered.add(name) }
  numbered
}

// Gives a name that's new the next number.
pub fn Names.number(edit self, name: Str) -> Size {
  next = @numbers.size
  @numbers.get_or_insert(name_key(name), next)
}

// Returns false if the name was already there.
pub fn Names.add(edit self, name: Str) -> Bool {
  next = @numbers.size
  @number(name) == next
}

pub fn Names.find(self, name: Str) -> Size? { @numbers.get(name_key(name)) }
