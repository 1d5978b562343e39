// How names are compared and shown.
import system

const digits = ascii_set_where(byte => byte.is_digit())

spec fn ends_in_digit(name: [u8]) -> Bool { name.last() is some(byte) and '0' <= byte <= '9' }

// The name with a zero byte in place of each number.
pub spec fn without_numbers(name: [u8]) -> [u8] {
  last = name.last() else return []
  start = name[..name.size - 1]
  if not ends_in_digit(name) { return without_numbers(start) + [last] }
  if ends_in_digit(start) { without_numbers(start) } else { without_numbers(start) + [0] }
}

proof fn other_bytes_are_kept(start: [u8], more: [u8]) {
  require every byte in more { not '0' <= byte <= '9' }
  decreases more.size
  claim without_numbers(start + more) == without_numbers(start) + more

  if more.size > 0 { other_bytes_are_kept(start, more[..more.size - 1]) }
}

// Returns the name with each number blanked out, so that a1.txt and a200.txt are the same.
// No name or link target can contain the usual blank.
pub fn pattern(name: Str, blank: Char = '\u{0}') -> Text {
  claim if blank == '\u{0}' { result.bytes == without_numbers(name.bytes) }

  var text = "", is_in_number = false
  spec var done: List<u8> = []
  for char in name.chars {
    invariant done + _rest.bytes == name.bytes and is_in_number == ends_in_digit(done)
    invariant if blank == '\u{0}' { text.bytes == without_numbers(done) }

    is_digit = char is '0'..='9'
    prove if not is_digit {
      without_numbers(done + "{char}".bytes) == without_numbers(done) + "{char}".bytes
    } by {
      other_bytes_are_kept(done, "{char}".bytes)
    }

    spec done = done + "{char}".bytes
    if not is_digit { text.push_char(char) } else if not is_in_number { text.push_char(blank) }
    is_in_number = is_digit
  }

  text
}

// Returns where each number in the name starts and ends.
pub fn number_places(name: Str) -> List<(Int, Int)> {
  var places = List<(Int, Int)>(), at = 0
  while at < name.size {
    end = name.bytes.skip(at, digits)
    if end > at { places.push((at, end)) }
    at = max(end, at + 1)
  }

  places
}

// A key that compares names from the left, and each number by its value, so a2 is before a10.
pub fn order(name: Str) -> (List<u8>, Int, Text) { (by_value(name), name.size, name) }

// A key that's the same for names that only differ in how their numbers are padded.
fn by_value(name: Str) -> List<u8> {
  var key = List<u8>()
  for part in name.bytes.chunks_by(byte => byte.is_digit()) {
    if part[0].is_digit() {
      // A number goes before any character, and a short one before a long one. Linux's paths are
      // under 4,096 bytes, so its length fits.
      number = part[part.skip(0, "0")..]
      key.push(0)
      key.put_be16(u16(number.size))
      key.extend(number)
    } else {
      key.extend(part)
    }
  }

  key
}

// Returns the type of a file, such as ".jpg", or "" if its name doesn't give one. A number, as in
// log.1, isn't a type.
pub fn extension(name: Str) -> Text {
  (stem, some(ending)) = name.cut_last('.') else return ""
  if stem.is_empty() or ending.bytes.all(byte => byte.is_digit()) { return "" }
  ".{ending.lower_ascii()}"
}

// It has none of ASCII's control codes, such as a newline or an escape.
pub spec fn is_plain(text: [u8]) -> Bool {
  every byte in text { byte >= ' ' and byte != 0x7f }
}

pub spec fn are_plain(texts: [Text]) -> Bool {
  every text in texts { is_plain(text.bytes) }
}

// Escapes whatever could break a line, steer a terminal, or pass for a range, for something that's
// left out or for the two spaces that end a name in the outline.
pub fn escaped(name: Str) -> Text {
  claim is_plain(result)

  // A name often follows a space, and a second one would start a warning or a note.
  claim result.is_empty() or result[0] != ' '

  escaped_part(name, is_start: true)
}

// Escapes part of a name, such as what follows a range's number.
pub fn escaped_part(part: Str, is_start: Bool) -> Text {
  claim is_plain(result)
  claim if is_start { result.is_empty() or result[0] != ' ' }

  var text = ""
  for char in part.chars {
    may_follow_space = if text.is_empty() { is_start } else { text.ends_with(" ") }
    if char is '\\' | '{' | '}' | '…' {
      text.add("\\{char}")
    } else if char.is_unsafe_to_print() or (char == ' ' and may_follow_space) {
      for byte in system.raw_name_bytes("{char}") { text.add("\\x{Int(byte).hex(2)}") }
    } else {
      text.push_char(char)
    }
  }

  text
}

expect pattern("a1.txt") == pattern("a200.txt")
expect pattern("a1.txt") != pattern("a.txt") and pattern("a1.txt") != pattern("a#.txt")
expect order("a2") < order("a10") and order("a10") < order("b1")
expect order("1-z") < order("02-a") and order("9".repeat(30)) < order("1".repeat(31))
expect extension("a.tar.GZ") == ".gz" and extension(each("a", ".profile", "log.1", "a.")) == ""
expect escaped("café 1.txt") == "café 1.txt"
expect escaped(`a{1..9}\`) == `a\{1..9\}\\`
expect escaped("a\n\u{1b}[2J  b") == `a\x0a\x1b[2J \x20b`
expect escaped(system.decode_file_name(['a', 0xff])) == `a\xff`

test "any name is safe to print once it's escaped" (name: List<u8>) {
  shown = escaped(system.decode_file_name(name))
  expect shown.char_list().all(char => not char.is_unsafe_to_print()) and not shown.contains("  ")
}
