// How names are compared and shown.
import system

// Returns the name with each run of digits blanked out, so that a1.txt and a200.txt are the same.
// No name or link target can contain the usual blank.
pub fn pattern(name: Str, blank: Char = '\u{0}') -> Text {
  var text = "", is_in_number = false
  for char in name.chars {
    is_digit = char is '0'..='9'
    if not is_digit { text.push_char(char) } else if not is_in_number { text.push_char(blank) }
    is_in_number = is_digit
  }

  text
}

// A key that sorts a2 before a10.
pub fn order(name: Str) -> (Text, Int, Text) { (pattern(name), name.size, name) }

// Returns the type of a file, such as ".jpg", or "" if its name doesn't give one. A number, as in
// log.1, isn't a type.
pub fn extension(name: Str) -> Text {
  (stem, some(ending)) = name.cut_last('.') else return ""
  if stem.is_empty() or ending.bytes.all(byte => byte.is_digit()) { return "" }
  ".{ending.lower_ascii()}"
}

// Escapes whatever could break a line, steer a terminal, or pass for a range or for the two spaces
// that end a name in the outline.
pub fn escaped(name: Str) -> Text {
  var text = ""
  for char in name.chars {
    if char is '\\' | '{' | '}' {
      text.add("\\{char}")
    } else if char.is_unsafe_to_print() or (char == ' ' and text.ends_with(" ")) {
      for byte in system.raw_name_bytes("{char}") { text.add("\\x{Int(byte).hex(2)}") }
    } else {
      text.push_char(char)
    }
  }

  text
}

expect pattern("a1.txt") == pattern("a200.txt")
expect pattern("a1.txt") != pattern("a.txt") and pattern("a1.txt") != pattern("a#.txt")
expect order("a2") < order("a10") and order("a10") < order("b1")
expect extension("a.tar.GZ") == ".gz" and extension(each("a", ".profile", "log.1", "a.")) == ""
expect escaped("café 1.txt") == "café 1.txt"
expect escaped(`a{1..9}\`) == `a\{1..9\}\\`
expect escaped("a\n\u{1b}[2J  b") == `a\x0a\x1b[2J \x20b`
expect escaped(system.decode_file_name(['a', 0xff])) == `a\xff`

test "any name is safe to print once it's escaped" (name: List<u8>) {
  shown = escaped(system.decode_file_name(name))
  expect shown.char_list().all(char => not char.is_unsafe_to_print()) and not shown.contains("  ")
}
