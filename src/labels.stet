// How the outline writes the name of an entry or a row.
import ./names { is_plain }
import ./rows { Row }
import ./tree { Entry }

// How many alike folders are named, if they aren't a range.
const most_alike_named = 3

// Only exact copies have a bare count.
spec fn count_as_written(row: Row) -> [u8] {
  count = "/ ×" + decimal_with_commas(row.members.size)
  if row.form is :alike(:exact, _) { count } else { count + "~" }
}

// Only folders are called similar.
spec fn count_of_series(row: Row) -> [u8] {
  if row.members[0].kind is not :folder(_) { return [] }
  "/ " + decimal_with_commas(row.members.size) + " similar"
}

pub fn of_row(row: Row) -> Text {
  claim is_plain(result)
  claim if row.form is :range(range) { result == range.label() }
  claim if row.form is :alike(_, some(range)) { result == range.label() + count_as_written(row) }
  claim if row.form is :alike(_, _) { result.bytes.ends_with(count_as_written(row)) }
  claim if row.form is :series(naming) { result == naming.label() + count_of_series(row) }

  match row.form {
    :single => of_entry(row.first())
    :range(range) => range.label()
    :alike(strictness, range) => {
      mark = if strictness is :exact { "" } else { "~" }
      "{range?.label() else first_names(row)}/ ×{row.members.size.with_commas()}{mark}"
    }
    :series(naming) if row.first().kind is :folder(_) =>
      "{naming.label()}/ {row.members.size.with_commas()} similar"
    :series(naming) => naming.label()
  }
}

// Rewrites a label for a list such as "a, b and 3 more", so that no name in it can pass for
// several.
pub fn in_list(label: Str) -> Text {
  claim if is_plain(label) { is_plain(result) }

  var text = "", is_in_braces = false, is_escaped = false
  for char in label.chars {
    if char == ' ' and not is_in_braces and text.strip_suffix(",") is some(start) {
      text = start + `\,`
    }

    if char is '{' | '}' and not is_escaped { is_in_braces = char == '{' }
    is_escaped = char == '\\' and not is_escaped
    text.push_char(char)
  }

  if text.strip_suffix(" more") is some(start) { start + `\x20more` } else { text }
}

// Writes each number in the name as #, but keeps a file's type, as in s#.mp3.
pub fn of_pattern(entry: Entry) -> Text {
  claim is_plain(result)

  numbered = if entry.type_digit() is none { entry.name[..] } else { entry.name.cut_last('.').0 }
  name = names.pattern(numbered, blank: '#') + entry.name[numbered.size..]
  of_entry(Entry { ..entry, name })
}

// Between braces, commas and pairs of dots are escaped too, or one name could pass for several.
fn first_names(row: Row) -> Text {
  claim is_plain(result)

  var parts = row.members.first_items(most_alike_named)
    .map(entry => names.escaped(entry.name).replace(",", `\,`).replace("..", `\.\.`))
  if row.members.size > parts.size { parts.push(" +{row.members.size - parts.size} more") }
  "\{{parts.join(",")}}"
}

pub fn of_entry(entry: Entry) -> Text {
  claim is_plain(result)

  name = names.escaped(entry.name)
  if entry.kind is :folder(_) and not name.ends_with("/") { "{name}/" } else { name }
}

pub fn of_type(extension: Str) -> Text {
  claim is_plain(result)

  if extension.is_empty() { "files with no extension" } else { "{names.escaped(extension)} files" }
}
