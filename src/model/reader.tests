// Reads an outline back as README.md tells a person to. It uses nothing from the program.
import system

pub data Printed { count: Int, size: Text, depth: Int, label: Text, warning: Text, note: Text }

pub fn number(text: Str) -> Int {
  text.replace(",", "").to_int() else panic("no number: {text}")
}

pub fn read_page(text: Str) -> List<Printed> {
  lines = text.lines()
  top_starts = lines[0].find_bytes("top/") else panic("the first line is the top's")
  lines.map(line => {
    (count, size) = line[..top_starts].trim().cut_text("  ")
    (indent, branch) = line[top_starts..].cut_text("─ ")
    (label, remarks) = cut_before_remark(branch else indent)
    (warning, note) = if remarks.starts_with("[") {
      cut_before_remark(remarks)
    } else {
      ("", remarks)
    }

    Printed {
      count: number(count),
      size: (size else "").trim(),
      depth: if branch is none { 0 } else { indent.char_count() / 3 + 1 },
      label,
      warning,
      note,
    }
  })
}

// A name may end in one space, but never has two in a row.
fn cut_before_remark(text: Str) -> (Text, Text) {
  at = min(text.find_bytes("  [") else text.size, text.find_bytes("  (") else text.size)
  (text[..at], text[at..].trim_start())
}

// Splits at each `separator` that isn't escaped.
fn split_unescaped(text: Str, separator: u8) -> List<Text> {
  var parts = List<Text>(), start = 0, at = 0
  while at < text.size {
    if text[at] == separator {
      parts.push(text[start..at])
      start = at + 1
    }

    at += if text[at] == '\\' { 2 } else { 1 }
  }

  parts.push(text[start..])
  parts
}

pub fn unescaped(text: Str) -> Text {
  var bytes = List<u8>(), rest = text.bytes
  while not rest.is_empty() {
    (byte, size) = match rest {
      ['\\', 'x', ..] => (u8(rest[2..4].parse_digits(16) else panic("bad escape in {text}")), 4)
      ['\\', escaped, ..] => (escaped, 2)
      else => (rest[0], 1)
    }

    bytes.push(byte)
    rest = rest[size..]
  }

  system.decode_file_name(bytes)
}

// The names that a label spells out, and how many more it counts. `times` is the number after ×,
// and `is_marked` says whether a ~ follows that. A label with {#} spells none, and is a `stencil`.
// `similar` is the count before that word.
pub data Spelled {
  names: List<Text>,
  stencil: Text? = none,
  more: Int = 0,
  around: (Text, Text)? = none,
  times: Int?,
  is_marked: Bool,
  similar: Int? = none,
}

pub fn spelled(label: Str) -> Spelled {
  if label.strip_suffix(" similar")?.cut_text("/ ") is some((folders, some(count))) {
    return Spelled { ..spelled(folders), similar: number(count) }
  }

  (name, after) = label.cut_text("/ ×")
  times = after.map(text => number(text.trim_suffix("~")))
  is_marked = after?.ends_with("~") else false
  if name.contains(`{#}`) {
    return Spelled { names: [], stencil: unescaped(name), times, is_marked }
  }

  [before, rest] = split_unescaped(name.trim_suffix("/"), '{')[..]
    else return Spelled { names: [unescaped(name.trim_suffix("/"))], times, is_marked }

  [inside, ending] = split_unescaped(rest, '}')[..] else panic("braces don't match in {label}")
  var middles = List<Text>(), more = 0
  for each in split_unescaped(inside, ',') {
    part = if more > 0 { each.trim_start() } else { each[..] }
    if part.strip_prefix(" +")?.strip_suffix(" more") is some(count) {
      more += number(count)
    } else if part.cut_text("..") is (first, some(last)) {
      for value in number(first)..=number(last) { middles.push(value.zero_pad(first.size)) }
    } else {
      middles.push(unescaped(part))
    }
  }

  (prefix, suffix) = (unescaped(before), unescaped(ending))
  Spelled {
    names: middles.map(middle => prefix + middle + suffix),
    more,
    around: (prefix, suffix),
    times,
    is_marked,
  }
}

// Returns the labels that a line such as "… a, b{1..3} and 5 more" names, and how many more it
// counts.
pub fn lumped(label: Str) -> (List<Text>, Int) {
  var rest = label.trim_prefix("… "), more = 0
  if rest.strip_suffix(" more") is some(start) {
    (named, count) = start.cut_last(' ')
    more = number(count else named)
    if count is none { return ([], more) }
    rest = named.trim_suffix(" and")
  }

  var labels = List<Text>(), is_unfinished = false
  for piece in rest.split_text(", ") {
    if is_unfinished { labels[labels.size - 1].add(", {piece}") } else { labels.push(piece) }
    last = labels[labels.size - 1]
    is_unfinished = split_unescaped(last, '{').size > split_unescaped(last, '}').size
      or last.replace(`\\`, "").ends_with(`\`)
  }

  (labels, more)
}

// Returns the first and last names that a series' note gives.
pub fn Printed.ends(self) -> (Text, Text)? {
  (parts, _) = lumped(@note.trim_prefix("(").trim_suffix(")"))
  first = try parts.filter_map(part => part.strip_prefix("first ")).first()
  last = try parts.filter_map(part => part.strip_prefix("last ")).first()
  (unescaped(first.trim_suffix("/")), unescaped(last.trim_suffix("/")))
}

// Returns the size and the name that a note ends with, as in ", 900.0 GB in cam17/".
pub fn Printed.outsized(self) -> (Text, Text)? {
  (parts, _) = lumped(@note.trim_prefix("(").trim_suffix(")"))
  (size, some(name)) = (try parts.last()).cut_text("B in ") else return none
  ("{size}B", unescaped(name))
}

// The most serious come first.
pub const oddities: List<(Text, Text)> = [
  ("loop", "loops"),
  ("locked folder", "locked folders"),
  ("unreadable entry", "unreadable entries"),
  ("odd one out", "odd ones out"),
  ("gap", "gaps"),
  ("broken link", "broken links"),
  ("special file", "special files"),
]

fn singular(words: Str) -> Text {
  (oddities.first_where(pair => words == pair.0 or words == pair.1) else panic("what's {words}?")).0
}

// How many of each oddity a line tells of. `in_all` is the top line's sum of the other lines.
pub data Told {
  own: Map<Text, Int> = Map(),
  in_all: Map<Text, Int> = Map(),
  path: (Text, Text)? = none,  // the most serious of those that are only counted, and its path
}

// `members` is how many entries the line's label stands for.
pub fn Printed.told(self, members: Int) -> Told {
  var told = Told {}
  inside = @warning.strip_prefix("[! ")?.strip_suffix("]") else return told
  for part in inside.split_text("; ") {
    if part.strip_prefix("in all: ") is some(counts) {
      add_counts(edit told.in_all, counts)
    } else if part.starts_with("odd one") {
      add_counts(edit told.own, "{members} odd ones out")
    } else if part[0].is_digit() {
      (counts, path) = part.replace(", as at ", ": ").cut_text(": ")
      add_counts(edit told.own, counts)
      worst = singular(counts.cut_text(", ").0.cut(' ').1 else "")
      if path is some(text) { told.path = (worst, text) }
    } else {
      add_counts(edit told.own, "1 {part.cut(':').0}")
    }
  }

  told
}

fn add_counts(edit told: Map<Text, Int>, counts: Str) {
  for phrase in counts.split_text(", ") {
    (count, words) = phrase.cut(' ')
    told.get_or_insert(singular(words else ""), 0) += number(count)
  }
}

expect spelled(`a\{{08..10, +3 more, 20}\x0a/ ×7~`) == Spelled {
  names: ["a\{08\n", "a\{09\n", "a\{10\n", "a\{20\n"],
  more: 3,
  around: ("a\{", "\n"),
  times: 7,
  is_marked: true,
}
