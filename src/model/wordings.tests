// Shortens a printed warning by editing its text, a step at a time, as README.md says to.
import ./reader

// Returns the warning as it is, and then after each step. A line with no warning has no wordings.
pub fn wordings_of(warning: Str) -> List<Text> {
  inside = warning.strip_prefix("[! ")?.strip_suffix("]") else return []
  bare = inside.split_text("; ").map(part => without_context(part))
  short = bare.map(part => with_short_words(part))
  summed = short.map(part => with_others_summed(part))
  var all: List<Text> = [warning]
  for parts in [bare, short, summed] { all.push("[! {parts.join("; ")}]") }
  all
}

fn without_context(warning: Str) -> Text {
  (start, detail) = warning.trim_prefix("in all: ").cut_text(": ")
  if start[0].is_digit() { return start.cut_text(", as at ").0 }
  oddity = start.cut_text(" beside ").0.cut_text(" among ").0
  if detail is some(reason) { "{oddity}: {reason}" } else { oddity }
}

fn with_short_words(warning: Str) -> Text {
  if not warning[0].is_digit() { return warning }
  warning.split_text(", ").map(count => count.words().list()[..2].join(" ")).join(", ")
}

fn with_others_summed(warning: Str) -> Text {
  if not warning[0].is_digit() { return warning }
  var counts = List<Text>(), others = 0
  for count in warning.split_text(", ") {
    (number, kind) = count.cut(' ')
    if kind is some("loop" | "loops" | "locked" | "odd") {
      counts.push(count)
    } else {
      others += reader.number(number)
    }
  }

  if others > 0 { counts.push("{others.with_commas()} other") }
  counts.join(", ")
}
