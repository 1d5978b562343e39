// Flags the ranges that have a few numbers missing. A number between a range's least and greatest
// is absent if the range doesn't have it, and missing if no other entry of the folder does either.
import ./counting { are_few }
import ./names
import ./ranges { Range, Span }
import ./rows { Row, only_marks_differ }
import ./tree { Entry }

// A range with n numbers missing needs this many times n² names.
const gap_factor = 5

// `count` numbers are missing, and `first` is the first of them, as it would be written.
pub data Gaps { count: Int, first: Text } where first.bytes.all(byte => byte.is_digit())

// The rows are some or all of those of the folder that has `entries`.
pub fn flag(edit rows: List<Row>, entries: [Entry]) {
  require every row in rows { row.gaps is none }
  claim only_marks_differ(rows, old rows)

  var positions = List<Size>(), ranges = List<read Range>()
  for at, row in rows {
    range = range_to_check(row) else continue
    if is_surely_too_sparse(range, row.members.size, entries.size) { continue }
    positions.push(at)
    ranges.push(range)
  }

  found = missing_from(ranges, entries)
  for number, at in positions {
    gaps = found[number] else continue
    if are_few(gaps.count, rows[at].members.size, gap_factor) { rows[at].flag_gaps(gaps) }
  }
}

// Returns the row's range, if it's one that can have a gap.
fn range_to_check(row: Row) -> read Range? {
  // A range that's only odd beside similar folders keeps the gap that it has without series.
  if row.standout is some(:other_structure(_) | :other_type(_)) { return none }
  range = try row.form.as_range()
  if is_nearly_whole(range) { range } else { none }
}

// Whether it has over half of the numbers from its least to its greatest, but not all.
fn is_nearly_whole(range: Range) -> Bool {
  least = range.spans.map(span => span.first).min() else return false
  greatest = range.spans.map(span => span.last).max() else return false
  1 <= absent_count(range) <= (greatest - least) / 2
}

// This is only for speed, and changes no answer. Too many numbers would be missing from a range of
// `size` names, even if each of the folder's other entries had one. So their names needn't be read.
fn is_surely_too_sparse(range: Range, size: Int, entries: Int) -> Bool {
  fewest_missing = max(absent_count(range) - (entries - size), 1)
  not are_few(fewest_missing, size, gap_factor)
}

// Returns each range's missing numbers, if it has any. It reads the entries' names just once.
fn missing_from(ranges: [read Range], entries: [Entry]) -> List<Gaps?> {
  // Each absent number is held in memory, so there mustn't be more of them than of names.
  require ranges.all(range => is_nearly_whole(range))
  claim result.size == ranges.size

  if ranges.is_empty() { return [] }
  var missing = Map<(Text, Text), Set<Int>>()
  for range in ranges {
    edit numbers = missing.get_or_insert((range.prefix, range.suffix), Set())
    for span in absent(range) {
      for number in span.first..=span.last { _ = numbers.add(number) }
    }
  }

  // A name has its number whatever its kind or row, and however it's padded.
  for entry in entries {
    for (start, end) in names.number_places(entry.name) {
      edit numbers = missing.get((entry.name[..start], entry.name[end..])) else continue
      _ = numbers.swap_remove(entry.name[start..end].parse_digits(10) else continue)
    }
  }

  ranges.map(range => gaps_among(absent(range), missing[(range.prefix, range.suffix)]))
}

fn gaps_among(spans: [Span], missing: Set<Int>) -> Gaps? {
  var count = 0, first: Text? = none
  for span in spans {
    for number in span.first..=span.last {
      if not missing.has(number) { continue }
      count += 1
      if first is none { first = number.zero_pad(span.width) }
    }
  }

  Gaps { count, first: try first }
}

// Returns the numbers between the range's least and greatest that it doesn't have in any padding.
// Each is padded like the widest of the names just before it.
fn absent(range: Range) -> List<Span> {
  spans = range.spans.sorted_by(span => span.first)
  var between = List<Span>(), highest = spans.first() else return []
  for span in spans {
    if span.first - highest.last > 1 {
      between.push(Span { first: highest.last + 1, last: span.first - 1, width: highest.width })
    }

    if (span.last, span.width) > (highest.last, highest.width) { highest = span }
  }

  between
}

fn absent_count(range: Range) -> Int { absent(range).sum(span => span.last - span.first + 1) }
