// Folds names that differ only in one number, such as a1.txt, a2.txt and a3.txt, into a range.
import ./names { is_plain }

// Fewer names than this are clearer one by one.
pub const shortest_range = 3

// A range with more spans than this only spells out its first few and its last.
const most_spans_shown = 4

// A number, and how many digits it's written with.
data Numeral { width: Int, value: Int } where value >= 0

// Every number from `first` to `last`, padded with zeros to at least `width` digits.
pub data Span { first: Int, last: Int, width: Int } where 0 <= first <= last

pub data Range { prefix: Text, spans: List<Span>, suffix: Text }

// Whether the range stands for as many names as these, and each one that it spells is among them.
pub spec fn Range.stands_for(self, real_names: [[u8]]) -> Bool {
  @spans.sum(span => span.last - span.first + 1) == real_names.size and every span in @spans {
    every number in span.first..=span.last {
      real_names.has(@prefix.bytes + zero_padded(number, span.width) + @suffix.bytes)
    }
  }
}

// `members` are the positions of the range's names in the list that was folded, in the range's
// order.
pub data Folded { range: Range, members: List<Size> }

pub spec fn Folded.is_true_of(self, family: [Str]) -> Bool {
  (every at in @members { at < family.size })
    and @range.stands_for(@members.map(at => (family.get(at) else "").bytes))
}

// Returns the ranges among names that all have the same pattern. No name is in two of them. If the
// names have several numbers, it varies the one that leaves the fewest lines.
pub fn find(family: [Str]) -> List<Folded> {
  claim every folded in result { folded.is_true_of(family) }

  if family.size < shortest_range { return [] }
  places = family.map(name => names.number_places(name))
  var best = List<Folded>()
  for field in reverse 0..places[0].size {
    found = find_by(family, places.map(each => each[field]))
    if lines_saved(found) > lines_saved(best) { best = found }
  }

  best
}

// Returns the range that has every one of the names, if there is one.
pub fn covering(any_names: [Str]) -> Range? {
  claim if result is some(range) { range.stands_for(any_names.map(name => name.bytes)) }

  pattern = names.pattern(try any_names.first())
  if any_names.any(name => names.pattern(name) != pattern) { return none }
  (try find(any_names).first_where(folded => folded.members.size == any_names.size)).range
}

fn lines_saved(found: [Folded]) -> Int { found.sum(folded => folded.members.size - 1) }

// The names that have one prefix and suffix, as their numbers and their positions in the family.
type Members = List<(Numeral, Size)>

spec fn are_named(family: [Str], prefix: [u8], members: [(Numeral, Size)], suffix: [u8]) -> Bool {
  every (numeral, at) in members {
    at < family.size
      and family[at].bytes == prefix + zero_padded(numeral.value, numeral.width) + suffix
  }
}

// Writing a number with as many digits as it was read from gives those digits back.
proof fn digits_write_back(text: [u8]) {
  require text.size > 0, every byte in text { digit_of(byte) < 10 }
  decreases text.size
  claim zero_padded(value_of_digits(text, 10), text.size) == text

  if text.size > 1 and text[0] == '0' {
    digits_write_back(text[1..])
    leading_zero_adds_nothing(text)
  }
}

proof fn leading_zero_adds_nothing(text: [u8]) {
  require text.size > 0 and text[0] == '0'
  decreases text.size
  claim value_of_digits(text, 10) == value_of_digits(text[1..], 10)

  if text.size > 1 { leading_zero_adds_nothing(text[..text.size - 1]) }
}

// A name whose number is too long for an Int stays out of the ranges.
fn find_by(family: [Str], places: [(Int, Int)]) -> List<Folded> {
  claim every folded in result { folded.is_true_of(family) }

  var groups = Map<(Text, Text), Members>()
  for at, name in family {
    invariant every key, group in groups { are_named(family, key.0.bytes, group, key.1.bytes) }

    (start, end) = places[at]
    value = name[start..end].parse_digits(10) else continue
    proof digits_write_back(name.bytes[start..end])
    prove name.bytes == name.bytes[..start] + zero_padded(value, end - start) + name.bytes[end..]
    groups.get_or_insert((name[..start], name[end..]), [])
      .push((Numeral { width: end - start, value }, at))
  }

  var found = List<Folded>()
  for (prefix, suffix), group in groups {
    if group.size >= shortest_range { found.push(fold(proof_only(family), prefix, group, suffix)) }
  }

  found
}

fn fold(family: ProofOnly<[Str]>, prefix: Str, group: [(Numeral, Size)], suffix: Str) -> Folded {
  proved require are_named(family, prefix.bytes, group, suffix.bytes)
  claim result.is_true_of(family)

  sorted = group.sorted_by(((numeral, _)) => (numeral.width, numeral.value))
  prove are_named(family, prefix.bytes, sorted, suffix.bytes)
  range = Range { prefix, spans: spans_of(sorted.map(member => member.0)), suffix }
  Folded { range, members: sorted.map(member => member.1) }
}

spec fn spells(span: Span, number: Int, numeral: Numeral) -> Bool {
  numeral.value == number and zero_padded(number, span.width) == zero_padded(number, numeral.width)
}

fn spans_of(numerals: [Numeral]) -> List<Span> {
  // A span never implies a number that isn't there, or one that's padded differently.
  claim every span in result {
    every number in span.first..=span.last {
      any numeral in numerals { spells(span, number, numeral) }
    }
  }

  // Together they have just as many numbers as they were given.
  claim result.sum(span => span.last - span.first + 1) == numerals.size

  var spans = List<Span>()
  for numeral in numerals {
    if spans.last() is some(span) and span.is_continued_by(numeral) {
      spans[spans.size - 1].last = numeral.value
    } else {
      spans.push(Span { first: numeral.value, last: numeral.value, width: numeral.width })
    }
  }

  spans
}

// 10 continues both 9 and 09, but 010 continues neither.
fn Span.is_continued_by(self, next: Numeral) -> Bool {
  next.value - 1 == @last and next.value.zero_pad(@width) == next.value.zero_pad(next.width)
}

spec fn Span.as_written(self) -> [u8] {
  first = zero_padded(@first, @width)
  if @first == @last { first } else { first + ".." + zero_padded(@last, @width) }
}

// What goes between a range's braces: all its spans, or three of them and a count of the rest.
spec fn as_written(spans: [Span]) -> [u8] {
  if spans.size <= 4 { return spans.map(span => span.as_written()).join(",") }
  left_out = spans[2..spans.size - 1].sum(span => span.last - span.first + 1)
  [
    spans[0].as_written(),
    spans[1].as_written(),
    " +" + signed_decimal(left_out) + " more",
    " " + spans[spans.size - 1].as_written(),
  ].join(",")
}

fn Span.label(self) -> Text {
  claim result.bytes == @as_written()

  first = @first.zero_pad(@width)
  if @first == @last { first } else { "{first}..{@last.zero_pad(@width)}" }
}

// Writes the range as in a{1..5,7}.txt. Spans that are left out are only counted, as in "+12 more",
// since dots would suggest that all the numbers between are there.
pub fn Range.label(self) -> Text {
  claim is_plain(result)
  claim result
    == names.escaped(@prefix)
      + "\{"
      + as_written(@spans)
      + "}"
      + names.escaped_part(@suffix, is_start: false)

  var parts = @spans.first_items(most_spans_shown).map(span => span.label())
  if @spans.size > most_spans_shown {
    left_out = @spans[most_spans_shown - 2..@spans.size - 1].sum(span => span.last - span.first + 1)
    parts.truncate(most_spans_shown - 2)
    parts.push(" +{left_out} more")
    parts.push(" {@spans[@spans.size - 1].label()}")
  }

  "{names.escaped(@prefix)}\{{parts.join(",")}}{names.escaped_part(@suffix, is_start: false)}"
}
