// Turns a tree into the text of its outline.
import unicode
import ./captions { Caption }
import ./names { are_plain, is_plain }
import ./outline { Subject }
import ./page { Budget, Line }
import ./survey { Survey }

// A note isn't worth starting in fewer columns than this.
const shortest_note = 12

pub type Width = Int where it >= 1, "has to be at least 1"

// The claims rule out ASCII's control codes. This also stops the others, such as a change of
// direction.
type OneLine = Text where not it.has('\n') and it.chars.all(char => not char.is_unsafe_to_print())

pub spec fn line_count(text: [u8]) -> Int { text.count(byte => byte == '\n') }

pub spec fn has_plain_lines(text: [u8]) -> Bool {
  every byte in text { byte == '\n' or is_plain([byte]) }
}

// The number that a person reads at the start of a line, such as 1200 in " 1,200  a/".
spec fn leading_count(line: [u8]) -> Int {
  if line.size > 0 and line[0] == ' ' { return leading_count(line[1..]) }
  value_of_digits(line[..line.find_or_end(' ')].filter(byte => byte != ','), 10)
}

// Adds up the counts down the left.
pub spec fn total_count(text: [u8]) -> Int { text.parts('\n').sum(line => leading_count(line)) }

proof fn count_reads_back(count: Int, padding: Int, rest: [u8]) {
  require count >= 0, rest.size == 0 or rest[0] == ' '
  decreases max(padding, 0)
  claim leading_count(repeated_byte(' ', padding) + decimal_with_commas(count) + rest) == count

  if padding > 0 {
    count_reads_back(count, padding - 1, rest)
  } else {
    decimal_without_commas(count)
  }
}

proof fn one_more_line(text: [u8], line: [u8]) {
  require text.size == 0 or text[text.size - 1] == '\n', not line.has('\n')
  claim total_count(text + line + ['\n']) == total_count(text) + leading_count(line)

  parts_join(line, '\n', [])
  if text.size > 0 {
    start = text[..text.size - 1]
    parts_join(start, '\n', [])
    parts_join(start, '\n', line + ['\n'])
    prove text == start + ['\n'] + []
    prove text + line + ['\n'] == start + ['\n'] + (line + ['\n'])
  }
}

// Lines are cut to `width` columns, if there is one.
pub fn outline_text(survey: Survey, budget: Budget, width: Width?) -> Text {
  claim 1 <= line_count(result.bytes) <= budget
  claim total_count(result.bytes) == survey.tree.entry_count()
  claim has_plain_lines(result.bytes)

  page = outline.plan(survey, budget)
  joined(drawn(survey, page.lines, width))
}

fn joined(lines: [OneLine]) -> Text {
  claim line_count(result.bytes) == lines.size
  claim total_count(result.bytes) == lines.sum(line => leading_count(line.bytes))
  claim if every line in lines { is_plain(line.bytes) } { has_plain_lines(result.bytes) }

  var text = ""
  for at, line in lines {
    // The prover doesn't always find these by itself.
    invariant line_count(text.bytes) == at
    invariant text.size == 0 or text[text.size - 1] == '\n'
    invariant total_count(text.bytes) == lines[..at].sum(each => leading_count(each.bytes))

    proof one_more_line(text.bytes, line.bytes)
    text.add(line)
    text.push('\n')
  }

  text
}

fn drawn(survey: Survey, lines: [Line<Subject>], width: Width?) -> List<OneLine> {
  proved require every line in lines { line.tally.entries >= 1 }
  claim result.size == lines.size
  claim every at, line in lines { leading_count(result[at].bytes) == line.tally.entries }
  claim every text in result { is_plain(text.bytes) }

  count_columns = lines.map(line => line.tally.entries.with_commas().size).max() else 0
  sizes = right_aligned(lines.map(line => if line.tally.bytes == 0 {
    ""
  } else {
    captions.size(line.tally.bytes)
  }))

  twigs = branches(lines.map(line => line.subject.above.size))
  var texts = List<OneLine>()
  for at, line in lines {
    size = if sizes[at].is_empty() { "" } else { "{sizes[at]}  " }
    caption = captions.caption(survey, line.subject, line.tally)
    room = width.map(columns => columns - count_columns)
    rest = after_count(" {size}{twigs[at]}", caption, room, line.subject.is_top())

    // allow(slow-guard): it only reads the lines that are printed, once each.
    texts.push(counted(line.tally.entries, count_columns, rest))
  }

  texts
}

// The count is never cut, even if it doesn't fit, or the counts wouldn't add up.
fn counted(count: Int, columns: Int, rest: Str) -> Text {
  proved require count >= 0 and (rest.is_empty() or rest[0] == ' ')

  // This is proved before OneLine tests the line, so no name can make it fail on a newline.
  proved require is_plain(rest)
  claim leading_count(result.bytes) == count and is_plain(result)

  proof count_reads_back(count, columns - decimal_with_commas(count).char_count(), rest.bytes)
  count.with_commas().pad_start(columns) + rest
}

fn after_count(margin: Str, caption: Caption, room: Int?, is_top: Bool) -> Text {
  claim result.is_empty() or result[0] == ' '
  claim if is_plain(margin) and caption.is_plain() { is_plain(result) }

  columns = room else return " {margin}{caption.label}{caption.full_warning()}{caption.note}"
  if columns < 2 { "" } else { " {fitted(margin, caption, columns - 1, is_top)}" }
}

// The note gives way first. Then the label does, down to a third of the room, to save the warning.
fn fitted(margin: Str, caption: Caption, columns: Int, is_top: Bool) -> Text {
  claim if is_plain(margin) and caption.is_plain() { is_plain(result) }

  third = (columns - unicode.display_width(margin)) / 3
  start = with_warning(margin, caption, caption.full_warning(), columns, third)
  spare = columns - unicode.display_width(start)
  if spare >= 0 or caption.wordings.is_empty() {
    has_room_for_note = spare >= min(shortest_note, caption.note.size)
    return cut(if has_room_for_note { start + caption.note } else { start }, columns)
  }

  // The warning is only cut if no wording of it fits, and on the top line, once the label has gone.
  for warning in caption.wordings[1..] {
    shorter = with_warning(margin, caption, warning, columns, third)
    if unicode.display_width(shorter) <= columns { return shorter }
  }

  last = caption.wordings[caption.wordings.size - 1]
  cut(with_warning(margin, caption, last, columns, if is_top { 1 } else { third }), columns)
}

// Gives the label all the room that the warning leaves, or `least` columns if that's more.
fn with_warning(margin: Str, caption: Caption, warning: Str, columns: Int, least: Int) -> Text {
  claim if is_plain(margin) and is_plain(caption.label) and is_plain(warning) { is_plain(result) }

  left = columns - unicode.display_width(margin) - unicode.display_width(warning)
  "{margin}{cut_label(caption, max(left, least))}{warning}"
}

// Keeps the "59 similar" of a series whole, or drops it all.
fn cut_label(caption: Caption, columns: Int) -> Text {
  claim if is_plain(caption.label) { is_plain(result) }

  shown = cut(caption.label, columns)
  if not caption.has_series or shown == caption.label { return shown }

  // No name has a slash or starts with a space, so only a count can follow these.
  kept = shown.trim_suffix("…")
  slash = kept.bytes.find_last('/') else return shown
  (count, some(word)) = kept[slash + 1..].strip_prefix(" ")?.cut(' ') else return shown
  is_parted = count.get(0)?.is_digit() == true and word.size < "similar".size
  if is_parted { "{kept[..slash]}/ …" } else { shown }
}

// Never leaves part of a number, which would make {1..19} out of {1..195}. Nor does it end on a
// whole one, which would make ×119 out of ×119~.
fn cut(text: Str, columns: Int) -> Text {
  claim if is_plain(text) { is_plain(result) }

  if unicode.display_width(text) <= columns { return text }
  if columns < 1 { return "" }
  kept = unicode.truncate(text, columns - 1, ellipsis: "")
  "{unicode.split_suffix_where(kept, char => char is '0'..='9' | ',' | '.').0}…"
}

// Pads the cells to one width.
fn right_aligned(cells: [Text]) -> List<Text> {
  claim if are_plain(cells) { are_plain(result) }

  width = cells.map(cell => cell.size).max() else 0
  cells.map(cell => cell.pad_start(width))
}

// Draws the tree's branches, given each line's depth. It works upwards, since a branch goes on only
// if there's a sibling further down.
fn branches(depths: [Int]) -> List<Text> {
  claim are_plain(result)

  var drawings = List<Text>(), has_sibling_below = List<Bool>()
  for _, depth in reverse depths {
    has_sibling_below.grow_to(depth, false)
    has_sibling_below.truncate(depth)
    var drawing = ""
    for level, goes_on in has_sibling_below { drawing.add(branch(level == depth - 1, goes_on)) }
    if depth > 0 { has_sibling_below[depth - 1] = true }
    drawings.push(drawing)
  }

  drawings.reverse()
  drawings
}

table branch(is_own_level: Bool, goes_on: Bool) -> Str {
  true  | true  => "├─ "
  true  | false => "└─ "
  false | true  => "│  "
  false | false => "   "
}
