// Turns a tree into the text of its outline.
import unicode
import ./captions { Caption }
import ./outline { Subject }
import ./page { Budget, Line }
import ./rows { Survey }

// A note isn't worth starting in fewer columns than this.
const shortest_note = 12

pub type Width = Int where it >= 1, "has to be at least 1"

type OneLine = Text where not it.has('\n')

pub spec fn line_count(text: [u8]) -> Int { text.count(byte => byte == '\n') }

// Lines are cut to `width` columns, if there is one.
pub fn outline_text(survey: Survey, budget: Budget, width: Width?) -> Text {
  claim 1 <= line_count(result.bytes) <= budget

  page = outline.plan(survey, budget)
  joined(drawn(survey, page.lines, width))
}

fn joined(lines: [OneLine]) -> Text {
  claim line_count(result.bytes) == lines.size

  var text = ""
  for line in lines {
    text.add(line)
    text.push('\n')
  }

  text
}

fn drawn(survey: Survey, lines: [Line<Subject>], width: Width?) -> List<OneLine> {
  claim result.size == lines.size

  counts = right_aligned(lines.map(line => line.tally.entries.with_commas()))
  sizes = right_aligned(lines.map(line => if line.tally.bytes == 0 {
    ""
  } else {
    captions.size(line.tally.bytes)
  }))

  twigs = branches(lines.map(line => line.subject.above.size))
  var texts = List<OneLine>()
  for at, line in lines {
    size = if sizes[at].is_empty() { "" } else { "{sizes[at]}  " }
    caption = captions.caption(survey, line.subject, line.tally)
    texts.push(counted_line(counts[at], " {size}{twigs[at]}", caption, width))
  }

  texts
}

// The count is never cut, even if it doesn't fit, or the counts wouldn't add up.
fn counted_line(count: Str, margin: Str, caption: Caption, width: Width?) -> Text {
  columns = width else return "{count} {margin}{caption.label}{caption.alert}{caption.note}"
  if columns <= count.size + 1 { return count }
  "{count} {fitted(margin, caption, columns - count.size - 1)}"
}

// The note gives way first. Then the label does, down to a third of the room, to save the alert.
fn fitted(margin: Str, caption: Caption, columns: Int) -> Text {
  room = columns - unicode.display_width(margin)
  label = cut(caption.label, max(room - unicode.display_width(caption.alert), room / 3))
  start = "{margin}{label}{caption.alert}"
  has_room_for_note =
    columns - unicode.display_width(start) >= min(shortest_note, caption.note.size)
  cut(if has_room_for_note { start + caption.note } else { start }, columns)
}

// Never leaves part of a number, which would make {1..19} out of {1..195}.
fn cut(text: Str, columns: Int) -> Text {
  if unicode.display_width(text) <= columns { return text }
  if columns < 1 { return "" }
  kept = unicode.truncate(text, columns - 1, ellipsis: "")
  "{unicode.split_suffix_where(kept, char => char is '0'..='9' | ',' | '.').0}…"
}

// Pads the cells to one width.
fn right_aligned(cells: [Text]) -> List<Text> {
  width = cells.map(cell => cell.size).max() else 0
  cells.map(cell => cell.pad_start(width))
}

// Draws the tree's branches, given each line's depth. It works upwards, since a branch goes on only
// if there's a sibling further down.
fn branches(depths: [Int]) -> List<Text> {
  var drawings = List<Text>(), has_sibling_below = List<Bool>()
  for _, depth in reverse depths {
    has_sibling_below.grow_to(depth, false)
    has_sibling_below.truncate(depth)
    var drawing = ""
    for level, goes_on in has_sibling_below { drawing.add(branch(level == depth - 1, goes_on)) }
    if depth > 0 { has_sibling_below[depth - 1] = true }
    drawings.push(drawing)
  }

  drawings.reverse()
  drawings
}

table branch(is_own_level: Bool, goes_on: Bool) -> Str {
  true  | true  => "├─ "
  true  | false => "└─ "
  false | true  => "│  "
  false | false => "   "
}
