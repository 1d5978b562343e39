// Turns a tree into the text of its outline.
import ./captions
import ./outline { Subject }
import ./page { Budget, Line }
import ./rows { Survey }

type OneLine = Text where not it.has('\n')

pub spec fn line_count(text: [u8]) -> Int { text.count(byte => byte == '\n') }

pub fn outline_text(survey: Survey, budget: Budget) -> Text {
  claim 1 <= line_count(result.bytes) <= budget

  page = outline.plan(survey, budget)
  joined(drawn(survey, page.lines))
}

fn joined(lines: [OneLine]) -> Text {
  claim line_count(result.bytes) == lines.size

  var text = ""
  for at, line in lines {
    invariant line_count(text.bytes) == at

    text.add(line)
    text.push('\n')
  }

  text
}

fn drawn(survey: Survey, lines: [Line<Subject>]) -> List<OneLine> {
  claim result.size == lines.size

  counts = right_aligned(lines.map(line => line.tally.entries.with_commas()))
  sizes = right_aligned(lines.map(line => if line.tally.bytes == 0 {
    ""
  } else {
    captions.size(line.tally.bytes)
  }))

  twigs = branches(lines.map(line => line.subject.above.size))
  var texts = List<OneLine>()
  for at, line in lines {
    texts.push(
      "{counts[at]}{sizes[at]}{twigs[at]}{captions.caption(survey, line.subject, line.tally)}"
    )
  }

  texts
}

// Pads the cells to one width, with a gap after each. A column that's all blank takes no room.
fn right_aligned(cells: [Text]) -> List<Text> {
  width = cells.map(cell => cell.size).max() else 0
  cells.map(cell => if width == 0 { "" } else { "{cell.pad_start(width)}  " })
}

// Draws the tree's branches, given each line's depth. It works upwards, since a branch goes on only
// if there's a sibling further down.
fn branches(depths: [Int]) -> List<Text> {
  var drawings = List<Text>(), has_sibling_below = List<Bool>()
  for _, depth in reverse depths {
    has_sibling_below.grow_to(depth, false)
    has_sibling_below.truncate(depth)
    var drawing = ""
    for level, goes_on in has_sibling_below { drawing.add(branch(level == depth - 1, goes_on)) }
    if depth > 0 { has_sibling_below[depth - 1] = true }
    drawings.push(drawing)
  }

  drawings.reverse()
  drawings
}

table branch(is_own_level: Bool, goes_on: Bool) -> Str {
  true  | true  => "├─ "
  true  | false => "└─ "
  false | true  => "│  "
  false | false => "   "
}
