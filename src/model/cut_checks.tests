// Checks an outline that's cut to a width against the same one uncut.
import unicode
import ../draw
import ../survey { Survey }
import ./nodes { Node }
import ./reader { Printed }
import ./wordings { wordings_of }

// Checks it with series and without.
pub fn check_cut(top: Node, budget: Int, width: Int) {
  for finds_series in [false, true] {
    check_cut_of(Survey(top.to_tree(), finds_series), budget, width)
  }
}

fn check_cut_of(survey: Survey, budget: Int, width: Int) {
  text = draw.outline_text(survey, budget, none)
  (whole, printed) = (text.lines(), reader.read_page(text))
  cut = draw.outline_text(survey, budget, width).lines()
  count_columns = printed.map(line => line.count.with_commas().size).max() else 0
  top_starts = text.find_bytes("top/") else panic("the first line is the top's")
  expect cut.size == whole.size
  for at, line in cut {
    expect line[..count_columns] == whole[at][..count_columns]
    expect unicode.display_width(line) <= max(width, count_columns)
    expect line == whole[at] or unicode.display_width(whole[at]) > width

    // No number is cut in two, and no range is cut short. The only new one is the sum of "other".
    wordings = wordings_of(printed[at].warning)
    known = numbers_in("{whole[at]} {wordings.join(" ")}")
    expect numbers_in(line).all(number => known.has(number))

    // Nor does a count of alike folders lose its mark.
    counts = alike_counts(line)
    expect counts == alike_counts(whole[at]).first_items(counts.size)
      or counts == alike_counts(printed[at].warning)

    // Nor is the count of a series parted from "similar". A note has none, but may quote a link's
    // target.
    expect similar_counts(line[count_columns..].cut_text("  (").0)
      .all(count => count.ends_with(" similar"))

    room = width - top_starts - 3 * printed[at].depth
    if not wordings.is_empty() { check_shortening(line, printed[at], wordings, room) }
  }
}

// Checks how a line with a warning shares out the `room` after its branches.
fn check_shortening(line: Str, whole: Printed, wordings: [Text], room: Int) {
  needs = wordings.map(wording => 2 + unicode.display_width(wording))
  label_needs = unicode.display_width(whole.label)
  shown = wordings.find_where(wording => line.contains("  {wording}"))

  // A wording only gives way if it needs the name's third of the room.
  expect needs[..shown else needs.size].all(need => need + min(label_needs, room / 3) > room)
  at = shown else {
    // It's the last wording that's cut, and on the top line, only once the name has gone.
    expect whole.depth > 0 or needs[needs.size - 1] + 1 > room
    (start, some(rest)) = line.cut_text("  [!") else return
    expect wordings[wordings.size - 1].starts_with("[!{rest.trim_suffix("…")}")
    expect rest.ends_with("…") and (whole.depth > 0 or start.ends_with("  …"))
    return
  }

  // The note goes first, and the name gets what's left.
  expect at == 0 or line.ends_with(wordings[at])
  expect line.contains("{whole.label}  [!") == (label_needs + needs[at] <= room)
}

fn numbers_in(line: Str) -> List<Text> {
  line.bytes
    .split_where(byte => not byte.is_digit() and byte != ',' and byte != '.')
    .map(part => part.trim_chars(ascii_set(",.")).utf8_lossy())
    .filter(part => not part.is_empty())
}

// Returns each count that follows a ×, with its mark.
fn alike_counts(line: Str) -> List<Text> {
  line.split_text("/ ×")
    .list()[1..]
    .map(rest => copy rest[..rest.bytes.skip(0, ascii_set("0123456789,~"))].trim_suffix(","))
    .filter(count => not count.is_empty())
}

// Returns each count that follows a folder's label, with as many bytes after it as " similar" has.
fn similar_counts(line: Str) -> List<Text> {
  line.split_text("/ ")
    .filter(rest => rest.get(0)?.is_digit() == true)
    .map(
      rest => copy rest.first_bytes(rest.bytes.skip(0, ascii_set("0123456789,")) + " similar".size)
    )
}
