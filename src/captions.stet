// The words on each line of the outline.
import printf
import unicode
import ./names
import ./outline { Subject }
import ./rows { Row }
import ./tally { Tally }
import ./tree { Entry }

// A line that lumps rows together names as many as fit in this many columns.
const preview_columns = 44

// How many alike folders are named, if they aren't a run.
const most_alike_named = 3

// `own` is what the line counts, which leaves out whatever the lines below it show.
pub fn caption(subject: Subject, own: Tally) -> Text {
  row = subject.only_row() else return with_notes(preview(subject), [census(own)])
  with_notes(label(row), notes(row, subject.is_open))
}

pub fn size(bytes: i128) -> Text {
  printf.format_size(Int.of(bytes) else return "> 9.2 EB", :decimal)
}

fn with_notes(start: Str, notes: [Text]) -> Text {
  if notes.is_empty() { start } else { "{start}  ({notes.join(", ")})" }
}

fn label(row: Row) -> Text {
  match row.form {
    :single => name_of(row.example())
    :run(run) => run.label()
    :alike(_, run) => "{run?.label() else first_names(row)}/ ×{row.members.size.with_commas()}"
  }
}

fn first_names(row: Row) -> Text {
  var parts = row.members.first_items(most_alike_named)
    .map(entry => names.escaped(entry.name).replace(",", `\,`))
  if row.members.size > parts.size { parts.push(" +{row.members.size - parts.size} more") }
  "\{{parts.join(",")}}"
}

fn name_of(entry: Entry) -> Text {
  name = names.escaped(entry.name)
  if entry.kind is :folder(_) and not name.ends_with("/") { "{name}/" } else { name }
}

// Names the most interesting of the lumped rows.
fn preview(subject: Subject) -> Text {
  var shown = "", unnamed = subject.rows.sum(ranked => ranked.row.members.size)
  for _, ranked in reverse subject.rows {
    longer = "{shown}{if shown.is_empty() { "" } else { ", " }}{label(ranked.row)}"
    if unicode.display_width(longer) > preview_columns { break }
    shown = longer
    unnamed -= ranked.row.members.size
  }

  if unnamed == 0 { return "… {shown}" }
  "… {shown}{if shown.is_empty() { "" } else { " and " }}{unnamed.with_commas()} more"
}

fn notes(row: Row, is_open: Bool) -> List<Text> {
  class = row.example().class()
  if row.form is :run(_) {
    return [row.members.size.with_noun(class.singular, class.plural)]
  }

  match row.example().kind {
    :folder(_) => folder_notes(row, is_open)
    :link(link) => ["link to {names.escaped(link.target)}"]
    :file => []
    :pipe | :socket | :device => [class.singular]
    :unknown(reason) => ["{reason}"]
  }
}

fn folder_notes(row: Row, is_open: Bool) -> List<Text> {
  count = row.members.size
  below = Tally { entries: row.tally.entries / count - 1, folders: row.tally.folders / count - 1 }
  contents = if below.entries == 0 { "empty" } else { "holds {census(below)}" }
  :alike(likeness, _) = row.form else return [contents]

  var parts: List<Text> = [if likeness is :exact { "alike" } else { "alike but for numbers" }]
  if is_open { parts.push("showing {name_of(row.example())}") }
  parts + ["each {contents}"]
}

// Whatever isn't a folder counts as a file here.
fn census(tally: Tally) -> Text {
  var parts = List<Text>()
  if tally.folders > 0 { parts.push(tally.folders.with_noun("folder")) }
  if tally.entries > tally.folders {
    parts.push((tally.entries - tally.folders).with_noun("file"))
  }

  parts.join(" and ")
}

expect size(999) == "999 B" and size(1500) == "1.5 kB" and size(1 << 70) == "> 9.2 EB"
