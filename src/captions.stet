// The words on each line of the outline.
import printf
import unicode
import ./labels
import ./names { are_plain, is_plain }
import ./outline { RankedRow, Subject }
import ./rows { Row }
import ./showing
import ./survey { Survey }
import ./tally { Tally }
import ./tree { Obstacle }
import ./warnings

// A line that lumps rows together names as many as fit in this many columns.
const preview_columns = 44

// The usual type of file is only worth naming among this many.
const fewest_files_for_type = 5

// `wordings` are those of the line's warnings, if it has any, with the fullest first. Each begins
// with two spaces, and so does the note, unless it's empty. `has_series` says whether the label may
// name one.
pub data Caption { label: Text, has_series: Bool, wordings: List<Text>, note: Text }

pub fn Caption.full_warning(self) -> Text { @wordings.first() else "" }

pub spec fn Caption.is_plain(self) -> Bool {
  is_plain(@label) and are_plain(@wordings) and is_plain(@note)
}

// `own` is what the line counts, which leaves out whatever the lines below it show.
pub fn caption(survey: Survey, subject: Subject, own: Tally) -> Caption {
  claim result.is_plain()

  only = subject.only_row()
  var notes: List<Text> = if only is some(ranked) {
    notes_on(survey, ranked, subject.is_open)
  } else {
    [census(own)]
  }

  if not subject.is_open and not (only is some(ranked) and is_many_files(ranked.row)) {
    if usual_type(survey, subject) is some(note) { notes.push(note) }
  }

  if only is some(ranked) and outsized_note(survey, ranked.row) is some(note) { notes.push(note) }

  // The totals leave out whatever is in these.
  skipped = if subject.is_top() { survey.tree.skipped_count() } else { 0 }
  if skipped > 0 { notes.push("{skipped.with_noun("folder")} skipped") }

  Caption {
    label: if only is some(ranked) { full_label(ranked) } else { preview(subject) },
    has_series: subject.rows.any(ranked => ranked.row.form is :series(_)),
    wordings: warnings.wordings(survey, subject, own),
    note: if notes.is_empty() { "" } else { "  ({notes.join(", ")})" },
  }
}

pub fn size(bytes: i128) -> Text {
  claim is_plain(result)

  printf.format_size(Int.of(bytes) else return "> 9.2 EB", :decimal)
}

fn full_label(ranked: RankedRow) -> Text {
  claim is_plain(result)

  labels.of_row(ranked.row) + ranked.passage.map(folder => labels.of_entry(folder)).join("")
}

// Names the most interesting of the lumped rows.
fn preview(subject: Subject) -> Text {
  claim is_plain(result)

  var shown = "", unnamed = subject.rows.sum(ranked => ranked.row.members.size)
  for _, ranked in reverse subject.rows {
    longer =
      "{shown}{if shown.is_empty() { "" } else { ", " }}{labels.in_list(labels.of_row(ranked.row))}"
    if unicode.display_width(longer) > preview_columns { break }
    shown = longer
    unnamed -= ranked.row.members.size
  }

  if unnamed == 0 { return "… {shown}" }
  "… {shown}{if shown.is_empty() { "" } else { " and " }}{unnamed.with_commas()} more"
}

fn notes_on(survey: Survey, ranked: RankedRow, is_open: Bool) -> List<Text> {
  claim are_plain(result)

  row = ranked.row
  class = row.first().class()
  if is_many_files(row) {
    return [row.members.size.with_noun(class.singular, class.plural)] + ends_of(row)
  }

  match row.first().kind {
    :folder(id) => if survey.tree.folders[id].obstacle is some(obstacle) {
      obstacle_notes(obstacle, survey.below(row))
    } else {
      folder_notes(survey, ranked, is_open)
    }
    :link(link) => ["link to {names.escaped(link.target)}"]
    :file => []
    :pipe | :socket | :device => [class.singular]
    :unknown(reason) => ["{reason}"]
  }
}

// Whether it's a range or a series of anything but folders.
fn is_many_files(row: Row) -> Bool {
  row.form is :range(_) | :series(_) and row.first().kind is not :folder(_)
}

// Names the first and last of a series, unless its label does.
fn ends_of(row: Row) -> List<Text> {
  claim are_plain(result)
  claim every note in result {
    any member in row.members { note.ends_with(labels.in_list(labels.of_entry(member))) }
  }

  if row.form is not :series(:stencil(_)) { return [] }
  [
    "first {labels.in_list(labels.of_entry(row.first()))}",
    "last {labels.in_list(labels.of_entry(row.members[row.members.size - 1]))}",
  ]
}

// Says where most of a row's bytes are, as in "900.0 GB in cam17/".
fn outsized_note(survey: Survey, row: Row) -> Text? {
  claim if result is some(note) { is_plain(note) }
  claim if result is some(note) {
    any member in row.members {
      note.bytes
        == size(survey.bytes_of(member)).bytes + " in " + labels.in_list(labels.of_entry(member))
    }
  }

  entry = try showing.outsized(survey, row)
  "{size(survey.bytes_of(entry))} in {labels.in_list(labels.of_entry(entry))}"
}

fn obstacle_notes(obstacle: Obstacle, seen: Tally) -> List<Text> {
  claim are_plain(result)

  reason = match obstacle {
    :failed(error) => "{error}"
    :mount_loop => "mounted inside itself"
    :skipped => "skipped"
  }

  if seen.entries == 0 { [reason] } else { [reason, "holds at least {census(seen)}"] }
}

fn folder_notes(survey: Survey, ranked: RankedRow, is_open: Bool) -> List<Text> {
  claim are_plain(result)

  // Folders that only match once numbers are ignored are never called just "alike".
  claim if ranked.row.form is :alike(:loose, _) { result.first() == "alike but for numbers" }

  row = ranked.row
  shown: List<Text> = if is_open {
    ["showing {labels.of_entry(showing.shown(survey, row))}"]
  } else {
    []
  }

  if row.form is :series(_) { return ends_of(row) + shown + [each_holds(survey, row)] }

  below = survey.inside(ranked.last_entry(survey))
  contents = if below.entries == 0 { "empty" } else { "holds {census(below)}" }
  :alike(likeness, _) = row.form else {
    // An open folder's bytes are spread over the lines below it.
    return if is_open and below.bytes > 0 { [contents, size(below.bytes)] } else { [contents] }
  }

  alike: List<Text> = [if likeness is :exact { "alike" } else { "alike but for numbers" }]
  alike + shown + ["each {contents}"]
}

// Gives the least and most that a series' folders hold. They aren't empty, or they'd be alike.
fn each_holds(survey: Survey, row: Row) -> Text {
  claim is_plain(result)

  held = row.members.map(folder => survey.inside(folder))
  folders = extent(held.map(each => each.folders), "folder")
  files = extent(held.map(each => each.entries - each.folders), "file")
  "each holds {(folders + files).join(" and ")}"
}

// Writes "2 to 5 files", or "2 files" if the counts are equal, or nothing if they're all 0.
fn extent(counts: [Int], noun: Str) -> List<Text> {
  claim if is_plain(noun) { are_plain(result) }
  claim every least in counts {
    every most in counts {
      if most != 0 and every count in counts { least <= count <= most } {
        result.size == 1
          and result[0]
            == if least == most {
              most.with_noun(noun).bytes
            } else {
              decimal_with_commas(least) + " to " + most.with_noun(noun)
            }
      }
    }
  }

  (some(least), some(most)) = (counts.min(), counts.max()) else return []
  if most == 0 { return [] }
  [
    if least == most {
      most.with_noun(noun)
    } else {
      "{least.with_commas()} to {most.with_noun(noun)}"
    },
  ]
}

// Names the type of most of the files that a closed line stands for, if there is one.
fn usual_type(survey: Survey, subject: Subject) -> Text? {
  claim if result is some(note) { is_plain(note) }

  var pending = subject.rows.flat_map(ranked => ranked.row.members)
  var counts = Map<Text, Int>(), files = 0
  while pending.pop() is some(entry) {
    if entry.folder() is some(id) {
      for inner in survey.tree.folders[id].entries { pending.push(inner) }
    } else {
      files += 1
      if entry.kind is :file { counts.increment(names.extension(entry.name)) }
    }
  }

  if files < fewest_files_for_type { return none }
  for extension, count in counts {
    if 2 * count > files and not extension.is_empty() {
      return "{if count == files { "all" } else { "mostly" }} {names.escaped(extension)}"
    }
  }

  none
}

// Whatever isn't a folder counts as a file here.
fn census(tally: Tally) -> Text {
  claim is_plain(result)

  var parts = List<Text>()
  if tally.folders > 0 { parts.push(tally.folders.with_noun("folder")) }
  if tally.entries > tally.folders {
    parts.push((tally.entries - tally.folders).with_noun("file"))
  }

  parts.join(" and ")
}

expect size(999) == "999 B" and size(1500) == "1.5 kB" and size(1 << 70) == "> 9.2 EB"
