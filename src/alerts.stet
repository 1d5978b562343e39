// The warnings on a line of the outline. Each oddity is on the line that counts it: by name if it's
// that line's own row, and otherwise in a count, with the path of one of the most serious.
import ./differences
import ./labels
import ./names { are_plain, is_plain }
import ./oddities { Oddity }
import ./outline { Subject }
import ./rows { Row, Survey }
import ./standouts { Standout }
import ./tally { Tally }
import ./tree { Entry }

// `own` is what the line counts.
pub fn alerts(survey: Survey, subject: Subject, own: Tally) -> List<Text> {
  claim are_plain(result)

  only = subject.only_row() else return among_lumped(survey, subject, own)
  row = only.row
  var found = List<Text>()
  if oddities.of_entry(survey.tree, row.example()) is some(oddity) {
    found.push(
      if row.members.size == 1 { oddity.singular } else { oddity.counted(row.members.size) }
    )
  }

  if row.standout is some(standout) { found.push(explain(survey, row, standout)) }

  // The top line sums up the page.
  if subject.is_open and subject.above.is_empty() {
    below = survey.below(row)
    return if below.worst_oddity() is none { found } else { found + ["in all: {counts(below)}"] }
  }

  hidden = own.minus(row.tally.minus(survey.below(row)))
  worst = hidden.worst_oddity() else return found
  if row.members.size == 1 {
    return found + [summary(hidden, path_below(survey, only.last_entry(), worst))]
  }

  folder = holder(survey, if subject.is_open { row.members[1..] } else { row.members[..] }, worst)
  found + [summary(hidden, labels.of_entry(folder) + path_below(survey, folder, worst))]
}

fn explain(survey: Survey, row: Row, standout: Standout) -> Text {
  claim is_plain(result)

  odd = if row.members.size == 1 { Oddity.odd_one_out.singular } else { Oddity.odd_one_out.plural }
  match standout {
    :other_structure(crowd) => {
      difference = differences.describe(survey, row.example(), crowd.example)
      "{odd} beside {crowd.size.with_commas()} like {labels.of_entry(crowd.example)}: {difference}"
    }
    :other_type(crowd) => {
      usual = labels.of_type(names.extension(crowd.example.name))
      "{odd} among {crowd.size.with_commas()} {usual}"
    }
    :gaps(gaps) if gaps.count == 1 => "gap: skips {gaps.first}"
    :gaps(gaps) => "gap: skips {gaps.first} and {(gaps.count - 1).with_commas()} more"
  }
}

fn among_lumped(survey: Survey, subject: Subject, own: Tally) -> List<Text> {
  claim are_plain(result)

  worst = own.worst_oddity() else return []
  row = (subject.rows.last_where(ranked => ranked.row.tally.count_of(worst) > 0)
    else panic("a line's tally is that of its rows")).row
  if is_itself(survey, row, worst) { return [summary(own, labels.of_row(row))] }
  folder = holder(survey, row.members, worst)
  [summary(own, labels.of_entry(folder) + path_below(survey, folder, worst))]
}

// Whether the row has this oddity itself, and not just somewhere below it.
fn is_itself(survey: Survey, row: Row, oddity: Oddity) -> Bool {
  row.tally.count_of(oddity) > survey.below(row).count_of(oddity)
}

fn holder(survey: Survey, folders: [read Entry], oddity: Oddity) -> read Entry {
  from folders

  folders.first_where(folder => survey.inside(folder).count_of(oddity) > 0)
    else panic("the oddity was counted in one of these")
}

// Returns the way from a folder down to such an oddity.
fn path_below(survey: Survey, folder: Entry, oddity: Oddity) -> Text {
  claim is_plain(result)

  var path = "", next = folder.folder()
  loop {
    rows = survey.rows(next else panic("only a folder has anything below it"))
    row = rows.first_where(each => each.tally.count_of(oddity) > 0)
      else panic("a folder's tally is that of its rows")
    if is_itself(survey, row, oddity) { return path + labels.of_row(row) }
    inner = holder(survey, row.members, oddity)
    path.add(labels.of_entry(inner))
    next = inner.folder()
  }
}

fn summary(hidden: Tally, path: Str) -> Text {
  claim if is_plain(path) { is_plain(result) }

  "{counts(hidden)}{if hidden.oddities.sum() == 1 { ":" } else { ", as at" }} {path}"
}

fn counts(tally: Tally) -> Text {
  claim is_plain(result)

  Oddity.all
    .filter(oddity => tally.count_of(oddity) > 0)
    .map(oddity => oddity.counted(tally.count_of(oddity)))
    .join(", ")
}
