// Finds the rows of a folder that can be shown as one, a series, though they're neither one range
// nor alike.
import ./names { is_plain }
import ./ranges { Range }
import ./rows { Row }
import ./shapes { Shapes }
import ./stencils { Stencil }
import ./survey { Survey }
import ./tree { Class, Entry }

// Fewer rows than this are clearer one by one.
const shortest_series = 4

// How a series' names are written.
pub type Naming = range(Range) | stencil(Stencil)

pub spec fn Naming.fits(self, real_names: [[u8]]) -> Bool {
  match self {
    :range(range) => range.stands_for(real_names)
    :stencil(stencil) => every name in real_names { stencil.fits(name) }
  }
}

// The names have to have one pattern.
pub fn naming(family: [Str]) -> Naming {
  require family.size > 0
  claim result.fits(family.map(name => name.bytes))

  stencil = stencils.covering(family)
  if stencil.varying_numbers() == 1 and ranges.covering(family) is some(range) {
    return :range(range)
  }

  :stencil(stencil)
}

pub fn Naming.label(self) -> Text {
  claim is_plain(result)

  match self {
    :range(range) => range.label()
    :stencil(stencil) => stencil.label()
  }
}

// What all the entries of a series have in common. `similar` is a folder's shape.
pub data Sort { class: Class, pattern: Text, type_digit: u8?, similar: Int? }

// Returns none for a folder that wasn't read in full.
fn sort_of(entry: Entry, shapes: Shapes) -> Sort? {
  claim if result is some(sort) { sort.has(entry, shapes) }

  similar = shapes.of(entry)?.similar
  if entry.kind is :folder(_) and similar is none { return none }
  Sort {
    class: entry.class(),
    pattern: names.pattern(entry.name),
    type_digit: entry.type_digit(),
    similar,
  }
}

// The positions of a series' rows, and what their entries have in common.
pub data Found { sort: Sort, positions: List<Size> }

pub spec fn Sort.has(self, entry: Entry, shapes: Shapes) -> Bool {
  shapes.similar_id(entry) == @similar and (entry.kind is :folder(_)) == (@similar is not none)
}

pub spec fn are_gathered(rows: [Row], positions: [Size], sort: Sort, survey: Survey) -> Bool {
  every at in positions {
    at < rows.size
      and not rows[at].has_warning(survey.tree)
      and every member in rows[at].members { sort.has(member, survey.shapes) }
  }
}

// No row is in two series.
pub fn find(rows: [Row], survey: Survey) -> List<Found> {
  claim every found in result { are_gathered(rows, found.positions, found.sort, survey) }

  if rows.size < shortest_series { return [] }
  var by_sort = Map<Sort, List<Size>>()
  for at, row in rows {
    invariant every sort, positions in by_sort { are_gathered(rows, positions, sort, survey) }

    if row.has_warning(survey.tree) { continue }
    sort = sort_of(row.first(), survey.shapes) else continue
    if row.members[1..].all(member => sort_of(member, survey.shapes) == sort) {
      by_sort.get_or_insert(sort, []).push(at)
    }
  }

  var found = List<Found>()
  for sort, gathered in by_sort {
    entries = gathered.sum(at => rows[at].members.size)
    left = gathered.filter(at => 2 * rows[at].members.size <= entries)
    if left.size >= shortest_series { found.push(Found { sort, positions: left }) }
  }

  found
}
