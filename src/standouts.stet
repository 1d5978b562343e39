// Finds what's odd about a row only because of what's around it.
import ./names
import ./oddities { Oddity }
import ./rows { Row }
import ./runs { Gaps }
import ./shapes { Shapes }
import ./tree { Entry }

// How big a crowd has to be for one to stand out from it. Most folders mix a few types of file, so
// a file needs a far bigger one.
const folder_crowd = 3
const run_crowd = 5
const file_crowd = 20

// `size` things of one sort, such as `example`.
pub data Crowd { example: read Entry, size: Int }

pub type Standout = other_structure(Crowd) | other_type(Crowd) | gaps(Gaps)

pub fn Standout.oddity(self) -> Oddity {
  if self is :gaps(_) { :gap } else { :odd_one_out }
}

// The crowd has to grow with the square of the count, so that a sizable minority isn't called odd.
fn are_few(count: Int, crowd: Int, least_crowd: Int) -> Bool {
  count >= 1 and count <= crowd / least_crowd / count
}

// Given the sizes of some groups, returns the largest one and the ones that stand out from it.
fn outliers(sizes: [Int], least_crowd: Int) -> (Size, List<Size>)? {
  largest = try sizes.find_max_by(size => size)
  var small = List<Size>()
  for at, size in sizes {
    if are_few(size, sizes[largest], least_crowd) { small.push(at) }
  }

  if not are_few(small.sum(at => sizes[at]), sizes[largest], least_crowd) { return none }
  (largest, small)
}

// Marks the rows of one folder.
pub fn mark(edit rows: List<Row>, shapes: Shapes) {
  var folders = List<Size>(), files = List<Size>()
  for at, row in rows {
    if shapes.of(row.example()) is not none { folders.push(at) }
    if row.example().kind is :file { files.push(at) }
  }

  // One of run1 to run9 can stand out from the others, however varied the rest of the folder is.
  for _, family in folders.group_by(at => names.pattern(rows[at].example().name)) {
    mark_structures(edit rows, family)
  }

  mark_structures(edit rows, folders)
  mark_types(edit rows, files)
  for edit row in rows {
    :run(run) = row.form else continue
    gaps = run.gaps() else continue
    if are_few(gaps.count, row.members.size, run_crowd) { row.stand_out(:gaps(gaps)) }
  }
}

fn mark_structures(edit rows: List<Row>, folders: [Size]) {
  (largest, odd) = outliers(folders.map(at => rows[at].members.size), folder_crowd) else return
  usual = rows[folders[largest]].members
  crowd = Crowd { example: usual[0], size: usual.size }
  for at in odd { rows[folders[at]].stand_out(:other_structure(crowd)) }
}

// Some of a row's files, which all have their example's type.
type Batch { row: Size, files: Crowd }

fn mark_types(edit rows: List<Row>, files: [Size]) {
  var batches = List<Batch>()
  for at in files {
    members = rows[at].members

    // If a run's number is part of its extension, as in film.r{00..19}, no two have the same type.
    if names.extension(members[0].name) == names.extension(members[members.size - 1].name) {
      batches.push(Batch { row: at, files: Crowd { example: members[0], size: members.size } })
    } else {
      for example in members {
        batches.push(Batch { row: at, files: Crowd { example, size: 1 } })
      }
    }
  }

  types = batches.group_by(batch => names.extension(batch.files.example.name)).values()
  sizes = types.map(group => group.sum(batch => batch.files.size))
  (largest, odd) = outliers(sizes, file_crowd) else return
  crowd = Crowd { example: types[largest][0].files.example, size: sizes[largest] }
  for batch in odd.flat_map(group => types[group]) { rows[batch.row].stand_out(:other_type(crowd)) }
}

expect outliers([3, 1], 3) == (0, [1]) and outliers([2, 1], 3) is none
expect outliers([1, 50, 10, 1], 3) == (1, [0, 3])
expect outliers([5, 1, 1], 3) is none and outliers([5, 5], 3) is none and outliers([], 3) is none
