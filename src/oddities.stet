// The things that a reader should hear of, however small they are.
import ./names { is_plain }
import ./tree { Entry, Tree }

// The most serious come first. `weight` says how hard the outline tries to show each kind, where 1
// is as hard as it tries to show where the bytes are.
pub table Oddity | singular: Str      | plural: Str          | short: Str   | weight: F64 {
  loop           | "loop"             | "loops"              | ""           | 1.0
  locked         | "locked folder"    | "locked folders"     | "locked"     | 1.0
  unreadable     | "unreadable entry" | "unreadable entries" | "unreadable" | 1.0
  odd_one_out    | "odd one out"      | "odd ones out"       | "odd"        | 1.0
  gap            | "gap"              | "gaps"               | ""           | 0.5
  broken_link    | "broken link"      | "broken links"       | "broken"     | 0.2
  special        | "special file"     | "special files"      | "special"    | 0.2
}

pub fn Oddity.counted(self, count: Int) -> Text {
  claim is_plain(result)

  count.with_noun(@singular, @plural)
}

// A kind whose name is already one word has no `short`.
pub fn Oddity.counted_briefly(self, count: Int) -> Text {
  claim is_plain(result)

  if @short.is_empty() { @counted(count) } else { "{count.with_commas()} {@short}" }
}

// Says what's odd about an entry in itself, whatever is beside or below it.
pub fn of_entry(tree: Tree, entry: Entry) -> Oddity? {
  // Being skipped is no oddity.
  claim if entry.kind is :folder(id) and tree.folders[id].obstacle is some(:skipped) {
    result is none
  }

  match entry.kind {
    :file => none
    :folder(id) => match try tree.folders[id].obstacle {
      :failed(:denied) => :locked
      :failed(_) => :unreadable
      :mount_loop => :loop
      :skipped => none
    }
    :link(link) => match link.fate {
      :ordinary => none
      :broken => :broken_link
      :loop => :loop
    }
    :pipe | :socket | :device => :special
    :unknown(_) => :unreadable
  }
}
