// What a part of the tree adds up to.

pub data Tally {
  entries: Int = 0,
  folders: Int = 0,  // how many of the entries are folders
  bytes: i128 = 0,   // Two sparse files can overflow an Int.
}

pub fn Tally.plus(self, other: Tally) -> Tally {
  Tally {
    entries: @entries + other.entries,
    folders: @folders + other.folders,
    bytes: @bytes + other.bytes,
  }
}

pub fn Tally.minus(self, other: Tally) -> Tally {
  Tally {
    entries: @entries - other.entries,
    folders: @folders - other.folders,
    bytes: @bytes - other.bytes,
  }
}

pub fn total<T>(items: [T], tally_of: fn(T) -> Tally) -> Tally {
  var sum = Tally {}
  for item in items { sum = sum.plus(tally_of(item)) }
  sum
}
