// What a part of the tree adds up to.
import ./oddities { Oddity }

const oddity_kinds = Oddity.all.size

pub data Tally {
  entries: Int = 0,
  folders: Int = 0,  // how many of the entries are folders
  bytes: i128 = 0,   // Two sparse files can overflow an Int.
  oddities: [Int; oddity_kinds] = [0; oddity_kinds],
}

pub fn Tally.count_of(self, oddity: Oddity) -> Int { @oddities[Int(oddity)] }

pub fn Tally.note(edit self, oddity: Oddity, count: Int = 1) { @oddities[Int(oddity)] += count }

pub fn Tally.worst_oddity(self) -> Oddity? {
  Oddity.all.first_where(oddity => @count_of(oddity) > 0)
}

pub fn Tally.plus(self, other: Tally) -> Tally {
  var sum = Tally {
    entries: @entries + other.entries,
    folders: @folders + other.folders,
    bytes: @bytes + other.bytes,
  }

  for at in 0..oddity_kinds { sum.oddities[at] = @oddities[at] + other.oddities[at] }
  sum
}

pub fn Tally.minus(self, other: Tally) -> Tally {
  var rest = Tally {
    entries: @entries - other.entries,
    folders: @folders - other.folders,
    bytes: @bytes - other.bytes,
  }

  for at in 0..oddity_kinds { rest.oddities[at] = @oddities[at] - other.oddities[at] }
  rest
}

pub fn total<T>(items: [T], tally_of: fn(T) -> Tally) -> Tally {
  var sum = Tally {}
  for item in items { sum = sum.plus(tally_of(item)) }
  sum
}
