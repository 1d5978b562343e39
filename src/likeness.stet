// What it means for two folders to be alike or similar. This is only for claims, and shares nothing
// with the code that finds such folders.
import ./names
import ./tree { Entry, Tree }

pub type Strictness =
  | exact
  | loose    // The numbers in names may differ.
  | similar  // So may how many entries there are of each sort. Such folders aren't alike.

// Both are folders that were read in full, and they match however far down one looks.
pub spec fn are_alike(tree: Tree, a: Entry, b: Entry, strictness: Strictness) -> Bool {
  strictness is not :similar
    and a.kind is :folder(_)
    and every levels: Int { match_down_to(tree, a, b, strictness, levels) }
}

// Both are folders that were read in full, and however far down one looks, each entry of either has
// a counterpart in the other.
pub spec fn are_similar(tree: Tree, a: Entry, b: Entry) -> Bool {
  a.kind is :folder(_) and every levels: Int { match_down_to(tree, a, b, :similar, levels) }
}

// Compares two entries, apart from their own names.
pub spec fn match_down_to(
  tree: Tree,
  a: Entry,
  b: Entry,
  strictness: Strictness,
  levels: Int,
) -> Bool {
  decreases (max(levels, 0), 0)

  match (a.kind, b.kind) {
    (:folder(a_id), :folder(b_id)) => {
      ours = tree.folders.get(Int(a_id)) else return false
      theirs = tree.folders.get(Int(b_id)) else return false
      if ours.obstacle is not none or theirs.obstacle is not none { return false }
      if levels <= 0 { return true }
      if strictness is :similar {
        have_counterparts(tree, ours.entries, theirs.entries, levels - 1)
          and have_counterparts(tree, theirs.entries, ours.entries, levels - 1)
      } else {
        pair_off(tree, ours.entries, theirs.entries, strictness, levels - 1)
      }
    }
    (:link(ours), :link(theirs)) =>
      compared(ours.target.bytes, strictness) == compared(theirs.target.bytes, strictness)
    (:file, :file) | (:pipe, :pipe) | (:socket, :socket) | (:device, :device) => true
    else => false
  }
}

// Each of our entries has a partner of its own among theirs, and none of theirs is left over.
pub spec fn pair_off(
  tree: Tree,
  ours: [Entry],
  theirs: [Entry],
  strictness: Strictness,
  levels: Int,
) -> Bool {
  decreases (max(levels, 0), ours.size)

  last = ours.last() else return theirs.size == 0
  any at in 0..theirs.size {
    compared(last.name.bytes, strictness) == compared(theirs[at].name.bytes, strictness)
      and type_digit(last) == type_digit(theirs[at])
      and match_down_to(tree, last, theirs[at], strictness, levels)
      and pair_off(tree, ours[..ours.size - 1], theirs.without(at), strictness, levels)
  }
}

// Each of our entries has a counterpart among theirs, which it may share.
pub spec fn have_counterparts(tree: Tree, ours: [Entry], theirs: [Entry], levels: Int) -> Bool {
  decreases (max(levels, 0), ours.size)

  last = ours.last() else return true
  have_counterparts(tree, ours[..ours.size - 1], theirs, levels) and any other in theirs {
    names.without_numbers(last.name.bytes) == names.without_numbers(other.name.bytes)
      and type_digit(last) == type_digit(other)
      and match_down_to(tree, last, other, :similar, levels)
  }
}

// The part of a name or a target that has to be equal.
pub spec fn compared(name: [u8], strictness: Strictness) -> [u8] {
  if strictness is :exact { name } else { names.without_numbers(name) }
}

// The digit in a file's type, such as the 3 of .mp3. It's no number, so it always has to match.
pub spec fn type_digit(entry: Entry) -> u8? {
  name = entry.name.bytes
  dot = name.find_last('.') else return none
  extension = name[dot + 1..]
  digits = extension.filter(byte => '0' <= byte <= '9')
  has_letter = any byte in extension { byte is 'a'..='z' | 'A'..='Z' }
  if entry.kind is not :folder(_) and dot > 0 and has_letter and digits.size == 1 {
    digits[0]
  } else {
    none
  }
}
