// Draws model trees from a seed, in three styles. Their links and odd ones out aren't judged yet.
import random { Rng }
import ./nodes { Kind, Node }

fn pick<T: Copy>(edit rng: Rng, choices: [T]) -> T { choices[rng.below(choices.size)] }

// A number goes in place of each #. U+10FEFF stands for the byte 0xff, which isn't UTF-8.
const templates: List<Text> = [
  "x",
  "y",
  "n#",
  "n#",
  "#",
  "#.jpg",
  "#.jpg",
  "a#.JPG",
  "x.exe",
  "a.mp#",
  "#.cr2",
  "log.#",
  "c1f#",
  "c2f#",
  "c#f1",
  "#-#",
  "#\n",
  "\u{1b}[#m",
  "#.\u{9b}\u{202e}",
  "\u{10feff}#",
  `{#}`,
  `#\x0a`,
  "#..9",
  "a,#",
  "a, #",
  "… #",
  "x and # more",
  " #  ",
  "日本#é",
  "{"long".repeat(12)}#",
]

const targets: List<Text> = [
  ".",
  "..",
  "../x",
  "x",
  "y",
  "x/",
  "n1",
  "n1/x",
  "../n1",
  "../n2",
  "../y",
  "/home/top",
  "/etc/n1",
  "/home/top/x",
  "/home/top/n1",
  "/home/top/n2",
  "\u{1b}]0;1\u{7}",
  "1\n",
]

// Makes entries of every kind, with awkward names.
pub fn random_tree(seed: u64) -> Node {
  var rng = random.new(seed)
  Node { name: "top", kind: :folder, children: random_children(edit rng, 3) }
}

// Makes a few entries and numbered copies of each, so that there's plenty to fold.
fn random_children(edit rng: Rng, levels: Int) -> List<Node> {
  var children = List<Node>()
  for _ in 0..rng.between(levels / 2, levels + 1) {
    original = random_entry(edit rng, levels)
    template = pick(edit rng, templates)
    is_large = original.total(_ => 1) > 6
    count = pick(edit rng, if is_large { [1, 1, 1, 2, 3, 4] } else { [1, 1, 3, 5, 14, 25] })
    (first, width) = pick(edit rng, [(1, 1), (1, 1), (0, 2), (8, 1), (98, 3)])
    is_renumbered = rng.chance(0.3)
    omitted_share = pick(edit rng, [0.0, 0.05, 0.3])
    for number in first..first + count {
      name = template.replace("#", number.zero_pad(width))
      if rng.chance(omitted_share) or children.any(child => child.name == name) { continue }
      var entry = Node { ..original, name }
      if is_renumbered and entry.children.size > 0 { entry.renumber(number) }
      if rng.chance(0.1) { entry.disturb(edit rng) }
      children.push(entry)
    }
  }

  if rng.chance(0.1) { link_siblings(edit rng, edit children) }
  rng.shuffle(edit children)
  children
}

// Gives each folder a link to a sibling, which often makes a loop of several links.
fn link_siblings(edit rng: Rng, edit siblings: List<Node>) {
  names = siblings.map(sibling => sibling.name)
  for edit sibling in siblings {
    if sibling.kind is not :folder { continue }
    sibling.children.push(Node { name: "peer", kind: :link, target: "../{pick(edit rng, names)}" })
  }
}

fn random_entry(edit rng: Rng, levels: Int) -> Node {
  var kind = if rng.chance(0.2) { pick(edit rng, Kind.all) } else { :file }
  if rng.chance(0.2) { kind = :link }
  if levels > 0 and rng.chance(0.5) { kind = :folder }
  bytes = if kind is :file { pick(edit rng, [0, 1, 7, 1500, 1 << 40]) } else { 0 }
  is_opened = kind.is_folder and kind is not :skipped
  children = if is_opened and levels > 0 { random_children(edit rng, levels - 1) } else { [] }
  target = if kind is :link | :broken_link | :looping_link { pick(edit rng, targets) } else { "" }
  Node { name: pick(edit rng, templates).replace("#", "1"), kind, bytes, target, children }
}

fn Node.renumber(edit self, number: Int) {
  for edit child in @children {
    child.name = child.name.replace("1", "1{number}")
    if number % 4 == 0 { child.name = child.name.replace(".cr2", ".cr3") }
    child.target = child.target.replace("1", "1{number}")
  }
}

// Changes one thing, at any depth.
fn Node.disturb(edit self, edit rng: Rng) {
  if @children.is_empty() {
    self = Node { ..random_entry(edit rng, 1), name: @name }
  } else if rng.chance(0.3) {
    _ = @children.pop()
  } else {
    @children[rng.below(@children.size)].disturb(edit rng)
  }
}

// Makes siblings that mostly differ in quantity, and names with several numbers.
pub fn varied_tree(seed: u64) -> Node {
  var rng = random.new(seed)
  Node { name: "top", kind: :folder, children: varied_children(edit rng, 2) }
}

// Each # gets a number of its own.
const varied_templates: List<Text> = [
  "n#",
  "n#",
  "n#",
  "#-#",
  "c#f#.jpg",
  "#_#.mp#",
  "7-#-#.log",
  "#, # more",
  " #  #\n",
  `{#}#`,
]

fn varied_children(edit rng: Rng, levels: Int) -> List<Node> {
  var children = List<Node>()
  for _ in 0..rng.between(1, 2) {
    var original = random_entry(edit rng, 0)
    if levels > 0 and rng.chance(0.4 * F64(levels)) {
      original = Node { name: "", kind: :folder, children: varied_children(edit rng, levels - 1) }
    }

    template = pick(edit rng, varied_templates)
    parts = template.split('#').list()
    count = pick(edit rng, if original.total(_ => 1) > 20 { [2, 4, 5, 6] } else { [1, 6, 9, 16] })
    for number in 1..=count {
      var name = "{parts[0]}"
      for at, text in parts[1..] {
        value = if parts.size == 2 {
          number
        } else {
          1 + rng.below(if at == 0 { 12 } else { 3 })
        }

        name.add("{value.zero_pad(if rng.chance(0.03) { 2 } else { 1 })}{text}")
      }

      if rng.chance(0.06) or children.any(child => child.name == name) { continue }
      var entry = Node { ..original, name }
      entry.vary(edit rng)
      if rng.chance(0.05) { entry.disturb(edit rng) }
      children.push(entry)
    }
  }

  rng.shuffle(edit children)
  children
}

// Drops some or all of the entries that have a counterpart beside them, at any depth.
fn Node.vary(edit self, edit rng: Rng) {
  chance = pick(edit rng, [0.0, 0.1, 0.2, 0.3, 0.3, 0.4, 0.5, 1.0])
  var kept = List<Node>()
  for child in @children {
    if not rng.chance(chance) or not kept.any(other => other.is_counterpart(child)) {
      kept.push(child)
    }
  }

  for edit child in kept { child.vary(edit rng) }
  @children = kept
}

// Makes a few groups of alike siblings, whose sizes often tie. Some are similar to each other, and
// some have names of several patterns.
pub fn crowded_tree(seed: u64) -> Node {
  var rng = random.new(seed), folders = List<Node>()
  for _ in 0..rng.between(2, 6) {
    stem = pick(edit rng, ["x", "x", "x", "y", "y", "z"])
    (first, count) = pick(edit rng, [(1, 1), (2, 1), (1, 2), (1, 3), (1, 9)])
    children = List.filled_by(count, at => Node { name: "{stem}{first + at}", kind: :file })
    for _ in 0..pick(edit rng, [1, 1, 1, 1, 2, 3, 3, 3, 4, 6, 9, 12]) {
      kind: Kind = if rng.chance(0.02) { :locked } else { :folder }
      folders.push(
        if rng.chance(0.02) {
          Node { name: "", kind: :skipped }
        } else {
          Node { name: "", kind, children }
        }
      )
    }
  }

  if rng.chance(0.5) { rng.shuffle(edit folders) }
  strays = pick(edit rng, [0.0, 0.1, 0.4])
  var number = 0
  for edit folder in folders {
    number += if rng.chance(0.05) { 2 } else { 1 }
    folder.name = "{if rng.chance(strays) { pick(edit rng, ["a", "z"]) } else { "n" }}{number}"
  }

  rng.shuffle(edit folders)
  Node { name: "top", kind: :folder, children: folders }
}
