// Builds and changes model trees by hand.
import ./nodes { Node }

// Adds an entry at the end of a way of folders. If the name is taken, it merges the two.
pub fn merge(edit folder: Node, way: [Text], entry: Node) {
  if way.size > 0 {
    var inner = Node { name: way[0], kind: :folder }
    merge(edit inner, way[1..], entry)
    merge(edit folder, [], inner)
  } else if edit folder.children.first_where(child => child.name == entry.name) is some(known) {
    if entry.kind is :locked { known.kind = :locked }
    for child in entry.children { merge(edit known, [], child) }
  } else {
    folder.children.push(entry)
  }
}

// Gives the file at this position among all the files that many bytes, and returns its name.
pub fn enlarge(edit node: Node, edit position: Int, bytes: Int) -> Text? {
  if node.kind is :file {
    position -= 1
    if position < 0 {
      node.bytes = bytes
      return node.name
    }
  }

  for edit child in node.children {
    if enlarge(edit child, edit position, bytes) is some(name) { return name }
  }

  none
}

// There are few names, so that folders often match by chance and numbers often touch.
pub type Name = x | y | n1 | n2 | n3 | n03 | n9 | n10
pub type Where = top | under(Name) | deep(Name, Name)

pub type Step =
  | file(Where, Name)
  | folder(Where, Name)
  | lock(Where, Name)
  | copy_folder(Name, Name)

// Folders' names begin with d, so that no file has the same name.
fn Where.folders(self) -> List<Text> {
  match self {
    :top => []
    :under(a) => ["d{a.name}"]
    :deep(a, b) => ["d{a.name}", "d{b.name}"]
  }
}

pub fn built_from(steps: [Step]) -> Node {
  var top = Node { name: "top", kind: :folder }
  for step in steps {
    match step {
      :file(at, name) => merge(edit top, at.folders(), Node { name: name.name, kind: :file })
      :folder(at, name) =>
        merge(edit top, at.folders(), Node { name: "d{name.name}", kind: :folder })
      :lock(at, name) => merge(edit top, at.folders(), Node { name: "d{name.name}", kind: :locked })
      :copy_folder(from, to) => if top.child("d{from.name}") is some(original) {
        merge(edit top, [], Node { ..original, name: "d{to.name}", kind: :folder })
      }
    }
  }

  top
}
