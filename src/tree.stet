// What a scan found, as plain data. The folders are kept in one list, so that nothing has to
// recurse, however deeply they nest.
import system { FsError }
import ./likeness

pub type FolderId = index of Tree.folders

pub type Kind =
  | file
  | folder(FolderId)
  | link(Link)
  | pipe
  | socket
  | device
  | unknown(FsError)  // It was listed, but couldn't be examined.

// A link is a `loop` if following links and folders from it can lead back to it, or never ends.
pub type Fate = ordinary | broken | loop

pub data Link { target: Text, fate: Fate = :ordinary }

// Names are in `system.decode_file_name`'s form. Only a regular file has `bytes`.
pub data Entry { name: Text, kind: Kind, bytes: Int = 0 }

// Why some or all of a folder's entries are missing from the tree.
pub type Obstacle =
  | failed(FsError)
  | mount_loop  // It's one of the folders above it, mounted again.
  | skipped     // The user asked for it to be left unopened.

pub data Folder { parent: FolderId?, entries: List<Entry> = [], obstacle: Obstacle? = none }

// The first folder is the top, and every other comes after its parent.
pub data Tree { name: Text, folders: List<Folder> = [Folder { parent: none }] }

pub fn Tree.top(self) -> FolderId { FolderId.at(@folders, 0) }

pub fn Tree.add(edit self, parent: FolderId, take entry: Entry) {
  @folders[parent].entries.push(entry)
}

pub fn Tree.add_folder(edit self, parent: FolderId, name: Str) -> FolderId {
  @folders.push(Folder { parent })
  id = FolderId.at(@folders, @folders.size - 1)
  @add(parent, Entry { name, kind: :folder(id) })
  id
}

// Counts every entry that was seen, including the top.
pub fn Tree.entry_count(self) -> Int { 1 + @folders.sum(folder => folder.entries.size) }

pub fn Tree.skipped_count(self) -> Int {
  @folders.count(folder => folder.obstacle is some(:skipped))
}

pub spec fn Tree.skipped_are_empty(self) -> Bool {
  every folder in @folders {
    if folder.obstacle is some(:skipped) { folder.entries.is_empty() }
  }
}

pub fn Entry.folder(self) -> FolderId? {
  :folder(id) = @kind else return none
  id
}

// Returns the digit of an extension that has a letter and just one digit, such as mp3. That's a
// type of file, and not a number. Whatever isn't a folder counts as a file here.
pub fn Entry.type_digit(self) -> u8? {
  claim result == likeness.type_digit(self)

  dot = try @name.bytes.find_last('.')
  if dot == 0 or @kind is :folder(_) { return none }
  extension = @name.bytes[dot + 1..]
  [digit] = extension.filter(byte => byte.is_digit())[..] else return none
  if extension.any(byte => byte.is_letter()) { digit } else { none }
}

pub spec fn are_among(members: [Entry], entries: [Entry]) -> Bool {
  every member in members { entries.has(member) }
}

// An entry's kind without its details. Only entries of one class are folded together.
pub table Class | singular: Str   | plural: Str {
  file          | "file"          | "files"
  folder        | "folder"        | "folders"
  link          | "link"          | "links"
  broken_link   | "broken link"   | "broken links"
  looping_link  | "looping link"  | "looping links"
  pipe          | "pipe"          | "pipes"
  socket        | "socket"        | "sockets"
  device        | "device"        | "devices"
  unknown       | "unknown entry" | "unknown entries"
}

pub fn Entry.class(self) -> Class {
  match @kind {
    :file => :file
    :folder(_) => :folder
    :link(link) => match link.fate {
      :ordinary => :link
      :broken => :broken_link
      :loop => :looping_link
    }
    :pipe => :pipe
    :socket => :socket
    :device => :device
    :unknown(_) => :unknown
  }
}
