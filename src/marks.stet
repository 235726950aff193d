// Tells the two files of a move from any that later has one of their names, even an exact copy.
import file_details
import io
import json { Json }
import system { FileTime }
import unix { FileInfo }

// A device's number can change when the machine restarts, so that's left out. An inode's is reused
// once its file has gone, so `created` or else `changed` tells the two apart. `changed` can move
// for other reasons, and the file is then kept.
pub type Mark { inode: Int, modified: FileTime, created: Int?, changed: FileTime? }

pub Mark is Json { is_saved = true }

// For a file that has yet to be renamed, which would move its `changed`.
pub fn of_draft(file: io.File) -> Mark {
  details = file_details.metadata_of(file)
  created = match FileInfo.id_of(file.handle) {
    :ok(identity) => identity.created
    :unsupported => none
    :failed(reason) => fail file.error(reason)
  }

  Mark { inode: details.inode, modified: details.modified, created, changed: none }
}

pub fn of_original(file: io.File) -> Mark {
  var mark = of_draft(file)

  // If the file has another name, that may be a tile too, and its removal would move `changed`.
  details = file_details.metadata_of(file)
  if mark.created is none and details.links == 1 { mark.changed = details.changed }
  mark
}

// What shows that a file is one that a move left behind.
pub type Evidence = marked(Mark) | unchanged_since(FileTime) | nothing

pub fn Evidence.covers(self, file: io.File) -> Bool {
  match self {
    :marked(mark) => mark == if mark.changed is none { of_draft(file) } else { of_original(file) }
    :unchanged_since(time) => file_details.metadata_of(file).changed <= time
    :nothing => false
  }
}
