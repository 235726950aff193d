// Answers the question "which file is this?" It takes two types, since it's asked for two reasons.
//
// A Version shows that nothing at all has happened to a file between two looks in one run. Even a
// rename or a chmod makes a new one, and it means nothing once the machine has restarted.
//
// A Mark shows that a file is one of the two of a move, and not another that now has its name, even
// an exact copy. It goes in the record for a later run, so it has to outlast a restart and the
// draft's rename. That makes it blind to some changes that a Version sees.
import file_details
import io
import json { Json }
import system { FileTime }
import unix { FileInfo, Metadata }

// `changed` also moves with the file's permissions, and with a write whose time was put back.
pub type Version { device: Int, inode: Int, size: Int, modified: FileTime, changed: FileTime }

pub fn version_of(file: Metadata) -> Version {
  Version {
    device: file.device,
    inode: file.inode,
    size: file.size,
    modified: file.modified,
    changed: file.changed,
  }
}

// A device's number can change when the machine restarts, so that's left out. An inode's is reused
// once its file has gone, so `created` or else `changed` tells the two apart. `changed` can move
// for other reasons, and the file is then kept.
pub type Mark { inode: Int, modified: FileTime, created: Int?, changed: FileTime? }

pub Mark is Json { is_saved = true }

// This leaves out `changed`, so it still fits a file that has since been renamed.
pub fn loose_mark_of(file: io.File) -> Mark {
  details = file_details.metadata_of(file)
  created = match FileInfo.id_of(file.handle) {
    :ok(id) => id.created
    :unsupported => none
    :failed(reason) => fail file.error(reason)
  }

  Mark { inode: details.inode, modified: details.modified, created, changed: none }
}

// This adds `changed` where the disk keeps no time of creation.
pub fn strict_mark_of(file: io.File) -> Mark {
  var mark = loose_mark_of(file)

  // If the file has another name, that may be a tile too, and its removal would move `changed`.
  details = file_details.metadata_of(file)
  if mark.created is none and details.links == 1 { mark.changed = details.changed }
  mark
}

// The file that a copy was made from. Its version has to be the same when the link is switched, and
// its mark when it's removed.
pub data Original { version: Version, mark: Mark }

// What shows that a file is one that a move left behind. An earlier version of the program kept no
// marks, but a file that was put in an original's place after its run is newer than its record.
pub type Evidence = marked(Mark) | unchanged_since(FileTime) | nothing

pub fn Evidence.covers(self, file: io.File) -> Bool {
  match self {
    :marked(mark) if mark.changed is none => mark == loose_mark_of(file)
    :marked(mark) => mark == strict_mark_of(file)
    :unchanged_since(time) => file_details.metadata_of(file).changed <= time
    :nothing => false
  }
}

// What a recovery knows of a move's files, on the disk that it was from and the one that it was to.
pub data Trail { original: Evidence, new_copy: Evidence }
