// Works on the names of tiles and their folders as plain text. Nothing here looks at a disk.

// Returns the folders above a name, outermost first, as in a and a/b for a/b/c.
pub fn folders_above(name: Str) -> List<Str> {
  claim every folder in result { folder.size < name.size }
  claim result.map(folder => folder.size) == range_list(0, name.size).filter(at => name[at] == '/')
  claim every folder in result { name.starts_with(folder) }

  var folders = List<Str>()
  for at, byte in name.bytes {
    if byte == '/' { folders.push(name[..at]) }
  }

  folders
}

pub fn folder_of(name: Str) -> Str { folders_above(name).last() else "" }

// Returns the folders that a reader of the tile has to enter. The first is its disk's top folder.
pub fn tile_folders(name: Str) -> List<Str> { [""] + folders_above(name) }

// The paths of one folder on two disks.
pub data Twins { a: Text, b: Text }

pub fn Twins.new(folder: Str, disk_a: Str, disk_b: Str) -> Twins {
  Twins { a: path_in(disk_a, folder), b: path_in(disk_b, folder) }
}

fn path_in(disk: Str, folder: Str) -> Text {
  if folder.is_empty() { disk } else { "{disk.trim_suffix("/")}/{folder}" }
}

expect folders_above("a/b/c") == ["a", "a/b"] and folders_above("c").is_empty()
expect folder_of("a/b/c") == "a/b" and folder_of("c") == ""
expect Twins("r", "old/", "new") == Twins { a: "old/r", b: "new/r" }
expect Twins("", "old/", "new") == Twins { a: "old/", b: "new" }
