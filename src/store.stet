// A survey's folders: the tree of links, and the disks that hold the tiles.
//
// A tile has the same name below its disk as in the tree, and its link holds the copy's full path.
// The links are the only record of where the tiles are.
import error
import file_details
import io
import system
import unix { FileControl, Metadata }
import ./catalog { work_folder }
import ./gates { Gate }
import ./tile_paths { Twins, folders_above, tile_folders }

// A link on each disk, to the tree that it belongs to. Without it, a run with another tree could
// move tiles from under this one's links, or fill the empty mount point of a disk that's offline.
const owner_link = "{work_folder}/owner"

pub type Access = look | change

// `root` is the folder's full path, with no links in it.
pub type Place {
  pub readonly folder: io.Folder,
  pub readonly root: Text,
  path: Path,  // as the user gave it
  opened: Metadata,
}

pub type Store { pub readonly links: Place, pub readonly disks: List<Place>, lock: io.Lock }

// Keeps out any run that could disturb this one, until the result is dropped.
pub fn open(links_path: Path, disk_paths: [Path], access: Access) -> Store {
  claim never uses files except [files.read, io.Folder.open_to_edit, io.Folder.lock]

  for number, path in disk_paths {
    refuse_overlap(path, links_path)
    for earlier in disk_paths[..number] { refuse_overlap(path, earlier) }
  }

  var disks = List<Place>()
  for path in disk_paths { disks.push(open_place(path, access)) }
  links = open_place(links_path, access)
  lock = links.folder.lock(0s, shared: access is :look) catch io.Error { reason: :busy, .. } {
    fail error.other("another run is using {links.root}")
  }

  for disk in disks {
    if disk.target_of(owner_link) is some(owner) and owner != links.root {
      fail error.other("the disk {disk.root} belongs to another tree of links, {owner}")
    }
  }

  Store { links, disks, lock }
}

fn refuse_overlap(a: Path, b: Path) {
  if io.is_same_file(a, b) or io.is_within(a, b) or io.is_within(b, a) {
    fail error.other("{a} and {b} have to be separate folders")
  }
}

fn open_place(path: Path, access: Access) -> Place {
  claim if succeeds {
    result.path == path and io.real_path(path) returned result.root
  }

  folder = match access {
    :look => io.Folder.open_to_read(path)
    :change => io.Folder.open_to_edit(path)
  }

  Place { root: io.real_path(path), path, opened: file_details.metadata_of(folder), folder }
}

// A run works inside the folders that it opened, but a reader goes by their paths. The links hold a
// disk's full path, and readers may use either of the tree's.
pub fn Place.refuse_if_replaced(self) {
  claim before file_details.metadata(path, _) { path == @path or path == system.any_path(@root) }
  claim if succeeds {
    leads_to(@path, @opened) and leads_to(system.any_path(@root), @opened)
  }

  if not @is_at(@path) or not @is_at(system.any_path(@root)) {
    fail error.other("the folder {@root} is no longer the one that this run opened")
  }
}

fn Place.is_at(self, path: Path) -> Bool {
  file_details.metadata(path, true) is some(found) and found.is_same_file(@opened)
}

spec fn leads_to(path: Path, folder: Metadata) -> Bool {
  any file_details.metadata(looked_at, _) returned some(found) {
    looked_at == path and found.device == folder.device and found.inode == folder.inode
  }
}

pub fn Place.path_of(self, name: Str) -> Text { "{@root}/{name}" }

pub fn Place.list_all(self) -> List<io.Entry> {
  @folder.walk(enter: _ => true, on_failure: (folder, failure) => {
    // The top of a file system has this folder, which only root may read.
    if folder != "lost+found" or failure.reason is not :denied { fail failure }
  })
}

// Returns none unless there's a link with that name.
pub fn Place.target_of(self, name: Str) -> Text? {
  if @folder.stat(name)?.kind != :link { return none }
  system.decode_file_name(file_details.link_target_in(@folder, name))
}

// Returns none unless there's a folder with that name. The empty name is the top folder.
pub fn Place.gate_of(self, name: Str) -> Gate? {
  details = try file_details.metadata_in(@folder, name)
  if details.kind != :folder { return none }
  match details.mode & 0o111 {
    0o111 => :everyone
    0o100 => :owner(user: details.user)
    else => :group(
      search_bits: details.mode & 0o111,
      group: details.group,
      has_acl: if name.is_empty() { has_acl(@folder) } else { has_acl(@folder.subfolder(name)) },
    )
  }
}

// Returns the first of the tile's folders that's on `to`, and doesn't match its twin on `from`.
pub fn mismatched_folder(name: Str, from: Place, to: Place) -> Twins? {
  claim if succeeds and result is none {
    every folder in tile_folders(name) {
      Place.gate_of(to, folder) returned none
        or any Place.gate_of(disk, looked_at) returned gate {
          identical(disk, to) and looked_at == folder and Place.gate_of(from, folder) returned gate
        }
    }
  }

  for folder in tile_folders(name) {
    if to.gate_of(folder) is some(gate) and from.gate_of(folder) != gate {
      return Twins(folder, from.root, to.root)
    }
  }

  none
}

fn has_acl(folder: io.Folder) -> Bool {
  names = file_details.attributes(folder) catch io.Error { reason: :unsupported, .. } {
    return false
  }

  names.any(name => name.utf8() == "system.posix_acl_access")
}

// Fails if the name is taken. The link isn't durable until its folder is synced.
pub fn Place.make_link(self, name: Str, target: Str) {
  claim never uses files except [files.read, FileControl.symlink_in]

  @folder.with_parent(name, (parent, last) => {
    made =
      FileControl.symlink_in(system.any_path(target), parent.handle, system.raw_name_bytes(last))
    if made is :failed(reason) { fail reason }
  })
}

pub fn Place.is_enrolled(self) -> Bool { @target_of(owner_link) is not none }

// The tree has a folder of this name for each disk that it has enrolled. Nothing else tells a new
// disk from the mount point of one that's offline.
fn enrollment_of(disk: Place) -> Text { "{work_folder}/disks{disk.root}/{work_folder}" }

pub fn Store.enroll_disks(self) {
  claim never uses files except [
    files.read,
    io.Folder.make_folders,
    Place.make_link,
    io.Folder.sync,
  ]

  claim before has_owner_link(folder) {
    any Place.is_enrolled(disk) returned false { disk.root.starts_with(folder) }
  }

  for disk in @disks {
    if @links.folder.exists(enrollment_of(disk)) and not disk.folder.exists(work_folder) {
      fail error.other(
        "is {disk.root} mounted? If it's a new disk in place of the old, make {work_folder} in it"
      )
    }

    if not disk.is_enrolled() and nested_disk(disk) is some(other) {
      fail error.other("the disk {disk.root} overlaps {other}, which has its own {owner_link}")
    }
  }

  for disk in @disks {
    disk.folder.make_folders(work_folder)
    if not disk.is_enrolled() { disk.make_link(owner_link, @links.root) }
    disk.folder.sync(work_folder)
    @links.folder.make_folders(enrollment_of(disk))
  }
}

// Returns an enrolled disk that's above or below this one. A file in both could have two links, and
// a move would only change one.
fn nested_disk(disk: Place) -> Text? {
  for folder in folders_above(disk.root) {
    if has_owner_link(folder) { return "{folder}/" }
  }

  for entry in disk.list_all() {
    if entry.name.strip_suffix("/{owner_link}") is some(folder) { return "{disk.path_of(folder)}/" }
  }

  none
}

// This is the only look outside the tables, the tree and the disks.
fn has_owner_link(folder: Str) -> Bool {
  claim before io.exists(path) { path == system.any_path("{folder}/{owner_link}") }

  io.exists(system.any_path("{folder}/{owner_link}"))
}

// A file on one of the disks.
pub data Location { disk: Size, size: Size }

pub table Fault   | message: LogLine {
  unlinked        | "has no link yet"
  not_a_link      | "is in the tree, but isn't a link"
  leads_elsewhere | "has a link that doesn't lead to its name on a listed disk"
  dangling        | "has a link that leads to no file"
  no_copy         | "isn't on any disk"
  several_copies  | "is on more than one disk, so it's not clear which to link"
  being_written   | "is still being written"
}

// Returns the file that the tile's link leads to.
pub fn Store.locate(self, name: Str) -> Location {
  target = @links.target_of(name) else {
    fail if @links.folder.exists(name) { Fault.not_a_link } else { Fault.unlinked }
  }

  disk = @disks.find_where(place => place.path_of(name) == target) else fail Fault.leads_elsewhere
  @copy_on(disk, name) else fail Fault.dangling
}

pub fn Store.copy_on(self, disk: Size, name: Str) -> Location? {
  stat = try (@disks[disk].folder.stat(name) catch io.Error { reason: :link, .. } { none })
  if stat.kind != :file { return none }
  Location { disk, size: Size.of(stat.size) else fail @disks[disk].folder.error(name, :too_large) }
}
