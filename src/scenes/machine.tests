// Looks at the simulated machine of a scene, and does to it what a user or another program might.
import file_details
import io
import system
import server/scenarios { HostProcess, main_host, remove_file, wait }
import ../tile_paths

pub fn on_machine<T: Owned>(work: fn() -> T fails io.Error) -> T {
  main_host().run_function(() => work() catch e { panic("{e}") })
}

// Reads a tile as an astronomer would.
pub fn through_link(name: Str) -> Text? {
  main_host().run_function(() => {
    io.read_text(system.any_path("sky/{name}")) catch _ { return none }
  })
}

pub fn files_on(disk: Str) -> List<(Text, Int)> {
  on_machine(() => {
    entries = io.walk(system.any_path(disk), _ => true).filter(entry => entry.stat.kind is :file)
    entries.map(entry => (entry.name, entry.stat.size))
  })
}

pub fn names_on(disk: Str) -> Text { files_on(disk).map(file => file.0).join(" ") }

pub fn bytes_on(disk: Str) -> Int { files_on(disk).sum(file => file.1) }

// The disk that the tile's link leads to.
pub fn disk_of(name: Str) -> Text {
  target = on_machine(() => io.real_path(system.any_path("sky/{name}")))
  target.trim_prefix("/here/").trim_suffix("/{name}")
}

pub fn other_disk(name: Str) -> Str {
  match disk_of(name) {
    "a" => "b"
    "b" => "a"
    "old" => "new"
    "new" => "old"
    else => panic("the survey has two disks")
  }
}

pub fn point_link(name: Str, disk: Str) {
  on_machine(() => {
    io.remove(system.any_path("sky/{name}"))
    file_details.make_symlink(system.any_path("/here/{disk}/{name}"), system.any_path("sky/{name}"))
  })
}

// Saves a file as an editor or rsync does, by renaming a new one over the name.
pub fn replace_file(path: Str, text: Str) {
  on_machine(() => {
    io.save_new(system.any_path("{path}.new"), text)
    io.rename(system.any_path("{path}.new"), system.any_path(path))
  })
}

// This keeps the tile's size, so only its time shows the change.
pub fn overwrite_old_copy() {
  on_machine(() => io.open_to_write("a/r/w1", create: false).write_at(0, "new text!!"))
}

// As `cp -p` does. The simulated disk keeps no time of creation, and reuses inode numbers at once.
pub fn back_up(name: Str, disk: Str) {
  on_machine(() => {
    io.make_folders(system.any_path(tile_paths.folder_of("{disk}/{name}")))
    file_details.copy_new(system.any_path("sky/{name}"), system.any_path("{disk}/{name}"))
  })
}

// Makes the folder, if it isn't there.
pub fn set_folder(path: Str, mode: Int, user: Int = 0, group: Int = 0) {
  on_machine(() => {
    io.make_folders(system.any_path(path))
    file_details.chmod(system.any_path(path), mode)
    file_details.chown(system.any_path(path), user, group)
  })
}

// When each file on these disks last changed, by its path.
pub fn change_times(disks: [Str]) -> Map<Text, system.FileTime?> {
  paths = disks.flat_map(disk => files_on(disk).map(file => "{disk}/{file.0}"))
  on_machine(() => Map.of(paths, path => {
    (path, file_details.metadata(system.any_path(path), false)?.changed)
  }))
}

// A power cut can undo a removal, and yet keep the time of change that it gave the file. These
// disks keep no time of creation, so that file can't be told from one of mine, and I have to remove
// it.
pub fn finish_torn_removal(before: Map<Text, system.FileTime?>, disks: [Str]) {
  for path, changed in change_times(disks) {
    if before.get(path) is none or before.get(path) == some(changed) { continue }
    (disk, some(name)) = path.cut('/') else panic("it's on a disk")
    expect disk_of(name) != disk
    remove_file(path)
  }
}

// Fails unless the run ends in the second after this much more time, and returns its exit code.
pub fn exit_after(run: HostProcess, time: Duration) -> Int? {
  wait(time - 10ms)
  expect run.exit_code() is none
  run.wait_for_exit(1s)
}

pub fn kept_line(path: Str) -> Text {
  "skyspread: kept /here/{path}, which isn't known to be a copy that a run left\n"
}

// Once the new link has been drafted, only the last look and the rename are left.
pub fn has_drafted_link() -> Bool {
  on_machine(() => io.stat_no_follow("sky/.skyspread/link")) is not none
}

// Returns the cells of the disk's row in a report's table, with one space between them.
pub fn row_of(disk: Str, report: Str) -> Text? {
  report.lines().first_where(line => line.starts_with("{disk} "))?.words().list().join(" ")
}
