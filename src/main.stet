// Where the program starts, and its claims about all of its access to files, which Stet only takes
// in this file.
import cli
import error
import file_details
import io
import system
import unix { FileControl, FileInfo }
import ./commands
import ./inputs { BadInput }
import ./journal { Record }
import ./mover { Mover }
import ./options { Options }
import ./publish
import ./store { Store }
import ./transfer

fn run(options: Options) {
  tiles = inputs.read_tiles(options)
  match options.command {
    :link => commands.link(options, tiles)
    :check => commands.check(options, tiles)
    :plan(goal) => commands.preview(options, goal, tiles)
    :apply(goal) => commands.apply(options, goal, tiles)
  }
}

fn main() -> u8 {
  options = cli.read<Options>("skyspread") catch e { return cli.report(e) }
  run(options) catch e {
    return match e {
      BadInput(bad) => io.report(2, "skyspread: {system.unquoted_line(bad.message)}")
      io.Error(failure) => io.report(1, "skyspread: {failure}")
      error.Error(failure) => io.report(1, "skyspread: {failure}")
    }
  }

  0
}

// These are the only ways in which a file is changed. Those that are ours have claims of their own.
claim never uses files except [
  files.read,
  io.make_folders,
  io.Folder.make_folders,
  store.open,
  Store.enroll_disks,
  publish.link_tiles,
  Record.begin,
  Record.cross_off,
  Record.end,
  transfer.copy_tile,
  transfer.switch_link,
  transfer.remove_spare,
  transfer.remove_drafts,
]

claim never uses transfer.copy_tile except [Mover.move_tile]
claim never uses transfer.switch_link except [Mover.move_tile, Mover.keep_linked_copy]
claim never uses transfer.remove_spare except [Mover.reclaim_room]
claim never uses Record.cross_off except [Mover.close_move]
claim never uses Record.end except [Record.cross_off, Mover.recover]
claim never uses Mover.move_tile except [Mover.carry_out, Mover.recover]
claim never uses Mover.keep_linked_copy except [Mover.recover]
claim never uses Mover.carry_out except [commands.apply]

// The program reads only its tables, its tree and its disks, apart from the look for an owner link
// above a new disk. package.stet has to allow any read for that, so these claims limit the rest.
claim never uses files except [
  // These can't leave a folder or a file that's already open.
  io.File.read_exact,
  io.File.size,
  io.File.sync,
  io.File.write_at,
  io.Folder.append_lines,
  io.Folder.create_new,
  io.Folder.exists,
  io.Folder.is_open_for_writing,
  io.Folder.lock,
  io.Folder.make_folders,
  io.Folder.open,
  io.Folder.read,
  io.Folder.remove,
  io.Folder.rename,
  io.Folder.rename_new,
  io.Folder.save,
  io.Folder.stat,
  io.Folder.subfolder,
  io.Folder.sync,
  io.Folder.sync_all,
  io.Folder.sync_tree,
  io.Folder.walk,
  io.Folder.with_parent,
  file_details.attributes,
  file_details.copy_permissions,
  file_details.link_target_in,
  file_details.metadata_in,
  file_details.metadata_of,
  file_details.set_metadata,
  FileControl.symlink_in,
  FileInfo.get_attribute,
  FileInfo.id_of,

  // These take a path, so each has a rule below.
  file_details.metadata,
  io.Folder.open_to_edit,
  io.Folder.open_to_read,
  io.exists,
  io.is_same_file,
  io.is_within,
  io.make_folders,
  io.read_text,
  io.real_path,
]

claim before io.read_text(path, _) { is_table(path) }
claim before io.Folder.open_to_edit(path) { is_tree_or_disk(path) }
claim before io.Folder.open_to_read(path) { is_tree_or_disk(path) }
claim before io.is_same_file(a, b) { is_tree_or_disk(a) and is_tree_or_disk(b) }
claim before io.is_within(a, b) { is_tree_or_disk(a) and is_tree_or_disk(b) }
claim before io.make_folders(path, _) { is_tree_or_disk(path) }
claim before io.real_path(path) { is_tree_or_disk(path) }
claim never uses file_details.metadata except [store.Place.refuse_if_replaced]
claim never uses io.exists except [store.has_owner_link]
claim never uses store.has_owner_link except [Store.enroll_disks]

spec fn is_table(path: Path) -> Bool {
  any cli.read<Options>(_, _, _, _, _) returned options {
    path == options.tiles.path() or match options.command {
      :plan(goal) | :apply(goal) => (goal.patches is some(log) and path == log.path())
        or (goal.trial is some(trial) and path == trial.path())
      :link | :check => false
    }
  }
}

spec fn is_tree_or_disk(path: Path) -> Bool {
  any cli.read<Options>(_, _, _, _, _) returned options {
    path == options.links.path() or any disk in options.disks { path == disk.path() }
  }
}
