// The first stage of a move: making a copy on the new disk.
part of transfer

const draft_name = "{work_folder}-draft"

// A file or a folder is finished under this name, and then renamed. It's in the same folder,
// because a power cut can leave both names after a rename between two.
fn draft_of(name: Str) -> Text {
  folder = folder_of(name)
  if folder.is_empty() { draft_name } else { "{folder}/{draft_name}" }
}

// Removes whatever an unfinished `copy_tile` left on the disk.
pub fn remove_drafts(name: Str, disk: Place) {
  claim before io.Folder.remove(folder, removed, _) {
    identical(folder, disk.folder) and (removed == draft_name or removed.ends_with("/{draft_name}"))
  }

  claim never uses files except [files.read, io.Folder.remove]

  for folder in folders_above(name) {
    disk.folder.remove(draft_of(folder))
    if disk.folder.stat(folder)?.kind != :folder { return }
  }

  disk.folder.remove(draft_of(name))
}

// Does the same when it isn't known which tile was being copied.
pub fn remove_all_drafts(disk: Place) {
  for entry in disk.list_all() {
    if entry.name == draft_of(entry.name) { remove_drafts(entry.name, disk) }
  }
}

// Puts a whole, durable copy on `to`, or fails. It writes at most `size` bytes there, and replaces
// nothing.
pub fn copy_tile(
  name: Str,
  size: Size,
  from: Place,
  to: Place,
  links: Place,
  edit record: Record,
) -> Original {
  // Only the draft is written, and it's filled from its start with the original's bytes.
  claim before io.File.write_at(file, at, chunk) {
    file.name == to.folder.name_of(draft_of(name))
      and at == io.File.write_at.calls.size * chunk_bytes
      and chunk.size == min(chunk_bytes, size - at)
      and every contents: List<u8> {
        if io.holds(from.folder.name_of(name), contents) {
          contents.size == size and chunk == contents[at..at + chunk.size]
        }
      }
  }

  // The tile's name goes to that draft, once it's finished. The shorter names are its folders'.
  claim before io.Folder.rename_new(folder, old_name, new_name, durable, into) {
    identical(folder, to.folder)
      and durable
      and into is none
      and old_name == draft_of(new_name)
      and (new_name.size < name.size
        or (new_name == name and is_finished(to.folder.name_of(old_name), size)))
  }

  claim if succeeds { io.Folder.rename_new(to: name) returned _ }

  // It has been found to have every attribute that was read from the original.
  claim before io.Folder.rename_new(_, old_name, new_name, _, _) {
    new_name != name or any attributes.of(original) returned wanted {
      original.name == from.folder.name_of(name)
        and any Attributes.missing_from(sought, draft) returned none {
          identical(sought, wanted) and draft.name == to.folder.name_of(old_name)
        }
    }
  }

  // And to have the original's owner, if this is root.
  claim before io.Folder.rename_new(_, old_name, new_name, _, _) {
    new_name != name
      or has_owner(from.folder.name_of(name), to.folder.name_of(old_name))
      or any Process.user() returned user { user != 0 }
  }

  // It's on record by then, so a recovery can tell it from a file of the user's.
  claim before io.Folder.rename_new(_, _, new_name, _, _) {
    new_name != name or any Record.note_copy(_, _, files) returned _ { files.tile == name }
  }

  // A power cut can't take away a folder that the copy is in.
  claim if succeeds {
    every folder in folders_above(name) { io.Folder.sync(to.folder, folder_of(folder)) returned _ }
  }

  claim never uses files except [
    files.read,
    make_folders_like,
    remove_drafts,
    Record.note_copy,
    io.Folder.create_new,
    io.File.write_at,
    io.File.sync,
    io.Folder.rename_new,
    file_details.copy_permissions,
    file_details.set_metadata,
  ]

  original = prepare_draft(name, size, from, to, links, edit record) catch e {
    // The space shouldn't have to wait for the next run, which removes the draft if this can't.
    remove_drafts(name, to) catch _ {}
    fail e
  }

  to.folder.rename_new(draft_of(name), name)
  original
}

// Every chunk has been written, and the file with this name was synced after the last of them.
spec fn is_finished(draft: Str, size: Size) -> Bool {
  io.File.write_at.calls.size * chunk_bytes >= size
    and io.File.write_at never failed
    and is_synced(draft)
    and after io.File.write_at(_, _, _) returned _ { is_synced(draft) }
}

spec fn is_synced(name: Str) -> Bool {
  any io.File.sync(file) returned _ { file.name == name }
}

spec fn has_owner(original: Str, draft: Str) -> Bool {
  any file_details.metadata_of<io.File>(a) returned wanted {
    a.name == original and any file_details.metadata_of<io.File>(b) returned found {
      b.name == draft and found.user == wanted.user
    }
  }
}

// Does all that comes before the draft gets the tile's name.
fn prepare_draft(
  name: Str,
  size: Size,
  from: Place,
  to: Place,
  links: Place,
  edit record: Record,
) -> Original {
  make_folders_like(name, from, to)
  refuse_if_being_written(name, from)
  refuse_if_mismatched(name, from, to)
  (original, draft) = write_draft(name, size, from, to)

  // A copy that's already out of date is dropped while it's still a draft.
  refuse_if_changed(name, from, original.version)
  refuse_if_mismatched(name, from, to)

  // allow(slow-guard): a name is short.
  files = Copied { tile: name, original: original.mark, draft: identity.loose_mark_of(draft) }
  record.note_copy(links, files)

  // A draft is dropped too if it's only on record in a tree that has been replaced.
  refuse_if_replaced(links, from, to)
  original
}

// Returns the file that was copied, and its draft.
fn write_draft(name: Str, size: Size, from: Place, to: Place) -> (Original, io.File) {
  source = from.folder.open(name)
  details = file_details.metadata_of(source)
  wanted = attributes.of(source)

  // This copies what attributes it can, and drops the rest without failing.
  draft = to.folder.create_new(draft_of(name), replacing: name, replacing_in: from.folder)
  match copy_access(name, source, draft, details.user) {
    :kept => {}
    :lost_owner => fail cannot_keep_owner(name, "its copy on {to.root}")
    :lost_group => fail cannot_keep_group(name, from)
  }

  copy_contents(source, details, draft, size)

  // A write can take an attribute away, so this comes after the last.
  refuse_if_attribute_is_lost(name, wanted, draft, to)
  (Original { version: version_of(details), mark: identity.strict_mark_of(source) }, draft)
}

// Gives the draft the source's bytes and times, and syncs it.
fn copy_contents(source: io.File, details: Metadata, draft: io.File, size: Size) {
  if source.size() != size { fail source.error(:changed) }
  for at in 0..size by chunk_bytes {
    chunk = source.read_exact(at, min(chunk_bytes, size - at)) else fail source.error(:changed)
    draft.write_at(at, chunk)
  }

  file_details.set_metadata(draft, modified: details.modified, accessed: details.accessed)
  if draft.size() != size { fail source.error(:changed) }
  draft.sync()
}

// A new folder gets the permissions of its twin, so that the same people can read the tile.
fn make_folders_like(name: Str, from: Place, to: Place) {
  claim never uses files except [
    files.read,
    io.Folder.make_folders,
    file_details.copy_permissions,
    file_details.set_metadata,
    io.Folder.rename_new,
    io.Folder.sync,
  ]

  for folder in folders_above(name) {
    if not to.folder.exists(folder) { make_folder_like(folder, name, from, to) }

    // Even one that was there may not be durable, if the run that made it was killed.
    to.folder.sync(folder_of(folder))
  }
}

fn make_folder_like(folder: Str, tile: Str, from: Place, to: Place) {
  to.folder.make_folders(draft_of(folder))
  (twin, draft) = (from.folder.subfolder(folder), to.folder.subfolder(draft_of(folder)))
  details = file_details.metadata_of(twin)
  owner = if from.gate_of(folder) == :everyone { none } else { some(details.user) }
  match copy_access(tile, twin, draft, owner) {
    :kept => {}
    :lost_owner => fail cannot_keep_owner(tile, "a copy of {from.path_of(folder)}")
    :lost_group => fail cannot_keep_group(folder, from)
  }

  // That leaves out the set-group-ID bit, and the sticky bit that stops others removing tiles.
  file_details.set_metadata(draft, mode: details.mode)
  to.folder.rename_new(draft_of(folder), folder)
}

type AccessOutcome = kept | lost_owner | lost_group

// Gives the draft of a tile, or of one of its folders, the source's permissions, owner and group.
// `owner` is the source's, or none if it doesn't matter who owns the draft.
fn copy_access(tile: Str, source: any Opened, draft: any Opened, owner: Int?) -> AccessOutcome {
  has_group = file_details.copy_permissions(source, draft) catch e { fail cannot_move(tile, "{e}") }

  // Only root can give a file away. `copy_permissions` tries, but doesn't say if the disk refuses.
  if owner is some(user) and file_details.metadata_of(draft).user != user and Process.user() == 0 {
    return :lost_owner
  }

  if has_group { :kept } else { :lost_group }
}
