// The three parts of moving one tile: making a copy, switching the link, and removing the spare.
// Each action is durable before the next begins, so the link is sound wherever a crash comes.
import error
import file_details
import io
import system { FileTime }
import tasks
import unix { Metadata, Process }
import ./attributes { Attributes }
import ./catalog { work_folder }
import ./identity { Evidence, Original, Version, version_of }
import ./journal { Copied, Record }
import ./store { Place, Store }
import ./tile_paths { Twins, folder_of, folders_above }

const draft_link = "{work_folder}/link"
const draft_name = "{work_folder}-draft"
const chunk_bytes = 1 << 20

// A file or a folder is finished under this name, and then renamed. It's in the same folder,
// because a power cut can leave both names after a rename between two.
fn draft_of(name: Str) -> Text {
  folder = folder_of(name)
  if folder.is_empty() { draft_name } else { "{folder}/{draft_name}" }
}

// Removes whatever an unfinished `copy_tile` left on the disk.
pub fn remove_drafts(name: Str, disk: Place) {
  claim before io.Folder.remove(folder, removed, _) {
    identical(folder, disk.folder) and (removed == draft_name or removed.ends_with("/{draft_name}"))
  }

  claim never uses files except [files.read, io.Folder.remove]

  for folder in folders_above(name) {
    disk.folder.remove(draft_of(folder))
    if disk.folder.stat(folder)?.kind != :folder { return }
  }

  disk.folder.remove(draft_of(name))
}

// Does the same when it isn't known which tile was being copied.
pub fn remove_all_drafts(disk: Place) {
  for entry in disk.list_all() {
    if entry.name == draft_of(entry.name) { remove_drafts(entry.name, disk) }
  }
}

// Puts a whole, durable copy on `to`, or fails. It writes at most `size` bytes there, and replaces
// nothing.
pub fn copy_tile(
  name: Str,
  size: Size,
  from: Place,
  to: Place,
  links: Place,
  edit record: Record,
) -> Original {
  // Only the draft is written, and it's filled from its start with the original's bytes.
  claim before io.File.write_at(file, at, chunk) {
    file.name == to.folder.name_of(draft_of(name))
      and at == io.File.write_at.calls.size * chunk_bytes
      and chunk.size == min(chunk_bytes, size - at)
      and every contents: List<u8> {
        if io.holds(from.folder.name_of(name), contents) {
          contents.size == size and chunk == contents[at..at + chunk.size]
        }
      }
  }

  // The tile's name goes to that draft, once it's finished. The shorter names are its folders'.
  claim before io.Folder.rename_new(folder, old_name, new_name, durable, into) {
    identical(folder, to.folder)
      and durable
      and into is none
      and old_name == draft_of(new_name)
      and (new_name.size < name.size
        or (new_name == name and is_finished(to.folder.name_of(old_name), size)))
  }

  claim if succeeds { io.Folder.rename_new(to: name) returned _ }

  // It has been found to have every attribute that was read from the original.
  claim before io.Folder.rename_new(_, old_name, new_name, _, _) {
    new_name != name or any attributes.of(original) returned wanted {
      original.name == from.folder.name_of(name)
        and any Attributes.missing_from(sought, draft) returned none {
          identical(sought, wanted) and draft.name == to.folder.name_of(old_name)
        }
    }
  }

  // And to have the original's owner, if this is root.
  claim before io.Folder.rename_new(_, old_name, new_name, _, _) {
    new_name != name
      or has_owner(from.folder.name_of(name), to.folder.name_of(old_name))
      or any Process.user() returned user { user != 0 }
  }

  // It's on record by then, so a recovery can tell it from a file of the user's.
  claim before io.Folder.rename_new(_, _, new_name, _, _) {
    new_name != name or any Record.note_copy(_, _, files) returned _ { files.tile == name }
  }

  // A power cut can't take away a folder that the copy is in.
  claim if succeeds {
    every folder in folders_above(name) { io.Folder.sync(to.folder, folder_of(folder)) returned _ }
  }

  claim never uses files except [
    files.read,
    make_folders_like,
    remove_drafts,
    Record.note_copy,
    io.Folder.create_new,
    io.File.write_at,
    io.File.sync,
    io.Folder.rename_new,
    file_details.copy_permissions,
    file_details.set_metadata,
  ]

  original = {
    make_folders_like(name, from, to)
    write_draft(name, size, from, to, links, edit record)
  } catch e {
    // The space shouldn't have to wait for the next run, which removes the draft if this can't.
    remove_drafts(name, to) catch _ {}
    fail e
  }

  to.folder.rename_new(draft_of(name), name)
  original
}

// Every chunk has been written, and the file with this name was synced after the last of them.
spec fn is_finished(draft: Str, size: Size) -> Bool {
  io.File.write_at.calls.size * chunk_bytes >= size
    and io.File.write_at never failed
    and is_synced(draft)
    and after io.File.write_at(_, _, _) returned _ { is_synced(draft) }
}

spec fn is_synced(name: Str) -> Bool {
  any io.File.sync(file) returned _ { file.name == name }
}

spec fn has_owner(original: Str, draft: Str) -> Bool {
  any file_details.metadata_of<io.File>(a) returned wanted {
    a.name == original and any file_details.metadata_of<io.File>(b) returned found {
      b.name == draft and found.user == wanted.user
    }
  }
}

fn write_draft(
  name: Str,
  size: Size,
  from: Place,
  to: Place,
  links: Place,
  edit record: Record,
) -> Original {
  refuse_if_being_written(name, from)
  refuse_if_mismatched(name, from, to)
  source = from.folder.open(name)
  details = file_details.metadata_of(source)
  wanted = attributes.of(source)

  // This copies what attributes it can, and drops the rest without failing.
  draft = to.folder.create_new(draft_of(name), replacing: name, replacing_in: from.folder)
  has_group = file_details.copy_permissions(source, draft) catch e { fail cannot_move(name, "{e}") }

  if has_lost_owner(details, file_details.metadata_of(draft)) {
    fail cannot_move(name, "its copy on {to.root} can't have its owner")
  }

  if not has_group { fail cannot_keep_group(name, from) }

  if source.size() != size { fail source.error(:changed) }
  for at in 0..size by chunk_bytes {
    chunk = source.read_exact(at, min(chunk_bytes, size - at)) else fail source.error(:changed)
    draft.write_at(at, chunk)
  }

  file_details.set_metadata(draft, modified: details.modified, accessed: details.accessed)
  if draft.size() != size { fail source.error(:changed) }
  draft.sync()

  // A write can take an attribute away, so this comes after the last.
  lost = wanted.missing_from(draft) catch e { fail cannot_move(name, "{e}") }
  if lost is some(attribute) {
    fail cannot_move(name, "its copy on {to.root} can't have the attribute {attribute}")
  }

  // A copy that's already out of date is dropped while it's still a draft.
  original = Original { version: version_of(details), mark: identity.strict_mark_of(source) }
  refuse_if_changed(name, from, original.version)
  refuse_if_mismatched(name, from, to)

  // So is one that's only on record in a tree that has been replaced.
  record.note_copy(links, Copied {
    tile: name,
    original: original.mark,
    draft: identity.loose_mark_of(draft),
  })

  refuse_if_replaced(links, from, to)
  original
}

// A new folder gets the permissions of its twin, so that the same people can read the tile.
fn make_folders_like(name: Str, from: Place, to: Place) {
  claim never uses files except [
    files.read,
    io.Folder.make_folders,
    file_details.copy_permissions,
    file_details.set_metadata,
    io.Folder.rename_new,
    io.Folder.sync,
  ]

  for folder in folders_above(name) {
    if not to.folder.exists(folder) {
      to.folder.make_folders(draft_of(folder))
      (twin, draft) = (from.folder.subfolder(folder), to.folder.subfolder(draft_of(folder)))
      has_group = file_details.copy_permissions(twin, draft) catch e {
        fail cannot_move(name, "{e}")
      }

      details = file_details.metadata_of(twin)
      if from.gate_of(folder) != :everyone
          and has_lost_owner(details, file_details.metadata_of(draft)) {
        fail cannot_move(name, "a copy of {from.path_of(folder)} can't have its owner")
      }

      if not has_group { fail cannot_keep_group(folder, from) }

      // That leaves out the set-group-ID bit, and the sticky bit that stops others removing tiles.
      file_details.set_metadata(draft, mode: details.mode)
      to.folder.rename_new(draft_of(folder), folder)
    }

    // Even one that was there may not be durable, if the run that made it was killed.
    to.folder.sync(folder_of(folder))
  }
}

// Only root can give a file away. `copy_permissions` tries to, but doesn't say if the disk refuses.
fn has_lost_owner(original: Metadata, draft: Metadata) -> Bool {
  draft.user != original.user and Process.user() == 0
}

fn cannot_move(name: Str, why: Str) -> error.Error {
  error.other("the tile {name} can't move, since {system.unquoted_line(why)}")
}

fn cannot_keep_group(name: Str, disk: Place) -> error.Error {
  error.other("a copy of {disk.path_of(name)} can't have its group, so readers could be shut out")
}

pub fn refuse_if_replaced(links: Place, a: Place, b: Place) {
  links.refuse_if_replaced()
  a.refuse_if_replaced()
  b.refuse_if_replaced()
}

// Whether the tree and both disks of a move were found at their paths.
spec fn are_in_place(survey: Store, a: Size, b: Size) -> Bool {
  Place.refuse_if_replaced(survey.links) returned _
    and Place.refuse_if_replaced(survey.disks[a]) returned _
    and Place.refuse_if_replaced(survey.disks[b]) returned _
}

pub fn refuse_if_being_written(name: Str, disk: Place) {
  if disk.folder.is_open_for_writing(name) == true {
    fail error.other("another program is writing to {disk.path_of(name)}")
  }
}

pub fn refuse_if_mismatched(name: Str, from: Place, to: Place) {
  claim if succeeds { store.mismatched_folder(name, from, to) returned none }

  Twins { a, b } = store.mismatched_folder(name, from, to) else return
  fail error.other("the tile {name} can't move, since {a} and {b} now differ in who may enter")
}

// The copy that a tile's link doesn't lead to, if there is one. Only `switch_link` makes a Spare,
// so it shows that the link was replaced by one to the copy on `kept`.
pub type Spare {
  pub readonly name: Text,
  pub readonly disk: Size,
  pub readonly kept: Size,
  pub readonly size: Size?,         // none if there was no such copy
  pub readonly due: MonotonicTime,  // when its linger ends
  link: Link?,                      // as it was when the linger began
  pub readonly evidence: Evidence,  // which file may be removed
}

// A link that's made again has a new time, even if it leads to the same place.
type Link { target: Text, made: FileTime }

fn link_at(name: Str, links: Place) -> Link? {
  target = try links.target_of(name)
  Link { target, made: (try file_details.metadata_in(links.folder, name)).modified }
}

// Points the link at the copy on `kept`. If the link is to leave `spare`, then `copied_version` is
// the version there that the kept copy was made from.
pub fn switch_link(
  survey: Store,
  name: Str,
  kept: Size,
  spare: Size,
  linger: Duration,
  evidence: Evidence,
  copied_version: Version? = none,
) -> Spare {
  // The link is replaced in one durable step, by one that leads to the kept copy.
  claim before io.Folder.rename(folder, old_name, new_name, durable, into) {
    identical(folder, survey.links.folder)
      and old_name == draft_link
      and new_name == name
      and durable
      and into is none
      and Place.make_link(survey.links, draft_link, survey.disks[kept].path_of(name)) returned _
      and after Place.make_link(_, _, _) returned _ {
        may_replace_link(name, survey.links, survey.disks[kept], survey.disks[spare]) returned true
          and are_in_place(survey, kept, spare)
          and if copied_version is some(version) {
            refuse_if_being_written(name, survey.disks[spare]) returned _
              and refuse_if_changed(name, survey.disks[spare], version) returned _
              and refuse_if_mismatched(name, survey.disks[spare], survey.disks[kept]) returned _
          }
      }
  }

  claim Place.make_link.calls.size <= 1
  claim if succeeds { io.Folder.rename returned _ }
  claim if succeeds {
    result.name == name
      and result.kept == kept
      and result.disk == spare
      and result.evidence == evidence
  }

  // The linger is counted from a time after that.
  claim if succeeds {
    after io.Folder.rename(_, _, _, _, _) returned _ {
      any Clock.monotonic() returned now { result.due == now + linger }
    }
  }

  claim before io.Folder.remove(folder, removed, _) {
    identical(folder, survey.links.folder) and removed == draft_link
  }

  claim never uses files except [files.read, Place.make_link, io.Folder.rename, io.Folder.remove]

  point_link(name, survey.links, survey.disks[kept], survey.disks[spare], copied_version)
  link = link_at(name, survey.links)
  size = survey.copy_on(spare, name)?.size
  Spare { name, disk: spare, kept, size, due: Clock.monotonic() + linger, link, evidence }
}

// Waits for the rest of the linger, and then removes the spare copy, unless the two differ. Returns
// its size, or none if it had already gone. A file that may be the user's is left, and named.
pub fn remove_spare(survey: Store, spare: Spare) -> ignorable Size? {
  // A file always equals itself, so its only copy would be removed.
  require survey.disks[spare.kept].root != survey.disks[spare.disk].root

  // The only file that's removed is the spare copy. Before that the linger ends, and then the
  // comparison passes.
  claim before io.Folder.remove(folder, removed, durable) {
    identical(folder, survey.disks[spare.disk].folder)
      and removed == spare.name
      and durable
      and last judge(survey, spare) returned :redundant
  }

  claim before judge(_, _) {
    any Clock.monotonic() returned now { now >= spare.due }
  }

  claim if succeeds {
    io.Folder.remove(survey.disks[spare.disk].folder, spare.name) returned _
      or judge(survey, spare) returned :gone
      or judge(survey, spare) returned :not_ours
  }

  claim never uses files except [files.read, io.Folder.remove, io.Folder.sync]

  // A reader may have read the old link, and not yet opened the file that it led to.
  loop {
    now = Clock.monotonic()
    if now >= spare.due { break }
    if tasks.sleep(spare.due - now) is not :woke {
      fail survey.links.folder.error(spare.name, :canceled)
    }
  }

  (name, disk) = (spare.name, survey.disks[spare.disk])
  size = survey.copy_on(spare.disk, name)?.size
  match judge(survey, spare) {
    :redundant => {
      disk.folder.remove(name)

      // A disk that was replaced in the last instant still has this copy, so it stays on record.
      disk.refuse_if_replaced()
      return size
    }
    :different => fail copies_differ(survey, spare)
    :not_ours => Log.line(
      "skyspread: kept {disk.path_of(name)}, which isn't known to be a copy that a run left"
    )
    :gone => {
      // The run that removed it may have been killed before that was durable.
      folder = folder_of(name)
      if disk.folder.stat(folder)?.kind == :folder { disk.folder.sync(folder) }
    }
  }

  none
}

pub fn refuse_if_different(survey: Store, spare: Spare) {
  if judge(survey, spare) is :different { fail copies_differ(survey, spare) }
}

fn copies_differ(survey: Store, spare: Spare) -> error.Error {
  (name, kept, extra) = (spare.name, survey.disks[spare.kept], survey.disks[spare.disk])
  error.other("both {kept.path_of(name)} and {extra.path_of(name)} were kept: they differ")
}

fn point_link(name: Str, links: Place, kept: Place, spare: Place, copied_version: Version?) {
  links.folder.remove(draft_link, durable: false)
  links.make_link(draft_link, kept.path_of(name))
  refuse_if_replaced(links, kept, spare)
  if copied_version is some(version) {
    refuse_if_being_written(name, spare)
    refuse_if_changed(name, spare, version)
    refuse_if_mismatched(name, spare, kept)
  }

  // A copy can take minutes, and an editor saves a file by renaming it over the link.
  if not may_replace_link(name, links, kept, spare) { fail link_was_replaced(name, links) }

  links.folder.rename(draft_link, name)
}

fn link_was_replaced(name: Str, links: Place) -> error.Error {
  error.other(
    "the link {links.path_of(name)} was replaced during its move, so both copies were kept"
  )
}

fn may_replace_link(name: Str, links: Place, kept: Place, spare: Place) -> Bool {
  target = links.target_of(name) else return not links.folder.exists(name)
  target == kept.path_of(name) or target == spare.path_of(name)
}

// What has the spare copy's name. Only if it's `redundant` would nothing be lost by its removal.
type Verdict = gone | different | not_ours | redundant

fn judge(survey: Store, spare: Spare) -> Verdict {
  claim never uses files except [files.read]
  claim if succeeds {
    (result is :gone)
      == io.Folder.exists(survey.disks[spare.disk].folder, spare.name) returned false
  }

  claim every in_kept: List<u8> {
    every in_spare: List<u8> {
      if succeeds
          and result is not :gone
          and io.holds(survey.disks[spare.kept].folder.name_of(spare.name), in_kept)
          and io.holds(survey.disks[spare.disk].folder.name_of(spare.name), in_spare) {
        (result is :different) == (in_kept != in_spare)
      }
    }
  }

  claim if succeeds and result is :redundant | :not_ours {
    any Evidence.covers(evidence, file) returned is_ours {
      evidence == spare.evidence
        and is_ours == (result is :redundant)
        and any io.Folder.open(folder, name) returned opened {
          identical(folder, survey.disks[spare.disk].folder)
            and name == spare.name
            and opened.name == file.name
        }
    }
  }

  // The folders, the link and both names are looked at again once the comparison is over.
  claim if succeeds and result is not :different {
    are_in_place(survey, spare.kept, spare.disk) and after have_same_bytes(_, _) returned _ {
      are_in_place(survey, spare.kept, spare.disk)
        and refuse_if_relinked(survey, spare) returned _
        and refuse_if_being_written(spare.name, survey.disks[spare.disk]) returned _
        and refuse_if_changed(spare.name, survey.disks[spare.kept], _) returned _
        and refuse_if_changed(spare.name, survey.disks[spare.disk], _) returned _
    }
  }

  (name, kept, other) = (spare.name, survey.disks[spare.kept], survey.disks[spare.disk])
  refuse_if_replaced(survey.links, kept, other)
  if not other.folder.exists(name) { return :gone }
  refuse_if_being_written(name, other)
  (wanted, extra) = (kept.folder.open(name), other.folder.open(name))
  wanted_before = version_of(file_details.metadata_of(wanted))
  extra_before = version_of(file_details.metadata_of(extra))
  is_ours = spare.evidence.covers(extra)
  if not have_same_bytes(wanted, extra) { return :different }

  // That can take minutes, and an open file doesn't show that its name has gone to another.
  refuse_if_replaced(survey.links, kept, other)
  refuse_if_relinked(survey, spare)
  refuse_if_being_written(name, other)
  refuse_if_changed(name, kept, wanted_before)
  refuse_if_changed(name, other, extra_before)
  if is_ours { :redundant } else { :not_ours }
}

// Fails unless the link has led to the kept copy ever since the linger began.
fn refuse_if_relinked(survey: Store, spare: Spare) {
  claim if succeeds {
    any link_at(name, links) returned some(now) {
      name == spare.name
        and identical(links, survey.links)
        and now == spare.link
        and now.target == survey.disks[spare.kept].path_of(name)
    }
  }

  link = link_at(spare.name, survey.links)
  if link != spare.link or link?.target != survey.disks[spare.kept].path_of(spare.name) {
    fail link_was_replaced(spare.name, survey.links)
  }
}

fn refuse_if_changed(name: Str, disk: Place, earlier: Version) {
  now = file_details.metadata_in(disk.folder, name).map(file => version_of(file))
  if now != earlier { fail disk.folder.error(name, :changed) }
}

fn have_same_bytes(a: io.File, b: io.File) -> Bool {
  claim never uses files except [files.read]
  claim every in_a: List<u8> {
    every in_b: List<u8> {
      if succeeds and io.holds(a.name, in_a) and io.holds(b.name, in_b) { result == (in_a == in_b) }
    }
  }

  size = a.size()
  if b.size() != size { return false }
  for at in 0..size by chunk_bytes {
    invariant every in_a: List<u8> {
      every in_b: List<u8> {
        if io.holds(a.name, in_a) and io.holds(b.name, in_b) {
          in_a.size == size and in_b.size == size and in_a[..at] == in_b[..at]
        }
      }
    }

    length = min(chunk_bytes, size - at)
    chunk = a.read_exact(at, length) else return false
    if b.read_exact(at, length) != chunk { return false }
  }

  true
}
