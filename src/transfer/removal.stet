// The last stage of a move: removing the spare copy, once its linger is over.
part of transfer

pub type Removal =
  | removed(size: Size?)  // none if the file wasn't there when its size was read, just before
  | already_gone
  | kept  // It may be the user's, so it has been named on standard error.

// Waits for the rest of the linger, and then removes the spare copy. It fails if the two differ.
pub fn remove_spare(survey: Store, spare: Spare) -> ignorable Removal {
  // A file always equals itself, so its only copy would be removed.
  require survey.disks[spare.kept].root != survey.disks[spare.disk].root

  // The only file that's removed is the spare copy. Before that the linger ends, and then the
  // comparison passes.
  claim before io.Folder.remove(folder, removed, durable) {
    identical(folder, survey.disks[spare.disk].folder)
      and removed == spare.name
      and durable
      and last judge(survey, spare) returned :redundant
  }

  claim before judge(_, _) {
    any Clock.monotonic() returned now { now >= spare.due }
  }

  claim if succeeds {
    io.Folder.remove(survey.disks[spare.disk].folder, spare.name) returned _
      or judge(survey, spare) returned :gone
      or judge(survey, spare) returned :not_ours
  }

  claim never uses files except [files.read, io.Folder.remove, io.Folder.sync]

  // A reader may have read the old link, and not yet opened the file that it led to.
  loop {
    now = Clock.monotonic()
    if now >= spare.due { break }
    if tasks.sleep(spare.due - now) is not :woke {
      fail survey.links.folder.error(spare.name, :canceled)
    }
  }

  (name, disk) = (spare.name, survey.disks[spare.disk])
  size = survey.copy_on(spare.disk, name)?.size
  match judge(survey, spare) {
    :redundant => {
      disk.folder.remove(name)

      // A disk that was replaced in the last instant still has this copy, so it stays on record.
      disk.refuse_if_replaced()
      :removed(size)
    }
    :different => fail copies_differ(survey, spare)
    :not_ours => {
      path = disk.path_of(name)
      Log.line("skyspread: kept {path}, which isn't known to be a copy that a run left")
      :kept
    }
    :gone => {
      // The run that removed it may have been killed before that was durable.
      folder = folder_of(name)
      if disk.folder.stat(folder)?.kind == :folder { disk.folder.sync(folder) }
      :already_gone
    }
  }
}

// What has the spare copy's name. Only if it's `redundant` would nothing be lost by its removal.
type Verdict = gone | different | not_ours | redundant

fn judge(survey: Store, spare: Spare) -> Verdict {
  claim never uses files except [files.read]
  claim if succeeds {
    (result is :gone)
      == io.Folder.exists(survey.disks[spare.disk].folder, spare.name) returned false
  }

  claim every in_kept: List<u8> {
    every in_spare: List<u8> {
      if succeeds
          and result is not :gone
          and io.holds(survey.disks[spare.kept].folder.name_of(spare.name), in_kept)
          and io.holds(survey.disks[spare.disk].folder.name_of(spare.name), in_spare) {
        (result is :different) == (in_kept != in_spare)
      }
    }
  }

  claim if succeeds and result is :redundant | :not_ours {
    any Evidence.covers(evidence, file) returned is_ours {
      evidence == spare.evidence
        and is_ours == (result is :redundant)
        and any io.Folder.open(folder, name) returned opened {
          identical(folder, survey.disks[spare.disk].folder)
            and name == spare.name
            and opened.name == file.name
        }
    }
  }

  // The folders, the link and both names are looked at again once the comparison is over.
  claim if succeeds and result is not :different {
    are_in_place(survey, spare.kept, spare.disk) and after have_same_bytes(_, _) returned _ {
      are_in_place(survey, spare.kept, spare.disk)
        and refuse_if_relinked(survey, spare) returned _
        and refuse_if_being_written(spare.name, survey.disks[spare.disk]) returned _
        and refuse_if_changed(spare.name, survey.disks[spare.kept], _) returned _
        and refuse_if_changed(spare.name, survey.disks[spare.disk], _) returned _
    }
  }

  (name, kept, other) = (spare.name, survey.disks[spare.kept], survey.disks[spare.disk])
  refuse_if_replaced(survey.links, kept, other)
  if not other.folder.exists(name) { return :gone }
  refuse_if_being_written(name, other)
  (wanted, extra) = (kept.folder.open(name), other.folder.open(name))
  wanted_before = version_of(file_details.metadata_of(wanted))
  extra_before = version_of(file_details.metadata_of(extra))
  is_ours = spare.evidence.covers(extra)
  if not have_same_bytes(wanted, extra) { return :different }

  // That can take minutes, and an open file doesn't show that its name has gone to another.
  refuse_if_replaced(survey.links, kept, other)
  refuse_if_relinked(survey, spare)
  refuse_if_being_written(name, other)
  refuse_if_changed(name, kept, wanted_before)
  refuse_if_changed(name, other, extra_before)
  if is_ours { :redundant } else { :not_ours }
}

fn have_same_bytes(a: io.File, b: io.File) -> Bool {
  claim never uses files except [files.read]
  claim every in_a: List<u8> {
    every in_b: List<u8> {
      if succeeds and io.holds(a.name, in_a) and io.holds(b.name, in_b) { result == (in_a == in_b) }
    }
  }

  size = a.size()
  if b.size() != size { return false }
  for at in 0..size by chunk_bytes {
    invariant every in_a: List<u8> {
      every in_b: List<u8> {
        if io.holds(a.name, in_a) and io.holds(b.name, in_b) {
          in_a.size == size and in_b.size == size and in_a[..at] == in_b[..at]
        }
      }
    }

    length = min(chunk_bytes, size - at)
    chunk = a.read_exact(at, length) else return false
    if b.read_exact(at, length) != chunk { return false }
  }

  true
}
