// The second stage of a move: pointing the link at one of the two copies.
part of transfer

const draft_link = "{work_folder}/link"

// Points the link at the copy on `kept`. If the link is to leave `spare`, then `copied_version` is
// the version there that the kept copy was made from.
pub fn switch_link(
  survey: Store,
  name: Str,
  kept: Size,
  spare: Size,
  linger: Duration,
  evidence: Evidence,
  copied_version: Version? = none,
) -> Spare {
  // The link is replaced in one durable step, by one that leads to the kept copy.
  claim before io.Folder.rename(folder, old_name, new_name, durable, into) {
    identical(folder, survey.links.folder)
      and old_name == draft_link
      and new_name == name
      and durable
      and into is none
      and Place.make_link(survey.links, draft_link, survey.disks[kept].path_of(name)) returned _
      and after Place.make_link(_, _, _) returned _ {
        may_replace_link(name, survey.links, survey.disks[kept], survey.disks[spare]) returned true
          and are_in_place(survey, kept, spare)
          and if copied_version is some(version) {
            refuse_if_being_written(name, survey.disks[spare]) returned _
              and refuse_if_changed(name, survey.disks[spare], version) returned _
              and refuse_if_mismatched(name, survey.disks[spare], survey.disks[kept]) returned _
          }
      }
  }

  claim Place.make_link.calls.size <= 1
  claim if succeeds { io.Folder.rename returned _ }
  claim if succeeds {
    result.name == name
      and result.kept == kept
      and result.disk == spare
      and result.evidence == evidence
  }

  // The linger is counted from a time after that.
  claim if succeeds {
    after io.Folder.rename(_, _, _, _, _) returned _ {
      any Clock.monotonic() returned now { result.due == now + linger }
    }
  }

  claim before io.Folder.remove(folder, removed, _) {
    identical(folder, survey.links.folder) and removed == draft_link
  }

  claim never uses files except [files.read, Place.make_link, io.Folder.rename, io.Folder.remove]

  point_link(name, survey.links, survey.disks[kept], survey.disks[spare], copied_version)
  link = link_at(name, survey.links)
  size = survey.copy_on(spare, name)?.size
  Spare { name, disk: spare, kept, size, due: Clock.monotonic() + linger, link, evidence }
}

fn point_link(name: Str, links: Place, kept: Place, spare: Place, copied_version: Version?) {
  links.folder.remove(draft_link, durable: false)
  links.make_link(draft_link, kept.path_of(name))
  refuse_if_replaced(links, kept, spare)
  if copied_version is some(version) {
    refuse_if_being_written(name, spare)
    refuse_if_changed(name, spare, version)
    refuse_if_mismatched(name, spare, kept)
  }

  // A copy can take minutes, and an editor saves a file by renaming it over the link.
  if not may_replace_link(name, links, kept, spare) { fail link_was_replaced(name, links) }

  links.folder.rename(draft_link, name)
}

fn may_replace_link(name: Str, links: Place, kept: Place, spare: Place) -> Bool {
  target = links.target_of(name) else return not links.folder.exists(name)
  target == kept.path_of(name) or target == spare.path_of(name)
}
