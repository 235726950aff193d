// The second stage of a move: pointing the link at one of the two copies.
part of transfer

const draft_link = "{work_folder}/link"

// Which of two disks is to keep a tile.
pub data Choice { name: Text, kept: Size, spare: Size }

pub type Purpose =
  | move(Original)      // The link leaves this file, which the kept copy was just made from.
  | recovery(Evidence)  // It's made again as it was. The evidence is of the spare copy.

// Points the link at the kept copy, and begins the other's linger.
pub fn switch_link(survey: Store, purpose: Purpose, choice: Choice, linger: Duration) -> Spare {
  // The link is replaced in one durable step, by one that leads to the kept copy.
  claim before io.Folder.rename(folder, old_name, new_name, durable, into) {
    (name, kept, spare) = (choice.name, survey.disks[choice.kept], survey.disks[choice.spare])
    identical(folder, survey.links.folder)
      and old_name == draft_link
      and new_name == name
      and durable
      and into is none
      and Place.make_link(survey.links, draft_link, kept.path_of(name)) returned _
      and after Place.make_link(_, _, _) returned _ {
        may_replace_link(name, survey.links, kept, spare) returned true
          and are_in_place(survey, choice.kept, choice.spare)
          and if purpose is :move(original) {
            refuse_if_being_written(name, spare) returned _
              and refuse_if_changed(name, spare, original.version) returned _
              and refuse_if_mismatched(name, spare, kept) returned _
          }
      }
  }

  claim Place.make_link.calls.size <= 1
  claim if succeeds { io.Folder.rename returned _ }
  claim if succeeds {
    result.name == choice.name
      and result.kept == choice.kept
      and result.disk == choice.spare
      and result.evidence == match purpose {
        :move(original) => :marked(original.mark)
        :recovery(evidence) => evidence
      }
  }

  // The linger is counted from a time after that.
  claim if succeeds {
    after io.Folder.rename(_, _, _, _, _) returned _ {
      any Clock.monotonic() returned now { result.due == now + linger }
    }
  }

  claim before io.Folder.remove(folder, removed, _) {
    identical(folder, survey.links.folder) and removed == draft_link
  }

  claim never uses files except [files.read, Place.make_link, io.Folder.rename, io.Folder.remove]

  (name, links) = (choice.name, survey.links)
  (kept, spare) = (survey.disks[choice.kept], survey.disks[choice.spare])
  links.folder.remove(draft_link, durable: false)
  links.make_link(draft_link, kept.path_of(name))
  refuse_if_replaced(links, kept, spare)
  if purpose is :move(original) {
    refuse_if_being_written(name, spare)
    refuse_if_changed(name, spare, original.version)
    refuse_if_mismatched(name, spare, kept)
  }

  // A copy can take minutes, and an editor saves a file by renaming it over the link.
  if not may_replace_link(name, links, kept, spare) { fail link_was_replaced(name, links) }

  links.folder.rename(draft_link, name)
  begin_linger(survey, purpose, choice, linger)
}

fn begin_linger(survey: Store, purpose: Purpose, choice: Choice, linger: Duration) -> Spare {
  link = link_at(choice.name, survey.links)
  size = survey.copy_on(choice.spare, choice.name)?.size
  Spare {
    name: choice.name,
    disk: choice.spare,
    kept: choice.kept,
    size,
    due: Clock.monotonic() + linger,
    link,
    evidence: match purpose {
      :move(original) => :marked(original.mark)
      :recovery(evidence) => evidence
    },
  }
}

fn may_replace_link(name: Str, links: Place, kept: Place, spare: Place) -> Bool {
  target = links.target_of(name) else return not links.folder.exists(name)
  target == kept.path_of(name) or target == spare.path_of(name)
}
