// The checks that stop a move, and what each then says. The stages make them again and again, since
// other programs can change the disks at any time.
part of transfer

pub fn refuse_if_replaced(links: Place, a: Place, b: Place) {
  links.refuse_if_replaced()
  a.refuse_if_replaced()
  b.refuse_if_replaced()
}

// Whether the tree and both disks of a move were found at their paths.
spec fn are_in_place(survey: Store, a: Size, b: Size) -> Bool {
  Place.refuse_if_replaced(survey.links) returned _
    and Place.refuse_if_replaced(survey.disks[a]) returned _
    and Place.refuse_if_replaced(survey.disks[b]) returned _
}

pub fn refuse_if_being_written(name: Str, disk: Place) {
  if disk.folder.is_open_for_writing(name) == true {
    fail error.other("another program is writing to {disk.path_of(name)}")
  }
}

pub fn refuse_if_mismatched(name: Str, from: Place, to: Place) {
  claim if succeeds { store.mismatched_folder(name, from, to) returned none }

  Twins { a, b } = store.mismatched_folder(name, from, to) else return
  fail error.other("the tile {name} can't move, since {a} and {b} now differ in who may enter")
}

fn refuse_if_attribute_is_lost(name: Str, wanted: Attributes, draft: io.File, disk: Place) {
  lost = wanted.missing_from(draft) catch e { fail cannot_move(name, "{e}") }
  if lost is some(attribute) {
    fail cannot_move(name, "its copy on {disk.root} can't have the attribute {attribute}")
  }
}

fn refuse_if_changed(name: Str, disk: Place, earlier: Version) {
  now = file_details.metadata_in(disk.folder, name).map(file => version_of(file))
  if now != earlier { fail disk.folder.error(name, :changed) }
}

// Fails unless the link has led to the kept copy ever since the linger began.
fn refuse_if_relinked(survey: Store, spare: Spare) {
  claim if succeeds {
    any link_at(name, links) returned some(now) {
      name == spare.name
        and identical(links, survey.links)
        and now == spare.link
        and now.target == survey.disks[spare.kept].path_of(name)
    }
  }

  link = link_at(spare.name, survey.links)
  if link != spare.link or link?.target != survey.disks[spare.kept].path_of(spare.name) {
    fail link_was_replaced(spare.name, survey.links)
  }
}

fn link_was_replaced(name: Str, links: Place) -> error.Error {
  error.other(
    "the link {links.path_of(name)} was replaced during its move, so both copies were kept"
  )
}

pub fn refuse_if_different(survey: Store, spare: Spare) {
  if judge(survey, spare) is :different { fail copies_differ(survey, spare) }
}

fn copies_differ(survey: Store, spare: Spare) -> error.Error {
  (name, kept, extra) = (spare.name, survey.disks[spare.kept], survey.disks[spare.disk])
  error.other("both {kept.path_of(name)} and {extra.path_of(name)} were kept: they differ")
}

fn cannot_move(name: Str, why: Str) -> error.Error {
  error.other("the tile {name} can't move, since {system.unquoted_line(why)}")
}

fn cannot_keep_owner(name: Str, draft: Str) -> error.Error {
  cannot_move(name, "{draft} can't have its owner")
}

fn cannot_keep_group(name: Str, disk: Place) -> error.Error {
  error.other("a copy of {disk.path_of(name)} can't have its group, so readers could be shut out")
}
