// Gives tiles their first links.
import io
import ./catalog { Tile }
import ./store { Fault, Store }
import ./tile_paths { folders_above }

pub data Outcome { new_links: Int, faults: List<(Text, Fault)> }

// Links every tile that has no link and exactly one copy. It never changes a link that's there.
pub fn link_tiles(survey: Store, tiles: [Tile]) -> Outcome {
  claim never uses files except [
    files.read,
    io.Folder.make_folders,
    store.Place.make_link,
    io.Folder.sync_all,
    io.Folder.sync_tree,
  ]

  var faults = List<(Text, Fault)>(), new_on = List.filled(survey.disks.size, List<Text>())
  for tile in tiles {
    disk = disk_to_link(survey, tile.name) catch Fault(fault) {
      faults.push((tile.name, fault))
      continue
    }

    if disk is some(number) { new_on[number].push(tile.name) }
  }

  for number, names in new_on {
    disk = survey.disks[number]
    folders = Set.of(names.flat_map(name => folders_above(name).map(folder => Text(folder))))

    // A tile may have only just arrived, and its link mustn't outlast it in a power cut.
    disk.folder.sync_all(names + folders.keys() + [""])
    for folder in folders { survey.links.folder.make_folders(folder, durable: false) }
    for name in names { survey.links.make_link(name, disk.path_of(name)) }
  }

  survey.links.folder.sync_tree()
  Outcome { new_links: new_on.sum(names => names.size), faults }
}

// Returns none if the tile already has a sound link.
fn disk_to_link(survey: Store, name: Str) -> Size? {
  _ = survey.locate(name) catch Fault.unlinked { return only_copy(survey, name) }
  none
}

fn only_copy(survey: Store, name: Str) -> Size {
  var found: Size? = none
  for disk in 0..survey.disks.size {
    if survey.copy_on(disk, name) is none { continue }
    if found is not none { fail Fault.several_copies }
    found = disk
  }

  disk = found else fail Fault.no_copy
  if survey.disks[disk].folder.is_open_for_writing(name) == true { fail Fault.being_written }
  disk
}
