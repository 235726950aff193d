// Who may enter the tiles' folders. A tile only moves between folders that let the same people in.
import ./rules { adds_to, has_same_gates }
import ./tile_paths { tile_folders }

// Who may enter a folder. Two folders match if their gates are equal.
pub type Gate = everyone | owner(user: Int) | group(search_bits: Int, group: Int, has_acl: Bool)

// The gates of the folders that differ from one disk to another. No other folder can stop a move,
// since a new one is made like its twin.
pub data Gates {
  folders: List<Text> = [],
  above: Map<Size, List<Size>> = Map(),  // by tile, those of `folders` that it's in
  at: Map<(Size, Size), Gate> = Map(),   // by folder and disk, if the folder is there
}

// `on_disks` has the gates of each disk's folders, by name.
pub fn Gates.new(tile_names: [Str], on_disks: [Map<Text, Gate>]) -> Gates {
  var first_seen = Map<Text, Gate>(), differing = Set<Text>()
  for on_disk in on_disks {
    for folder, gate in on_disk {
      if first_seen.get_or_insert(folder, gate) != gate { differing.add(folder) }
    }
  }

  var gates = Gates { folders: differing.keys() }, numbers = Map<Text, Size>()
  for number, folder in differing.keys() {
    numbers[folder] = number
    for disk, on_disk in on_disks {
      if on_disk.get(folder) is some(gate) { gates.at[(number, disk)] = gate }
    }
  }

  for tile, name in tile_names {
    for folder in tile_folders(name) {
      if numbers.get(folder) is some(number) { gates.above.get_or_insert(tile, []).push(number) }
    }
  }

  gates
}

// Whether each of the tile's folders that's on `to` matches its twin on `from`.
pub fn Gates.admits(self, tile: Size, from: Size, to: Size) -> Bool {
  folders = @above.get(tile) else return true
  folders.all(folder => @matches(folder, from, to))
}

fn Gates.matches(self, folder: Size, from: Size, to: Size) -> Bool {
  gate = @at.get((folder, to)) else return true
  @at.get((folder, from)) == gate
}

// Adds the folders that the tile's move would make.
pub fn Gates.carry(edit self, tile: Size, from: Size, to: Size) {
  claim adds_to(old self, self)
  claim every place, _ in @at {
    (old @at).has(place) or (place.1 == to and (old @at).has((place.0, from)))
  }

  claim if (old self).admits(tile, from, to) { has_same_gates(old self, self, tile, from, to) }

  folders = @above.get(tile) else return
  for done, folder in folders {
    invariant adds_to(old self, self)
    invariant every earlier in folders[..done] {
      not (old @at).has((earlier, from)) or @at.has((earlier, to))
    }

    invariant every place, gate in @at {
      (old @at).get(place) == gate or (old @at).get((place.0, from)) == gate and place.1 == to
    }

    if @at.get((folder, from)) is some(gate) and not @at.has((folder, to)) {
      @at[(folder, to)] = gate
    }
  }
}

// A folder that keeps a tile on one of two disks from going to the other.
pub data Mismatch { folder: Text, disks: (Size, Size) }

// Returns one for each pair of disks that has any.
pub fn Gates.mismatches(self, homes: [Size], disk_count: Size) -> List<Mismatch> {
  var found = Map<(Size, Size), Size>()
  for tile, folders in @above {
    for folder in folders {
      for to in 0..disk_count {
        from = homes[tile]
        if @matches(folder, from, to) { continue }
        _ = found.get_or_insert((min(from, to), max(from, to)), folder)
      }
    }
  }

  found.map((disks, folder) => Mismatch { folder: @folders[folder], disks })
}
