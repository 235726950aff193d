// Finds out where the tiles are, and what else is on the disks.
import io
import ./catalog { Tile }
import ./gates { Gate, Gates }
import ./store { Fault, Location, Place, Store }
import ./tile_paths { folders_above }

// `locations` has one for each tile, in the catalog's order, only if there are no `faults`.
pub data Stock {
  locations: List<Location>,
  faults: List<(Text, Fault)>,
  used: List<Int>,
  barred: Set<(Size, Size)>,  // a tile, and a disk where something else has its name
  gates: Gates = Gates {},
}

pub fn take_stock(survey: Store, tiles: [Tile]) -> Stock {
  var stock = Stock { locations: [], faults: [], used: [], barred: Set() }, found = List<Str>()
  for tile in tiles {
    location = survey.locate(tile.name) catch Fault(fault) {
      stock.faults.push((tile.name, fault))
      continue
    }

    stock.locations.push(location)
    found.push(tile.name)
  }

  folders = Set.of(found.flat_map(name => folders_above(name).map(folder => Text(folder))))
  var gates_on = List<Map<Text, Gate>>()
  for number, disk in survey.disks {
    entries = disk.list_all()
    stock.used.push(total_bytes(disk, entries))
    gates_on.push(read_gates(disk, entries, folders))
    is_folder = Map.of(entries, entry => (entry.name, entry.stat.kind is :folder))
    for tile, name in found {
      if stock.locations[tile].disk != number and is_taken(name, is_folder) {
        stock.barred.add((tile, number))
      }
    }
  }

  stock.gates = Gates(found, gates_on)
  stock
}

// Returns the gates of the disk's top folder, and of each of `folders` that's among its entries.
fn read_gates(disk: Place, entries: [io.Entry], folders: Set<Text>) -> Map<Text, Gate> {
  var gates = Map<Text, Gate>()
  if disk.gate_of("") is some(gate) { gates[""] = gate }
  for entry in entries {
    if folders.has(entry.name) and disk.gate_of(entry.name) is some(gate) {
      gates[entry.name] = gate
    }
  }

  gates
}

pub fn bytes_on(disk: Place) -> Int { total_bytes(disk, disk.list_all()) }

fn total_bytes(disk: Place, entries: [io.Entry]) -> Int {
  claim if succeeds {
    result == entries.sum(entry => if entry.stat.kind is :file { entry.stat.size } else { 0 })
  }

  var total = 0
  for entry in entries {
    if entry.stat.kind is not :file { continue }
    total = total.checked_add(entry.stat.size) else fail disk.folder.error(entry.name, :too_large)
  }

  total
}

// Whether a file with this name would replace something, or need a folder where there can't be one.
fn is_taken(name: Str, is_folder: Map<Text, Bool>) -> Bool {
  is_folder.has(name) or folders_above(name).any(folder => is_folder.get(folder) == false)
}
