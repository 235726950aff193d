import file_details
import system { FakeDisk }
import ./publish

with Fs, Disk, FileInfo, FileControl = FakeDisk.new()

const tiles = [Tile { name: "top", ra: 0.0, dec: 0.0 }, Tile { name: "r/t", ra: 0.0, dec: 0.0 }]

// Disk a has both tiles, of 3 bytes each, and the other two disks are empty.
fn three_disks() -> Store {
  for tile in tiles { Fs.write_file("a/{tile.name}", "123") }
  for folder in ["b", "c", "sky"] { io.make_folders(system.any_path(folder)) }
  survey = store.open("sky", ["a", "b", "c"], :change)
  expect publish.link_tiles(survey, tiles).faults.is_empty()
  survey
}

test "every file counts toward its disk, however deep or hidden, and a link doesn't" {
  survey = three_disks()
  Fs.write_file("b/x/y/z/deep", "1")
  Fs.write_file("b/.hidden/.file", "12")
  Fs.write_file("b/.skyspread-draft", "1234")
  Fs.write_file("b/lost+found/#1", "12345678")
  file_details.make_hard_link("b/x/y/z/deep", "b/again")
  file_details.make_symlink("/here/a", "c/shortcut")
  expect take_stock(survey, tiles).used == [6, 16, 0]
  expect survey.disks.map(disk => bytes_on(disk)) == [6, 16, 0]
}

test "a folder that can't be read isn't taken for empty, unless it's lost+found" {
  survey = three_disks()
  Fs.write_file("b/lost+found/#1", "1")
  file_details.chmod("b/lost+found", 0)
  expect bytes_on(survey.disks[1]) == 0

  Fs.write_file("b/private/file", "1")
  file_details.chmod("b/private", 0)
  expect bytes_on(survey.disks[1]) fails io.Error { reason: :denied, .. }
  expect take_stock(survey, tiles) fails io.Error { reason: :denied, .. }
}

test "a tile is barred from just the disk where its name or its folder's is taken" {
  survey = three_disks()
  (path, tile) = each(("top", 0), ("top/mine", 0), ("r/t", 1), ("r", 1))
  if each(false, true) {
    Fs.write_file("c/{path}", "mine")
  } else {
    for folder in folders_above(path) { survey.disks[2].folder.make_folders(folder) }
    survey.disks[2].make_link(path, "/nowhere")
  }

  expect take_stock(survey, tiles).barred.keys() == [(tile, 2)]
}

test "a folder or another link isn't a copy of a tile" {
  survey = three_disks()
  io.remove("a/top")
  if each(false, true) {
    io.make_folders("a/top")
  } else {
    file_details.make_symlink("r/t", "a/top")
  }

  expect take_stock(survey, tiles).faults == [("top", :dangling)]
}
