import system { FakeDisk }
import ./store { Store }

with Fs, Disk, FileInfo, FileControl = FakeDisk.new()

const move = Intent { tile: "one", from: "/a", to: "/b", partner: none }
const swap = Intent { tile: "twö", from: "/a", to: "/b", partner: "three" }

fn empty_tree() -> Store {
  io.make_folders("sky/{work_folder}")
  store.open("sky", [], :change)
}

fn saved() -> List<u8> { io.read("sky/.skyspread/step.json") }

fn open_in(links: Place) -> List<Text> { pending(links)?.record.open.keys().sorted() else [] }

test "a tile is on record from the start of its step until it's crossed off" {
  survey = empty_tree()
  links = survey.links
  var record = Record()
  record.begin(links, move)
  record.begin(links, swap)
  expect open_in(links) == ["one", "three", "twö"]
  record.cross_off(links, "twö")
  expect open_in(links) == ["one", "three"] and pending(links)?.steps == [move, swap]
  record.cross_off(links, "one")
  expect pending(links)?.steps == [swap]
  record.cross_off(links, "three")
  expect not links.folder.exists(file)
  record.begin(links, move)
  expect open_in(links) == ["one"]
}

test "a torn end is left out, and the next run's lines don't follow it" {
  survey = empty_tree()
  links = survey.links
  var record = Record()
  record.begin(links, move)
  line = json.encode(swap).bytes
  torn = concat([line[..each(0..line.size)], each("", "\0\0\0", "x\ny\n")])
  links.folder.save(file, concat([saved(), torn]))

  var found = pending(links) else panic("the first line is whole")
  expect found.steps == [move]
  found.record.begin(links, swap)
  expect pending(links)?.steps == [move, swap]
}

test "a line that's damaged isn't taken for a torn end" {
  survey = empty_tree()
  links = survey.links
  links.folder.save(file, "{json.encode(move)}\n{each("", "\{", "\{}")}\n{json.encode(swap)}\n")
  expect pending(links) fails error.Error
}

test "the line of a copy is read and written as it always was" {
  line = `{"copied":"r/w1","original":{"inode":7,"modified":"1799509113963536174","created":3},`
    + `"draft":{"inode":8,"modified":"1799509113963536174","created":4}}`
  expect parse_line(line) is :copied(files) and files.tile == "r/w1" and json.encode(files) == line
}
