import system { FakeDisk }
import unix { FakeProcess, Process }

with Fs, Disk, FileInfo, FileControl = FakeDisk.new(), Process = FakeProcess.new()

const tile = "r/deep/t"

// The tile is on disk a, and has its link. Disk b is empty.
fn survey_with(contents: [u8]) -> Store {
  Fs.write_file("a/{tile}", contents)
  for folder in ["b", "sky/r/deep", "sky/{work_folder}"] {
    io.make_folders(system.any_path(folder))
  }

  survey = store.open("sky", ["a", "b"], :change)
  survey.links.make_link(tile, "/here/a/{tile}")
  survey
}

fn Store.copy_to_b(self, size: Size) -> ignorable Original {
  var record = Record()
  copy_tile(tile, size, @disks[0], @disks[1], @links, edit record)
}

fn old_copy() -> Evidence { :marked(identity.strict_mark_of(io.open("a/r/deep/t"))) }

const keep_b = Choice { name: tile, kept: 1, spare: 0 }

fn Store.settle_on_b(self) {
  remove_spare(self, switch_link(self, :recovery(old_copy()), keep_b, 0s))
}

// No two of its chunks are alike.
fn long_tile(size: Size) -> List<u8> { List.filled_by(size, at => u8(at % 251)) }

const long_size = 2 * chunk_bytes + 5

test "a tile of any length is copied whole, and its old copy is removed" {
  contents = long_tile(each(0, 1, chunk_bytes, long_size))
  survey = survey_with(contents)
  survey.copy_to_b(contents.size)
  survey.settle_on_b()
  expect io.read("b/r/deep/t") == contents and not io.exists("a/r/deep/t")
  expect survey.locate(tile).disk == 1
}

test "copies that differ in one byte are both kept, wherever it is" {
  var contents = long_tile(long_size)
  survey = survey_with(contents)
  contents[each(0, chunk_bytes - 1, chunk_bytes, 2 * chunk_bytes, long_size - 1)] ^= 1
  Fs.write_file("b/{tile}", contents)
  expect survey.settle_on_b() fails error.Error
  expect io.read("a/r/deep/t") == long_tile(long_size)
}

test "copies are both kept if one is the start of the other" {
  survey = survey_with("12345")
  Fs.write_file("b/{tile}", each("", "1234", "123456"))
  expect survey.settle_on_b() fails error.Error
  expect io.read_text("a/r/deep/t") == "12345"
}

test "a tile that no longer has its planned size isn't copied" {
  survey = survey_with("12345")
  expect survey.copy_to_b(each(0, 4, 6)) fails io.Error { reason: :changed, .. }
  expect io.list_names("b/r/deep").is_empty()
}

test "a copy outlasts a power cut, even in folders that nobody had synced" {
  survey = survey_with("12345")
  survey.links.folder.sync_tree()
  if each(false, true) {
    survey.disks[1].folder.make_folders("r/deep", durable: false)
  }

  survey.copy_to_b(5)
  survey.settle_on_b()
  Disk.restart(each(0..8))
  expect io.read_text("b/r/deep/t") == "12345" and io.real_path("sky/r/deep/t") == "/here/b/{tile}"
}

const being_written = "another program is writing to /here/a/r/deep/t"

fn refusal<E: Shown>(work: fn() fails E) -> Text? {
  work() catch e { return "{e}" }
  none
}

test "a tile that's open for writing isn't copied" {
  survey = survey_with("12345")
  writer = io.open_to_write("a/r/deep/t")
  expect refusal(() => survey.copy_to_b(5)) == being_written
  expect io.list_names("b/r/deep").is_empty()
  writer.close()
  expect survey.copy_to_b(5) succeeds
}

test "an old copy that's open for writing isn't removed, since its next write would be lost" {
  survey = survey_with("12345")
  survey.copy_to_b(5)
  writer = io.open_to_write("a/r/deep/t")
  expect refusal(() => survey.settle_on_b()) == being_written
  writer.add("6")
  expect io.read_text("a/r/deep/t") == "123456"
}

test "the link stays on a tile that was opened for writing during its copy" {
  survey = survey_with("12345")
  original = survey.copy_to_b(5)
  writer = io.open_to_write("a/r/deep/t")
  expect refusal(() => { _ = switch_link(survey, :move(original), keep_b, 0s) }) == being_written
  writer.add("6")
  expect survey.locate(tile) == store.Location { disk: 0, size: 6 }
}

test "a link that has been pointed elsewhere is left alone, and so are both copies" {
  survey = survey_with("12345")
  survey.copy_to_b(5)
  survey.links.folder.remove(tile)
  survey.links.make_link(tile, "/here/newer")
  expect refusal(() => survey.settle_on_b())
    == "the link /here/sky/r/deep/t was replaced during its move, so both copies were kept"
  expect survey.links.target_of(tile) == "/here/newer"
  expect io.exists("a/r/deep/t") and io.exists("b/r/deep/t")
}

test "a link that was removed during the copy is made again" {
  survey = survey_with("12345")
  survey.copy_to_b(5)
  survey.links.folder.remove(tile)
  survey.settle_on_b()
  expect survey.locate(tile).disk == 1
}

test "the drafts of a tile and its folders are removed, and nothing else" {
  survey = survey_with("12345")
  draft = each(".skyspread-draft", "r/.skyspread-draft", "r/deep/.skyspread-draft")
  survey.disks[1].folder.make_folders(draft)
  Fs.write_file("b/draft", "mine")
  remove_drafts(tile, survey.disks[1])
  expect not survey.disks[1].folder.exists(draft) and io.exists("b/draft")
}

test "a tile isn't copied if its readers' group would be lost, on it or on a folder" {
  (Fs.user, Fs.group, Process.own_user) = (1000, 1000, 1000)
  survey = survey_with("12345")
  name = each(tile, "r/deep")
  Fs.user = 0
  file_details.set_metadata(survey.disks[0].folder, name, mode: 0o750, group: 77)
  Fs.user = 1000
  expect refusal(() => survey.copy_to_b(5))
    == "a copy of /here/a/{name} can't have its group, so readers could be shut out"
  expect not io.exists("b/r/deep/t")
}

test "an ordinary user moves another's tile, and then owns it" {
  (Fs.user, Fs.group, Process.own_user) = (1000, 1000, 1000)
  survey = survey_with("12345")
  Fs.user = 0
  file_details.chown("a/r/deep/t", 1234, none)
  Fs.user = 1000
  survey.copy_to_b(5)
  expect file_details.metadata("b/r/deep/t", false)?.user == 1000
}

test "none of a tile is written to a folder that doesn't match its twin" {
  survey = survey_with("12345")
  io.make_folders("b/r/deep")
  file_details.chmod(each("a", "a/r", "a/r/deep"), 0o700)
  expect refusal(() => survey.copy_to_b(5)) is some(why) and why.ends_with("who may enter")
  expect Disk.write_at never called
}
