// Records the step that's under way, so that the next run can finish it after a crash. It's also
// the only evidence that a second copy of a tile is this program's own, and may be removed.
import error
import io
import json { Json }
import ./catalog { TileName, work_folder }
import ./store { Place }

pub const file = "{work_folder}/step.json"

// `from` and `to` are the disks' full paths, since the next run may list them in another order.
pub data Intent { tile: TileName, from: Text, to: Text, partner: TileName? } where from != to

pub Intent is Json { is_saved = true }

pub fn begin(links: Place, intent: Intent) {
  claim before io.Folder.save(_, name, _, _, durable) { name == file and durable }
  claim never uses files except [io.Folder.save]

  links.folder.save(file, json.encode(intent))
}

pub fn end(links: Place) {
  claim before io.Folder.remove(_, name, durable) { name == file and durable }
  claim never uses files except [io.Folder.remove]

  links.folder.remove(file)
}

pub fn pending(links: Place) -> Intent? {
  saved = links.folder.read_text(file) catch io.Error { reason: :missing, .. } { return none }
  json.decode_saved<Intent>(saved) catch e {
    fail error.other("the record {links.path_of(file)} can't be read: {e}")
  }
}
