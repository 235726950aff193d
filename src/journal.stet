// Records the steps that are under way, so that the next run can finish them after a crash. It's
// also the only evidence that a second copy of a tile is this program's own, and may be removed.
//
// The file has a line of JSON for each step that's begun, each copy that's made, and each tile
// whose old copy has gone. Thousands of those can linger at once, so lines are added and the rest
// isn't written again.
import error
import io
import json { Json }
import system { FileTime }
import ./catalog { TileName, work_folder }
import ./identity { Evidence, Mark, Trail }
import ./store { Place }

pub const file = "{work_folder}/step.json"

// `from` and `to` are the disks' full paths, since the next run may list them in another order.
pub data Intent {
  tile: TileName,
  from: Text,
  to: Text,
  partner: TileName?,
  notes_copies: Bool = false,  // false if an earlier version of the program began the step
} where from != to

pub Intent is Json { is_saved = true }

// The marks of a move's two files. It's on record before the draft gets the tile's name.
pub data Copied { tile: TileName, original: Mark, draft: Mark }

pub Copied is Json {
  is_saved = true
  tile as "copied"
}

// This tile's move is over, so a second copy that turns up later is someone else's.
data Cleared { cleared: TileName }

Cleared is Json { is_saved = true }

pub type Record {
  pub readonly open: Set<Text>,  // the tiles whose moves aren't over

  // What comes before the next line, until this run has saved the file. It adds nothing to an
  // earlier run's file, which may have a torn end or bytes that never reached the disk.
  unsaved: Text?,
}

pub fn Record.new() -> Record { Record { open: Set(), unsaved: "" } }

pub fn Record.begin(edit self, links: Place, intent: Intent) {
  claim if succeeds {
    @open.has_all(old @open)
      and @open.has(intent.tile)
      and if intent.partner is some(partner) { @open.has(partner) } else { true }
  }

  claim never uses files except [Record.add]

  @add(links, json.encode(intent))
  @open_tiles(intent)
}

fn Record.open_tiles(edit self, intent: Intent) {
  @open.add(intent.tile)
  if intent.partner is some(partner) { @open.add(partner) }
}

pub fn Record.note_copy(edit self, links: Place, files: Copied) {
  claim @open == old @open
  claim never uses files except [Record.add]

  @add(links, json.encode(files))
}

pub fn Record.cross_off(edit self, links: Place, name: Str) {
  // The record stays until the last of its moves is over.
  claim before Record.end(_, _) {
    every tile in old @open { tile == name }
  }

  claim every tile in old @open { tile == name or @open.has(tile) }
  claim never uses files except [Record.add, Record.end]

  @open.swap_remove(name)
  if @open.is_empty() { return @end(links) }

  // allow(slow-guard): a name is short.
  @add(links, json.encode(Cleared { cleared: name }))
}

fn Record.add(edit self, links: Place, line: Str) {
  claim before io.Folder.save(_, name, _, _, durable) { name == file and durable }
  claim before io.Folder.append_lines(_, name, _, _) { name == file }
  claim if succeeds {
    io.Folder.save returned _ or io.Folder.append_lines returned _
  }

  claim never uses files except [io.Folder.save, io.Folder.append_lines]

  if @unsaved is some(earlier) {
    links.folder.save(file, "{earlier}{line}\n")
    @unsaved = none
  } else {
    links.folder.append_lines(file, "{line}\n")
  }
}

pub fn Record.end(edit self, links: Place) {
  claim before io.Folder.remove(_, name, durable) { name == file and durable }
  claim never uses files except [io.Folder.remove]

  links.folder.remove(file)
  self = Record()
}

// What an earlier run left. Each of the steps has a tile that's still open.
pub data Pending {
  steps: List<Intent>,
  copies: Map<Text, Copied>,
  record: Record,
  written: FileTime,
} where steps.size > 0

// One tile's part in a step that's pending.
pub data Move {
  tile: TileName,
  from: Text,
  to: Text,
  follows: TileName?,     // the first tile of its swap, if this is the second
  is_in_last_step: Bool,  // the only one that can have been cut short
  trail: Trail,
}

// Returns the moves of all the steps, in the order that they were to be made.
pub fn Pending.moves(self) -> List<Move> {
  claim every move in result {
    if move.follows is not none and move.is_in_last_step { @steps.last()?.partner == move.tile }
  }

  var moves = List<Move>()
  for number, step in @steps {
    is_in_last_step = number == @steps.size - 1
    moves.push(Move {
      tile: step.tile,
      from: step.from,
      to: step.to,
      follows: none,
      is_in_last_step,
      trail: @trail_of(step, step.tile),
    })

    partner = step.partner else continue
    moves.push(Move {
      tile: partner,
      from: step.to,
      to: step.from,
      follows: step.tile,
      is_in_last_step,
      trail: @trail_of(step, partner),
    })
  }

  moves
}

fn Pending.trail_of(self, step: Intent, name: Str) -> Trail {
  if @copies.get(name) is some(files) {
    return Trail { original: :marked(files.original), new_copy: :marked(files.draft) }
  }

  // The tile was never copied, unless it was by an earlier version, which didn't say.
  original: Evidence = if step.notes_copies { :nothing } else { :unchanged_since(@written) }
  Trail { original, new_copy: :nothing }
}

pub fn pending(links: Place) -> Pending? {
  stat = try links.folder.stat(file)
  saved = links.folder.read(file)
  parse(saved, stat.modified) catch e {
    fail error.other("the record {links.path_of(file)} can't be read: {e}")
  }
}

// A crash can tear the line that was being added, and nothing was done on the strength of that one.
// The first line is saved whole, so it's damaged if it can't be read, as is any before a sound one.
fn parse(saved: [u8], written: FileTime) -> Pending? {
  var steps = List<Intent>(), copies = Map<Text, Copied>(), record = Record()
  var sound = "", torn: json.Error? = none
  for line in saved.split('\n') {
    entry = parse_line(line) catch e {
      if sound.is_empty() { fail e }
      if torn is none { torn = e }
      continue
    }

    if torn is some(damage) { fail damage }
    sound.add("{line.utf8_lossy()}\n")
    match entry {
      :begun(intent) => {
        record.open_tiles(intent)
        steps.push(intent)
      }
      :copied(files) => copies[files.tile] = files
      :cleared(name) => record.open.swap_remove(name)
    }
  }

  record.unsaved = sound
  steps.retain(step => {
    record.open.has(step.tile) or (step.partner is some(partner) and record.open.has(partner))
  })

  if steps.is_empty() { none } else { Pending { steps, copies, record, written } }
}

type Line = begun(Intent) | copied(Copied) | cleared(TileName)

fn parse_line(line: [u8]) -> Line {
  if line.starts_with(`{"cleared":`) { return :cleared(json.decode_saved<Cleared>(line).cleared) }
  if line.starts_with(`{"copied":`) { return :copied(json.decode_saved<Copied>(line)) }
  :begun(json.decode_saved<Intent>(line))
}
