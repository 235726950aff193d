// The three stages of moving one tile: making a copy, switching the link, and removing the spare.
// Each action is durable before the next begins, so the link is sound wherever a crash comes.
part transfer/copying, transfer/switching, transfer/removal, transfer/refusals

import error
import file_details { Opened }
import io
import system { FileTime }
import tasks
import unix { Metadata, Process }
import ./attributes { Attributes }
import ./catalog { work_folder }
import ./identity { Evidence, Original, Version, version_of }
import ./journal { Copied, Record }
import ./store { Place, Store }
import ./tile_paths { Twins, folder_of, folders_above }

const chunk_bytes = 1 << 20

// The copy that a tile's link doesn't lead to, if there is one. Only `switch_link` makes a Spare,
// so it shows that the link was replaced by one to the copy on `kept`.
pub type Spare {
  pub readonly name: Text,
  pub readonly disk: Size,
  pub readonly kept: Size,
  pub readonly size: Size?,         // none if there was no such copy
  pub readonly due: MonotonicTime,  // when its linger ends
  link: Link?,                      // as it was when the linger began
  pub readonly evidence: Evidence,  // which file may be removed
}

// A link that's made again has a new time, even if it leads to the same place.
type Link { target: Text, made: FileTime }

fn link_at(name: Str, links: Place) -> Link? {
  target = try links.target_of(name)
  Link { target, made: (try file_details.metadata_in(links.folder, name)).modified }
}
