// The command line. The comments on these types are its help.
import cli
import settings
import ./sky

// Spreads a survey's sky tiles over disks, behind a stable tree of links.
pub data Options {
  tiles: cli.File,          // a CSV file with the columns name, ra, dec and perhaps radius
  links: cli.File,          // the tree of public links
  disks: List<cli.File>,    // a storage folder
  limits: List<ByteCount>,  // the most that it may hold, such as 500G or 4TiB
  command: Command,
}
  where disks.size > 0 and limits.size == disks.size,
    "give at least one --disk, and one --limit for each"

// As the user wrote them.
pub fn Options.disk_names(self) -> List<Str> { @disks.map(disk => disk.text()) }

pub type Command =
  | link         // enroll new disks, and link the tiles that have no link yet
  | check        // check every link and limit
  | plan(Goal)   // print the moves that would be made, and change nothing
  | apply(Goal)  // make those moves

pub data Goal {
  patches: cli.File?,        // a CSV file with the columns ra, dec, radius and perhaps count
  neighbors: sky.Radius?,    // assume a request of this radius around each tile
  widest: sky.Radius?,       // leave logged requests of a greater radius out of the score
  trial: cli.File?,          // a second log, which is only reported on
  budget: ByteCount,         // the most to copy, such as 200G
  linger: Duration = 100ms,  // how long an old copy stays after its link has changed
} where patches is not none or neighbors is not none, "give --patches, --neighbors or both"

Goal is cli.Cli {
  patches as "--patches FILE",
  neighbors as "--neighbors DEGREES",
  widest as "--widest DEGREES",
  trial as "--trial FILE",
  budget as "--budget SIZE",
  linger as "--linger TIME"
}

pub Options is cli.Cli {
  tiles as "--tiles FILE",
  links as "--links DIR",
  disks as "--disk DIR",
  limits as "--limit SIZE",
  command as "COMMAND"
}

pub data ByteCount { bytes: Int } where bytes >= 0

ByteCount is Shown {
  fn text(self) -> Text { "{@bytes}" }
}

ByteCount is FromText {
  misfit = "must be a size such as 4096, 500G or 4TiB"
  fn read(text: Str) -> ByteCount? {
    ByteCount { bytes: try settings.SizeBase.decimal.parse_size(text) }
  }
}
