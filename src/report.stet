// The text that the commands print.
import unicode

pub data DiskRow { folder: Text, tiles: Int, used: Int, limit: Int }

pub fn disk_table(disks: [DiskRow]) -> Text {
  var rows: List<List<Text>> = [["disk", "tiles", "bytes", "limit"]]
  for disk in disks {
    var row: List<Text> = [disk.folder]
    for number in [disk.tiles, disk.used, disk.limit] { row.push(number.with_commas()) }
    if disk.used > disk.limit { row.push("over its limit") }
    rows.push(row)
  }

  unicode.format_table(rows, [:left, :right, :right, :right])
}
