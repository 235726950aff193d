// The extended attributes that a tile has to keep when it moves.
import file_details
import io
import system
import unix { FileInfo }

pub type Attributes { values: Map<Text, List<u8>> }

// The system puts these on every file, and gives a copy its own.
const labels: List<Text> = ["security.selinux", "security.SMACK64", "security.ima", "security.evm"]

pub fn of(file: io.File) -> Attributes {
  claim never uses files except [files.read]

  names = file_details.attributes(file) catch io.Error { reason: :unsupported, .. } { [] }
  var values = Map<Text, List<u8>>()
  for raw_name in names {
    // There's no call that reads the value of such a one. It's set whole or not at all, though.
    name = raw_name.utf8() else {
      values[system.decode_file_name(raw_name)] = []
      continue
    }

    if labels.has(name) { continue }
    value = match FileInfo.get_attribute(file.handle, name) {
      :ok(bytes) => bytes
      :failed(reason) => fail file.error(reason)
    }

    if name != "system.nfs4_acl" or not is_plain_nfs_acl(value) { values[name] = value }
  }

  Attributes { values }
}

// Returns the name of one that the file lacks, or has another value for.
pub fn Attributes.missing_from(self, file: io.File) -> Text? {
  claim if succeeds and result is none {
    @values.is_empty() or any of(looked_at) returned found {
      looked_at.name == file.name
        and every name, value in @values { found.values.get(name) == value }
    }
  }

  if @values.is_empty() { return none }
  found = of(file)
  for name, value in @values {
    if found.values.get(name) != value { return name }
  }

  none
}

// NFS 4 shows an ACL on every file, which names no user or group unless somebody has set one. After
// a count, each entry has three numbers, and then a name with its length (RFC 7530, 6.2.1).
fn is_plain_nfs_acl(acl: [u8]) -> Bool {
  var at = 4
  while at < acl.size {
    length = Int(acl.be32(at + 12) else return false)
    who = acl.slice(at + 16, at + 16 + length)?.utf8()
    if who != "OWNER@" and who != "GROUP@" and who != "EVERYONE@" { return false }
    at += 16 + length.round_up(4)
  }

  true
}
