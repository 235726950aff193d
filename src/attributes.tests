fn nfs_acl(names: [Str]) -> List<u8> {
  var acl = List<u8>()
  acl.put_be32(u32(names.size))
  for name in names {
    for number in [0, 0, 0x120081, name.size] { acl.put_be32(u32(number)) }
    acl.extend(name)
    acl.grow_to(acl.size.round_up(4), 0)
  }

  acl
}

expect is_plain_nfs_acl(nfs_acl(["OWNER@", "GROUP@", "EVERYONE@"]))
expect not is_plain_nfs_acl(nfs_acl(["OWNER@", "EVERYONE@", "1234"]))
expect not is_plain_nfs_acl(nfs_acl(["vera@example.org", "OWNER@"]))
expect not is_plain_nfs_acl(nfs_acl(["OWNER@"])[..each(5..26)])
