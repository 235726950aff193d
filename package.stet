stet 55 sha384:26ddffcae810c9e652173bd82c143449b901fbec22662ef3d37be99e9c436ea6b13803723d2f2c6d0cbd96cded67af8a

// All that this program may access. If its code needs more, stet check says what to add.
limits src/main.stet
  // No narrower line covers the look for an owner link in each folder above a new disk. The claims
  // in src/main.stet hold every other read to the tables, the tree and the disks.
  may read anything
  may edit $--links, each $--disk
  only src/store may use system.any_path
