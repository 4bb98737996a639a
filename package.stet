stet 55 sha384:26ddffcae810c9e652173bd82c143449b901fbec22662ef3d37be99e9c436ea6b13803723d2f2c6d0cbd96cded67af8a

// All that this program may access. If its code needs more, stet check says what to add.
limits src/main.stet
  // The claims in src/main.stet prove that it only reads the reels that are named, and the folder
  // for copies. `args` here would deny a reel that's reached by a link in that folder, as in
  // `--copies . tapes/a.raw` where `tapes` leads to another disk.
  may read anything
  may edit $--copies
