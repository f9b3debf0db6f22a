stet 55 sha384:26ddffcae810c9e652173bd82c143449b901fbec22662ef3d37be99e9c436ea6b13803723d2f2c6d0cbd96cded67af8a

// All that this program may access. If its code needs more, stet check says what to add.
limits src/main.stet
  may edit $1, $TMPDIR, /tmp
  // A link in the book may lead anywhere, and src/book asks whether it leads to a folder.
  may read anything
  only src/book may use system.Path.any_links
  // The transcriber names the converter, and may keep it in the watched folder, which `$2 *` refuses.
  may run anything
  only src/converter may use programs, exec.any_program
