stet 55 sha384:26ddffcae810c9e652173bd82c143449b901fbec22662ef3d37be99e9c436ea6b13803723d2f2c6d0cbd96cded67af8a

// The arithmetic. It has no grants, so it can only compute.
folder src/statistics restricted

// What the journal holds, and the rules for adding to it. It can only compute too.
folder src/journal restricted

// The journal's files. The command, at the top of src/, is the layer above.
folder src/storage trusted

// All that this program may access.
limits src/main.stet
  may edit $--journal, journal
  only src/storage/ may use files

// These tests write a large journal themselves, and run the built program on it.
limits test/large.stet
  may edit journal
  may run $PROGRAM *
  only test/fixture, src/storage/ may use files

limits test/kills.stet
  may edit journal, printed
  may run $PROGRAM *
  only test/fixture, test/kills, src/storage/ may use files
