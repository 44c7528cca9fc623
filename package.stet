stet 55 sha384:26ddffcae810c9e652173bd82c143449b901fbec22662ef3d37be99e9c436ea6b13803723d2f2c6d0cbd96cded67af8a

// All that this program may access. If its code needs more, stet check says what to add.
limits src/main.stet
  // Scripts choose their helpers and cleanup commands.
  may run anything
  may connect to $SCRATCH_ROOT
  may listen on $SCRATCH_ROOT
  // Besides /proc, this is for the folders that those start in, which can be anywhere.
  may read anything
  may edit $SCRATCH_ROOT
  only src/programs may use exec.any_program
  only src/programs, src/marks may use system.any_path
