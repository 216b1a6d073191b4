stet 55 sha384:26ddffcae810c9e652173bd82c143449b901fbec22662ef3d37be99e9c436ea6b13803723d2f2c6d0cbd96cded67af8a

// All that this program may access. An input may be a link to anywhere. The command is the caller's
// choice, and has the caller's rights.
limits src/main.stet
  may read anything
  may edit $BUILD_ONCE_PARENT_DIR, $BUILD_ONCE_DIR or .build-once
  may run anything
  only src/command may use exec.any_program
  only src/build may use src/command.run
