stet 55 sha384:26ddffcae810c9e652173bd82c143449b901fbec22662ef3d37be99e9c436ea6b13803723d2f2c6d0cbd96cded67af8a

// All that this program may access. If its code needs more, stet check says what to add.
limits src/main.stet
  may connect to $PUBLISH_URL with PUBLISH_TOKEN
  may read args
  // These are only compared with the chapters.
  may read /dev/stdin, /dev/stdout, /dev/stderr
  // The editor names the checkers and their arguments, with --check.
  may run anything
  only src/checks may use exec.any_program
  // The progress starts no program, but it takes one of their operations to open standard error.
  only src/checks, src/progress may use programs
