stet 55 sha384:26ddffcae810c9e652173bd82c143449b901fbec22662ef3d37be99e9c436ea6b13803723d2f2c6d0cbd96cded67af8a

// All that this program may access. If its code needs more, stet check says what to add.
limits src/main.stet
  may read args, /dev/stdout, /dev/stderr
  only src/main, src/commands/, src/release/ may use ports

// The layers. A restricted one is granted nothing, so it only computes on what it's given.
folder src/replay restricted
folder src/parsing restricted
folder src/policy restricted
folder src/release trusted
