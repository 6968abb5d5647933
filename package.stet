stet 55 sha384:26ddffcae810c9e652173bd82c143449b901fbec22662ef3d37be99e9c436ea6b13803723d2f2c6d0cbd96cded67af8a

// The hours-of-service rules only compute. They have no grants, so they can't reach a file or a clock.
folder src/hours restricted

// The event store builds on the rules, and can't import the clerks' command.
folder src/store trusted

// The clerks' command has the arguments and the wording, and saves only through the store.
folder src/clerk trusted

// All that this program may access. If its code needs more, stet check says what to add.
limits src/main.stet
  may edit $--data, data
  only src/store/ may use files

// This script fills a journal itself, and then runs the built program on it.
limits test/large.stet
  may edit data
  may run $PROGRAM *
  only src/store/, test/large may use files
