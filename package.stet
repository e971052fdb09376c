stet 55 sha384:26ddffcae810c9e652173bd82c143449b901fbec22662ef3d37be99e9c436ea6b13803723d2f2c6d0cbd96cded67af8a

// All that this program may access. If its code needs more, stet check says what to add.
limits src/main.stet
  may edit $--data, data
  may read args, /etc/localtime, /usr/share/zoneinfo
  only src/journal/ may use files except files.read

// The mandate rules, which use no ports.
folder src/rules restricted

// The journal, which keeps the changes on disk.
folder src/journal trusted

// The command line, and what it prints.
folder src/command trusted
