stet 55 sha384:26ddffcae810c9e652173bd82c143449b901fbec22662ef3d37be99e9c436ea6b13803723d2f2c6d0cbd96cded67af8a

// All that this program may access. If its code needs more, stet check says what to add.
limits src/main.stet
  // An include or a link may lead anywhere.
  may read anything
  may edit $--out
  // The operator gives the whole command line of the service.
  may run anything
  only src/main, src/service, src/subprocess, src/watcher may use programs
  only src/checker, src/health may use src/subprocess.collect_output
  only src/checker, src/output may use files except files.read
  only src/service may use exec.start
  only src/disk may use system.any_path
  only src/service may use exec.any_program
