stet 55 sha384:26ddffcae810c9e652173bd82c143449b901fbec22662ef3d37be99e9c436ea6b13803723d2f2c6d0cbd96cded67af8a

// The links in /proc/PID/fd and in the source may lead anywhere, and only `anything` lets them be
// followed. There's no `may edit` or `may run`, so the program can change no file and start no other.
limits src/main.stet
  may read anything
  only src/process may use Path.any_links
  only src/process, src/links may use system.any_path
  nobody may use programs, network, files except files.read
