fn route_of(target: Str, run: Run?) -> Route? {
  route(Request.parse("GET {target} HTTP/1.1\r\n\r\n"), run)
}

test route_of {
  "/.rebuild/reload.js?7-saves-2", 7      => :script(Stamp { run: 7, page: :has_saves(2) })
  "/.rebuild/wait?7-saves-2", 7           => :wait(:has_saves(2))
  "/.rebuild/wait?7-missed-2", 7          => :wait(:missed_outcomes(2))
  "/.rebuild/wait?8-saves-2", 7           => :wait(:missed_outcomes(0))
  "/.rebuild/wait?7-saves-99999999999999999999", 7 => :not_found
  `/.rebuild/reload.js?7-saves-2"`, 7     => :not_found
  "/.rebuild/", 7                         => :not_found
  "/.rebuild/%", 7                        => :not_found
  "/%2Erebuild/x", 7                      => :not_found
  "http://localhost:8080/.rebuild/x", 7   => :not_found
  "/.rebuild", 7                          => none
  "/a/.rebuild/x", 7                      => none
  "/?next=http://localhost/.rebuild/x", 7 => none
  "*", 7                                  => none
  "/.rebuild/x", none                     => none
  "/.rebuild/wait", none                  => none
  "/.rebuild/reload.js?7-saves-2", none   => none
  "/.rebuild/wait?7-saves-2", none        => :not_found
}

test "a stamp is read back as it was written" (stamp: Stamp) {
  expect Stamp.parse(stamp.query()) == stamp
}
