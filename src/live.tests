fn route_of(target: Str, run: Run?) -> Route? {
  route(Request.parse("GET {target} HTTP/1.1\r\n\r\n"), run)
}

fn asks(page: Mark, key: Str, is_first: Bool = false) -> Route {
  :wait(Question { page, key: Stamp.parse(key) else panic("it's a stamp"), is_first })
}

expect route_of("/.rebuild/wait?7-saves-2", 7) == asks(:has_saves(2), "7-saves-2")
expect route_of("/.rebuild/wait?7-missed-2", 7) == asks(:missed_outcomes(2), "7-missed-2")
expect route_of("/.rebuild/wait?8-saves-2", 7) == asks(:missed_outcomes(0), "8-saves-2")
expect route_of("/.rebuild/wait?8-saves-2-5", 7) == asks(:missed_outcomes(0), "8-saves-2")
expect route_of("/.rebuild/wait?7-saves-2-5&first", 7) == asks(:has_saves(2), "7-saves-2-5", true)

test route_of {
  "/.rebuild/reload.js?7-saves-2", 7       => :script(Stamp { run: 7, page: :has_saves(2), loading: none })
  "/.rebuild/reload.js?7-saves-2-0", 7     => :script(Stamp { run: 7, page: :has_saves(2), loading: none })
  "/.rebuild/wait?7-saves-99999999999999999999", 7 => :not_found
  `/.rebuild/reload.js?7-saves-2"`, 7      => :not_found
  "/.rebuild/", 7                          => :not_found
  "/.rebuild/%", 7                         => :not_found
  "/%2Erebuild/x", 7                       => :not_found
  "http://localhost:8080/.rebuild/x", 7    => :not_found
  "/.rebuild", 7                           => none
  "/a/.rebuild/x", 7                       => none
  "/?next=http://localhost/.rebuild/x", 7  => none
  "*", 7                                   => none
  "/.rebuild/x", none                      => none
  "/.rebuild/wait", none                   => none
  "/.rebuild/reload.js?7-saves-2", none    => none
  "/.rebuild/wait?7-saves-2", none         => :not_found
  "/.rebuild/wait?7-saves-2-5&first", none => :not_found
}

test "a stamp is read back as it was written" (stamp: Stamp) {
  expect Stamp.parse(stamp.query()) == stamp
}

test "a script's stamp is spent wherever its page is cut, and no other is" (stamp: Stamp, cut: u8) {
  page = "<p>/.rebuild/</p>{each(stamp.linked_script(), stamp.inline_script())}".into_bytes()
  with Spent = SpentStamps.new() {
    var search = Search.new(stamp.run)
    for piece in page.chunks(Int(cut) + 1) { search.read(piece) }
    expect Spent.has(stamp)
    expect stamp.loading is not some(number)
      or not Spent.has(Stamp { ..stamp, loading: Loading.of(number / 10) })
  }
}
