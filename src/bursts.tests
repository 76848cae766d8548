test "a file that differs is overdue once all the files have been still for 50 ms" {
  start = Clock.monotonic()
  var burst = Burst.new()
  burst.record_event("a.ini", false, start)
  burst.record_event("b.c", false, start + 40ms)
  burst.record_unchanged("b.c", exists: true)
  expect burst.next_deadline() == start + 90ms and burst.overdue(start + 89ms).is_empty()
  expect burst.overdue(start + 90ms) == ["a.ini"]
  burst.record_changed("a.ini")
  expect burst.finish(start + 90ms) is none and burst.next_deadline() is none
}

test "each file that's half written gets its own 2 s" {
  start = Clock.monotonic()
  var burst = Burst.new()
  burst.record_event("a.c", true, start)
  for path in ["a.c", "b.c"] { burst.record_event(path, true, start + 1s) }
  expect burst.next_deadline() == start + 2s and burst.overdue(start + 1999ms).is_empty()
  expect burst.overdue(start + 2s) == ["a.c"]
}

test "a request waits 400 ms for a file in doubt, however many others follow it" {
  start = Clock.monotonic()
  var burst = Burst.new()
  burst.record_event("a.c", true, start)
  for delay in [100ms, 300ms] { burst.record_request(start + delay) }
  expect burst.next_deadline() == start + 500ms and burst.overdue(start + 500ms) == ["a.c"]
  expect not burst.release_requests(start + 500ms)
  burst.record_changed("a.c")
  expect burst.release_requests(start + 500ms) and not burst.has_request()
}

test "with no file in doubt, a request waits 50 ms during a burst, and otherwise not at all" {
  start = Clock.monotonic()
  var burst = Burst.new()
  burst.record_request(start)
  expect burst.release_requests(start)
  burst.record_request(start)
  burst.record_event("a.c", false, start + 30ms)
  burst.record_unchanged("a.c", exists: true)
  expect burst.next_deadline() == start + 50ms and not burst.release_requests(start + 49ms)
  expect burst.release_requests(start + 50ms)
}

test "a burst of skipped saves names one file that exists, once" {
  start = Clock.monotonic()
  var burst = Burst.new()
  for path in ["a.tmp", "a.c", "b.c"] {
    burst.record_event(path, false, start)
    burst.record_unchanged(path, exists: path != "a.tmp")
  }

  expect burst.finish(start + 49ms) is none
  expect burst.finish(start + 50ms) == "a.c"
  expect burst.finish(start + 1s) is none
}
