// With --skip-unchanged, saves that a request or a build may have read half written.
import tasks
import server/scenarios { read_file, wait, write_bytes, write_bytes_until, write_file }
import ./support/client { Framing, framed, get, html_headers }
import ./support/command { after }
import ./support/disk { Manner, touch, write_by_rename, write_in_manner, write_in_place }
import ./support/fake_project
import ./support/tabs { Watched, a_build, a_restart, a_skip, cost_of, while_skipping }

with scenarios

fn save_as_it_was(file: Watched, manner: Manner) {
  write_in_manner(manner, file.path, read_file(file.path) else "")
}

table Company | request: Str                      | is_work: Bool {
  slow        | "GET /slow HTTP/1.1\r\n\r\n"      | true
  slow_body   | "GET /slow-body HTTP/1.1\r\n\r\n" | true
  events      | "GET /events HTTP/1.1\r\n\r\n"    | false
  socket      | "GET /socket HTTP/1.1\r\nConnection: Upgrade\r\nUpgrade: websocket\r\n\r\n" | false
}

// The milliseconds from the end of a slow request to a save, which may take 300 ms.
type Offset = Int where -500 <= it <= 200

test "a save as it was counts exactly if it leaves a gap while the server works on a request" (
  file: Watched,
  manner: Manner,
  company: Company,
  offset: Offset,
) {
  set_time_limit(120s)
  while_skipping(scene: process => {
    cost = cost_of(process, () => {
      _ = tasks.all(
        () => write_bytes("company", company.request, 10s),
        () => {
          // The simulated machine takes a little time for each call, so this keeps clear of a tie.
          margin = if offset < 0 { -20 } else { 20 }
          wait(fake_project.slow_request_time + Duration.from_ms(offset + margin))
          save_as_it_was(file, manner)
        },
      )
    })

    is_exposed = company.is_work and manner.leaves_gap() and offset < 0
    expect cost == if is_exposed { file.cost } else { a_skip }
  })
}

test "a save that follows a response at once is skipped, however that response ends" {
  set_time_limit(120s)
  while_skipping(scene: process => {
    (framing, accept) = (each(Framing.all), each("text/html", "*/*"))
    write_file("canned", "HTTP/1.1 200 OK\r\n{html_headers}{framed(framing, ["whole"])}")
    cost = cost_of(process, () => {
      request = "GET /canned HTTP/1.1\r\nAccept: {accept}\r\n\r\n"
      _ = write_bytes_until("tab", request, 1m, sofar => match framing {
        :length => sofar.bytes().ends_with(if accept == "*/*" { "whole" } else { "</script>" })
        :chunks => sofar.bytes().ends_with("Sum: 1\r\n\r\n")
        :close => sofar.is_closed()
      })

      write_in_place("conf.ini", "v1")
    })

    expect cost == a_skip
  })
}

test "a file that's replaced and put back while the server works on a request counts" {
  while_skipping(scene: process => {
    cost = cost_of(process, () => {
      _ = tasks.all(
        () => get("/slow"),
        () => after(1s, () => for text in ["", "v1"] { write_by_rename("conf.ini", text) }),
      )
    })

    expect cost == a_restart
  })
}

type BuildTime = Int where 200 <= it <= 1600

test "if a source was written during the build that's served, its next save counts, and no other" (
  during: Manner,
  time: BuildTime,
  next: Manner,
  restarts_first: Bool,
) {
  set_time_limit(120s)
  while_skipping(scene: process => {
    expect a_build == cost_of(process, () => {
      write_in_place("other.c", "new")
      after(Duration.from_ms(time), () => save_as_it_was(:source, during))
    })

    if restarts_first {
      expect cost_of(process, () => write_in_place("conf.ini", "v2")) == a_restart
    }

    expect cost_of(process, () => touch("other.c")) == a_skip
    expect cost_of(process, () => save_as_it_was(:source, next))
      == if during is :touch { a_skip } else { a_build }
    expect cost_of(process, () => save_as_it_was(:source, next)) == a_skip
  })
}

test "after another build, a source that was written during the earlier one is skipped again" {
  while_skipping(scene: process => {
    expect a_build == cost_of(process, () => {
      write_in_place("other.c", "one")
      after(500ms, () => write_in_place("main.c", "v1"))
    })

    expect cost_of(process, () => write_in_place("other.c", "two")) == a_build
    expect cost_of(process, () => touch("main.c")) == a_skip
    expect process.stderr().ends_with("rebuild: main.c is unchanged\n")
  })
}

type RequestTime = Int where 0 <= it <= 3000
type RequestTimes = List<RequestTime> where it.size <= 6
type Rewrites = List<(Watched, Manner)> where 1 <= it.size <= 4

test "while files are saved as they were without a break, no request waits for half a second" (
  rewrites: Rewrites,
  request_times: RequestTimes,
) {
  set_time_limit(120s)
  while_skipping(scene: process => {
    var gaps = List<(Int, Int)>(), visits = List<(Int?, Duration)>()
    cost = cost_of(process, () => {
      end = Clock.monotonic() + 3s
      (gaps, visits) = tasks.all(
        () => {
          var spans = List<(Int, Int)>()
          while Clock.monotonic() < end {
            for (file, manner) in rewrites {
              wait(10ms)
              from = Clock.now().ms()
              save_as_it_was(file, manner)
              if manner.leaves_gap() { spans.push((from, Clock.now().ms())) }
            }
          }

          spans
        },
        () => tasks.map(request_times, time => {
          sent = after(Duration.from_ms(time), () => Clock.monotonic())
          (get("/time").body.to_int(), Clock.monotonic() - sent)
        }),
      )
    })

    // The server takes up to 2 ms over a request, and a gap at that time is a change.
    served = visits.filter_map(((time, _)) => time)
    if served.any(time => gaps.any(((from, to)) => from - 3 <= time <= to + 3)) { return }
    expect served.size == visits.size and visits.all(((_, waited)) => waited < 500ms)
    expect cost == a_skip
  })
}
