// Pages that come from the server with one of the command's scripts already.
import tasks
import server/scenarios { wait, write_file }
import ../main { in_project }
import ./support/client {
  Framing, body_of, exchange, framed, html_headers, page_request, script_in,
}
import ./support/command { after, launch, launch_until_ready, style_options }
import ./support/disk { save }
import ./support/fake_browser { keep_open }

with scenarios

fn serve_copy(framing: Framing, pieces: [Text], headers: Str = "") {
  write_file("canned", "HTTP/1.1 200 OK\r\n{html_headers}{headers}{framed(framing, pieces)}")
}

test "a copy of a served page loads once, keeps its bytes, and reloads once for each outcome" {
  in_project(() => {
    process = launch_until_ready("--live --reload-on canned --reload-on index.txt")
    kept = body_of(exchange("curl", page_request.replace("canned", "")))
    serve_copy(:length, [kept])
    expect after(1s, () => keep_open("first tab", 3s, "/canned")).size == 1
    (loads, _) = tasks.all(
      () => keep_open("tab", 15s, "/canned"),
      () => {
        after(3s, () => write_file("index.txt", "new"))
        after(2s, () => process.signal(:int))
        _ = after(2s, () => launch("--live"))
      },
    )
    expect loads.size == 3 and 3s < loads[1].asked < 4s and 10s < loads[2].asked < 11s
    expect loads.all(load => body_of(load.reply) == kept + script_in(load.reply))
  })
}

// Where a script that's already in a page came from. An error page has it written out.
table Origin  | path: Str  | is_this_run: Bool {
  page        | "/"        | true
  error       | "/hang-up" | true
  other_page  | "/"        | false
  other_error | "/hang-up" | false
}

type Origins = List<Origin> where 1 <= it.size <= 3
type ChunkSize = Int where 1 <= it <= 200

// Returns the scripts that such pages got, and leaves the command running.
fn collect_scripts(origins: [Origin]) -> Text {
  var scripts = ""
  for is_this_run in [false, true] {
    process = launch_until_ready(style_options)
    for at, origin in origins {
      if origin.is_this_run != is_this_run { continue }
      scripts += script_in(exchange("curl {at}", page_request.replace("/canned", origin.path)))
    }

    if not is_this_run { process.signal(:int) }
    wait(1s)
  }

  scripts
}

test "whatever scripts a page comes with, it reloads once for each outcome, and so do others" (
  origins: Origins,
  framing: Framing,
  chunk_size: ChunkSize,
  is_outdated: Bool,
) {
  set_time_limit(120s)
  in_project(() => {
    scripts = collect_scripts(origins)
    serve_copy(framing, scripts.bytes.chunks(chunk_size).map(chunk => chunk.utf8_lossy()))
    if is_outdated { after(1s, () => save("a.css", "old")) }
    (tabs, _) = tasks.all(
      () => tasks.map_index(3, n => {
        after(500ms * n, () => keep_open("tab {n}", 20s, if n == 0 { "/" } else { "/canned" }))
      }),
      () => for path in ["a.css", "page.html"] { after(5s, () => save(path, "new")) },
    )
    expect tabs.map(loads => loads.size) == [3, 3, 3]
  })
}

test "a script in a frame or a compressed page, where none is added, reloads it once at most" {
  set_time_limit(120s)
  in_project(() => {
    is_frame = each(false, true)
    scripts = collect_scripts([each(Origin.all)])
    serve_copy(:length, [scripts], if is_frame { "" } else { "Content-Encoding: other\r\n" })
    save("a.css", "new")
    expect keep_open("tab", 3s, "/canned", is_frame: is_frame).size <= 2
  })
}
