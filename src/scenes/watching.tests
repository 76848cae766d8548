// Which files the patterns cover, and the warnings about links.
import io
import server/scenarios { write_file }
import ../main { in_project }
import ./support/client { page }
import ./support/command { after, count_lines, launch_until_ready, work_after_saving }
import ./support/disk { make_link, on_disk }

with scenarios

test "--build-on . builds for every file that isn't ignored" {
  in_project(() => {
    _ = launch_until_ready("--build-on . --ignore app", :no_patterns)
    for path in ["main.c", "src/deep/.env"] { expect work_after_saving(path) == (1, 1) }
    expect page() == "new p1"
    for path in ["app", ".git/index", "main.c~"] { expect work_after_saving(path) == (0, 0) }
  })
}

test "--restart-on ./ restarts for every file that needs no build" {
  in_project(() => {
    _ = launch_until_ready("--build-on *.c --restart-on ./", :no_patterns)
    expect work_after_saving("docs/a.txt") == (0, 1)
    expect work_after_saving("src/a.c") == (1, 1)
  })
}

test "./src is only the folder at the top, and two dots can be part of a name" {
  in_project(() => {
    _ = launch_until_ready("--restart-on ./src --restart-on a..b", :no_patterns)
    for path in ["src/x", "lib/a..b"] { expect work_after_saving(path) == (0, 1) }
    expect work_after_saving("lib/src/x") == (0, 0)
  })
}

test "a pattern that ends in a slash covers what's in its folders, and no file of that name" {
  in_project(() => {
    (patterns, for_file, for_folder) =
      each(("--restart-on . --ignore build/", 1, 0), ("--restart-on build/", 0, 1))
    write_file("scripts/build", "old")
    _ = launch_until_ready(patterns, :no_patterns)
    expect work_after_saving("scripts/build") == (0, for_file)
    for path in ["build/x", "src/build/x"] { expect work_after_saving(path) == (0, for_folder) }
  })
}

// The fake project's program is called app, so here the folder is site.
test "square brackets stand for a set of letters, and also match themselves" {
  set_time_limit(120s)
  in_project(() => {
    (patterns, path, starts) = each(
      ("site/[id]/page.tsx", "site/[id]/page.tsx", 1),
      ("site/[id]", "site/[id]/page.tsx", 1),
      ("site/[id]/*.tsx", "site/[id]/page.tsx", 1),
      (`'site/\[id\]'`, "site/[id]/page.tsx", 1),
      ("site/[[...slug]]", "site/[[...slug]]/page.tsx", 1),
      (`pages/[user-id].{ts,tsx}`, "pages/[user-id].ts", 1),
      ("site/[id]", "site/i/page.tsx", 1),
      ("site/[id]", "site/id/page.tsx", 0),
      ("*.[ch]", "a.c", 1),
      ("*.[ch]", "a.h", 1),
      ("*.[ch]", "a.o", 0),
      ("site --ignore site/[id]", "site/[id]/page.tsx", 0),
    )
    write_file(path, "old")
    _ = launch_until_ready("--restart-on {patterns}", :no_patterns)
    expect work_after_saving(path) == (0, starts)
  })
}

test "a folder that's named like Vim's test file is watched" {
  in_project(() => {
    write_file("posts/4913/index.html", "old")
    _ = launch_until_ready("--restart-on *.html", :no_patterns)
    expect work_after_saving("posts/4913/index.html") == (0, 1)
  })
}

// Returns the lines that warn of links, once the server has started.
fn link_warnings(patterns: Str) -> List<Text> {
  process = launch_until_ready("--ignore app {patterns}", :no_patterns)
  process.stderr().lines().filter(line => line.contains("link")).map(line => copy line)
}

fn warning(pattern: Str, link: Str) -> Text {
  "rebuild: \"{pattern}\": {link} is a link, and changes behind it aren't noticed"
}

test "a pattern that names a link gets one warning, and the server starts" {
  in_project(() => {
    write_file("theme/a.html", "")
    make_link("templates", "theme")
    pattern = each("templates", "./templates/", "templates/*.html", `templates/\[id].html`)
    expect link_warnings("--restart-on '{pattern}'") == [warning(pattern, "templates")]
  })
}

test "--reload-on is enough to watch, and a link that it names gets one warning" {
  in_project(() => {
    write_file("theme/a.css", "")
    make_link("static", "theme")
    expect link_warnings("--live --reload-on static") == [warning("static", "static")]
  })
}

// Each of these matches the name a-b.
table Part   | text: Str {
  plain      | "a-b"
  star       | "a*"
  one_letter | "a?b"
  letter_set | "[a]-b"
  choice     | `{a-b,c}`
  escaped    | `a\-b`
}

type Parts = List<Part> where it.size <= 2
type Depth = Int where 1 <= it <= 3

table Option | flag: Str {
  build_on   | "--build-on"
  restart_on | "--restart-on"
  reload_on  | "--live --reload-on"
  ignore     | "--ignore"
}

test "a link gets a warning exactly if a watched pattern's plain start reaches it" (
  option: Option,
  last_parts: Parts,
  has_dot: Bool,
  has_slash: Bool,
  depth: Depth,
) {
  set_time_limit(120s)
  in_project(() => {
    link = List.filled(depth, "a-b").join("/")
    write_file("{link}.txt", "")

    // It leads to a file, to a folder where the link is met again, or nowhere.
    make_link(link, each("a-b.txt", ".", "missing"))

    // Drawn parts alone would seldom be plain for long enough.
    parts = List.filled(each(0, depth - 1, depth), Part.plain) + last_parts
    if parts.is_empty() { return }
    middle = parts.map(part => copy part.text).join("/")
    pattern = "{if has_dot { "./" } else { "" }}{middle}{if has_slash { "/" } else { "" }}"
    is_reached = parts.size >= depth and parts[..depth].all(part => part is :plain)
    expected: List<Text> = if is_reached and option is not :ignore {
      [warning(pattern, link)]
    } else {
      []
    }

    expect link_warnings("--build-on *.c {option.flag} '{pattern}'") == expected
  })
}

test "other links get no warning, and pointing one elsewhere counts if a pattern covers it" {
  in_project(() => {
    for path in ["theme/a.html", "other/a.html"] { write_file(path, "") }
    make_link("templates", "theme")
    (patterns, starts) = each(
      ("--restart-on *.html", 1),
      ("--restart-on .", 2),
      ("--restart-on . --ignore templates", 1),
    )
    expect link_warnings(patterns) == []
    on_disk(() => io.remove("templates"))
    make_link("templates", "other")
    expect after(1m, () => count_lines("starts.log")) == starts
  })
}
